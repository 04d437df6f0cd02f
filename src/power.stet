// Counts how often each bloc could tip a vote, which is its Banzhaf score.
//
// A council is given as a list of each bloc's seats, in which 0 stands for no bloc. A bloc tips a
// coalition of other blocs if that falls short of the majority alone, and reaches it with the bloc.
part proofs/power

// The number of coalitions of `others` that a bloc of `size` seats tips, when `needed` seats win.
// Each coalition either leaves out the last bloc, or has it and so needs fewer seats from the rest.
pub spec fn tips(others: [Size], size: Int, needed: Int) -> Int {
  claim result >= 0
  claim if needed <= 0 or size <= 0 { result == 0 }

  last = others.last() else return if 0 < needed <= size { 1 } else { 0 }
  rest = others[..others.size - 1]
  tips(rest, size, needed) + if last == 0 { 0 } else { tips(rest, size, needed - last) }
}

pub spec fn power_of(seats: [Size], majority: Int, bloc: Int) -> Int {
  claim result >= 0

  if 0 <= bloc < seats.size { tips(seats.without(bloc), seats[bloc], majority) } else { 0 }
}

// Returns the number of coalitions that each bloc tips.
pub fn count(seats: [Size], majority: Size) -> List<Size> {
  claim result.size == seats.size
  claim every bloc in 0..seats.size { result[bloc] == power_of(seats, majority, bloc) }

  // **Fairness.** No bloc has less power than one that's no bigger, so equal blocs have equal
  // power.
  claim every a in 0..seats.size, b in 0..seats.size {
    if seats[a] <= seats[b] { result[a] <= result[b] }
  } by {
    size_never_hurts(seats, majority, a, b)
  }

  // If a vote can be won at all, somebody can tip one.
  claim if 0 < majority <= seats.sum() { result.sum() > 0 }

  proof somebody_has_power(seats, majority)
  var powers = List<Size>()
  for bloc, size in seats {
    var others = copy seats
    _ = others.remove(bloc)
    powers.push(count_tips(others, size, majority))
  }

  powers
}

// Adds the other blocs one at a time, and keeps the count for every number of seats that might
// still be needed. So it doesn't have to visit each coalition.
fn count_tips(others: [Size], size: Size, majority: Size) -> Size {
  claim result == tips(others, size, majority)

  var counts: List<Size> =
    List.filled_by(majority + 1, needed => if 0 < needed <= size { 1 } else { 0 })
  for at, other in others {
    invariant counts.size == majority + 1
    invariant every needed in 0..=majority { counts[needed] == tips(others[..at], size, needed) }

    if other > 0 { counts = with_one_more(counts, other) }
  }

  counts[majority]
}

fn with_one_more(counts: [Size], other: Size) -> List<Size> {
  List.filled_by(counts.size, needed => {
    counts[needed] + if needed >= other { counts[needed - other] } else { 0 }
  })
}

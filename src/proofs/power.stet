part of power

proof fn size_never_hurts(seats: [Size], majority: Int, a: Int, b: Int) {
  require 0 <= a < seats.size, 0 <= b < seats.size
  claim if seats[a] <= seats[b] { power_of(seats, majority, a) <= power_of(seats, majority, b) }

  if a != b and seats[a] <= seats[b] {
    spec b_among_others = if b < a { b } else { b - 1 }
    spec a_among_others = if a < b { a } else { a - 1 }
    spec rest = seats.without(a).without(b_among_others)

    // Divide each bloc's coalitions by whether they have the other, so that both are about `rest`.
    any_bloc_can_go_first(seats.without(a), b_among_others, seats[a], majority)
    any_bloc_can_go_first(seats.without(b), a_among_others, seats[b], majority)
    bigger_tips_more(rest, seats[a], seats[b], majority)
  }
}

// `tips` divides the coalitions by whether they have the last bloc. Any other bloc would do as
// well.
proof fn any_bloc_can_go_first(others: [Size], at: Int, size: Int, needed: Int) {
  require 0 <= at < others.size
  claim tips(others, size, needed)
    == tips(others.without(at), size, needed)
      + if others[at] == 0 { 0 } else { tips(others.without(at), size, needed - others[at]) }
  decreases others.size

  spec last = others[others.size - 1]
  spec rest = others[..others.size - 1]
  if at < rest.size {
    any_bloc_can_go_first(rest, at, size, needed)
    any_bloc_can_go_first(rest, at, size, needed - last)
  }
}

// Compares two blocs over the coalitions of the rest, each with and without the other of the two.
proof fn bigger_tips_more(rest: [Size], small: Int, big: Int, needed: Int) {
  require 0 <= small <= big
  claim tips(rest, small, needed) + tips(rest, small, needed - big)
    <= tips(rest, big, needed) + tips(rest, big, needed - small)
  decreases rest.size

  if rest.last() is some(last) {
    bigger_tips_more(rest[..rest.size - 1], small, big, needed)
    bigger_tips_more(rest[..rest.size - 1], small, big, needed - last)
  }
}

proof fn somebody_has_power(seats: [Size], majority: Int) {
  claim if 0 < majority <= seats.sum() {
    any bloc in 0..seats.size { power_of(seats, majority, bloc) > 0 }
  }

  if 0 < majority <= seats.sum() and seats.find_max_by(size => size) is some(biggest) {
    biggest_tips_something(seats.without(biggest), seats[biggest], majority)
  }
}

// As the others join one by one, no step is big enough to jump past the totals that this bloc tips.
proof fn biggest_tips_something(others: [Size], size: Int, needed: Int) {
  require every other in others { other <= size }
  require 0 < needed <= others.sum() + size
  claim tips(others, size, needed) > 0
  decreases others.size

  if others.last() is some(last) {
    biggest_tips_something(
      others[..others.size - 1],
      size,
      if needed <= size { needed } else { needed - last },
    )
  }
}

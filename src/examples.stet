// Finds example coalitions, to show why a bloc has the power that it has.
import ./blocs { Bloc }
import ./council { Council }

// A set of blocs, with a bit for each.
pub type Coalition { members: Size }

pub fn Coalition.has(self, bloc: Bloc) -> Bool { ((@members >> bloc) & 1) == 1 }

pub fn Coalition.blocs(self) -> List<Bloc> {
  List.filled_by(blocs.max_count, bloc => Bloc(bloc)).filter(bloc => @has(bloc))
}

// Returns none if any of the blocs isn't on this council.
pub fn Coalition.seats(self, council: Council) -> Size? {
  var total = 0
  for bloc in 0..blocs.max_count {
    if not @has(bloc) { continue }
    if not council.has(bloc) { return none }
    total += council.seats[bloc]
  }

  total
}

fn tips(council: Council, bloc: Bloc, partners: Coalition) -> Bool {
  council.has(bloc)
    and not partners.has(bloc)
    and partners.seats(council) is some(seats)
    and seats < council.majority <= seats + council.seats[bloc]
}

// Every coalition that the bloc tips, beginning with those of the fewest blocs.
pub fn tipped_by(council: Council, bloc: Bloc) -> List<Coalition> {
  if not council.has(bloc) { return [] }

  // Grows the losing coalitions by one bloc at a time, and keeps each one's seats beside it.
  var losing: List<(Size, Size)> = [(0, 0)]
  for other in council.blocs() {
    if other == bloc { continue }
    for at in 0..losing.size {
      (members, seats) = losing[at]
      grown = seats + council.seats[other]
      if grown < council.majority { losing.push((members | (1 << other), grown)) }
    }
  }

  var found = List<Coalition>()
  for (members, seats) in losing {
    if seats + council.seats[bloc] >= council.majority { found.push(Coalition { members }) }
  }

  found.sort_by_int(partners => partners.members.count_ones())
  found
}

pub type Trend = up | down

// With `:up`, the bloc tips these partners now and didn't before. With `:down`, it's the reverse.
pub data Example { bloc: Bloc, partners: Coalition, trend: Trend }

// Which way the bloc's share of all power went, or none if it stayed the same.
pub fn trend(before: Council, after: Council, bloc: Bloc) -> Trend? {
  (was, now) = (before.powers(), after.powers())
  change = now[bloc] * was.sum() - was[bloc] * now.sum()
  if change > 0 { :up } else if change < 0 { :down } else { none }
}

// Explains a change in the bloc's share. If it can, it gives a coalition that the bloc itself won
// or lost. Otherwise the share moved because another bloc's count went the other way, and the
// example is that bloc's.
pub fn explain(before: Council, after: Council, bloc: Bloc) -> Example? {
  direction = try trend(before, after, bloc)
  (better, worse) = if direction is :up { (after, before) } else { (before, after) }
  if tipped_only_in(better, worse, bloc) is some(partners) {
    return Example { bloc, partners, trend: direction }
  }

  (more, fewer) = (worse.powers(), better.powers())
  others = worse.blocs().filter(each => each != bloc)
  other = others.max_by(each => more[each] - fewer[each]) else panic("every leader has a bloc")
  partners = tipped_only_in(worse, better, other) else panic("another bloc's count has changed")
  Example { bloc: other, partners, trend: if direction is :up { :down } else { :up } }
}

// A coalition of blocs that are on both councils is the easiest to compare, so one of those comes
// first.
fn tipped_only_in(council: Council, other: Council, bloc: Bloc) -> Coalition? {
  tipped = tipped_by(council, bloc)
  tipped.first_where(
    partners => partners.seats(other) is not none and not tips(other, bloc, partners)
  ) else tipped.first_where(partners => not tips(other, bloc, partners))
}

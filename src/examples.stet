// Finds example coalitions, to show why a bloc has the power that it has.
part proofs/examples

import ./blocs { Bloc }
import ./council { Council }

// A set of blocs, with a bit for each.
pub type Coalition { members: Size }

pub fn Coalition.has(self, bloc: Bloc) -> Bool { ((@members >> bloc) & 1) == 1 }

// The blocs that are in it. The claims below are all about these.
pub spec fn Coalition.includes(self, bloc: Int) -> Bool {
  0 <= bloc < 15 and ((@members >> bloc) & 1) == 1
}

pub spec fn Coalition.sits_on(self, council: Council) -> Bool {
  every bloc in 0..15 {
    if @includes(bloc) { council.is_seated(bloc) }
  }
}

pub spec fn Coalition.seats_on(self, council: Council) -> Int {
  range_list(0, 15).sum(bloc => seats_brought(self, council, bloc))
}

spec fn seats_brought(coalition: Coalition, council: Council, bloc: Int) -> Int {
  if coalition.includes(bloc) { council.seats.get(bloc) else 0 } else { 0 }
}

// The other blocs fall short of the majority by themselves, and reach it with this one.
pub spec fn makes_difference(council: Council, bloc: Bloc, partners: Coalition) -> Bool {
  council.is_seated(bloc)
    and not partners.includes(bloc)
    and partners.sits_on(council)
    and partners.seats_on(council)
      < council.majority
      <= partners.seats_on(council) + council.seats[bloc]
}

pub fn Coalition.blocs(self) -> List<Bloc> {
  claim every bloc: Bloc {
    result.count_of(bloc) == if @includes(bloc) { 1 } else { 0 }
  }

  List.filled_by(blocs.max_count, bloc => Bloc(bloc)).filter(bloc => @has(bloc))
}

// Returns none if any of the blocs isn't on this council.
pub fn Coalition.seats(self, council: Council) -> Size? {
  claim (result is not none) == @sits_on(council)
  claim if result is some(seats) { seats == @seats_on(council) }

  var total = 0
  for bloc in 0..blocs.max_count {
    if not @has(bloc) { continue }
    if not council.has(bloc) { return none }
    total += council.seats[bloc]
  }

  total
}

fn tips(council: Council, bloc: Bloc, partners: Coalition) -> Bool {
  claim result == makes_difference(council, bloc, partners)

  council.has(bloc)
    and not partners.has(bloc)
    and partners.seats(council) is some(seats)
    and seats < council.majority <= seats + council.seats[bloc]
}

// Every coalition that the bloc tips, beginning with those of the fewest blocs.
pub fn tipped_by(council: Council, bloc: Bloc) -> List<Coalition> {
  claim every partners in result { makes_difference(council, bloc, partners) }

  if not council.has(bloc) { return [] }

  // Grows the losing coalitions by one bloc at a time, and keeps each one's seats beside it.
  var losing: List<(Size, Size)> = [(0, 0)]
  others = council.blocs()
  for done, other in others {
    invariant every entry in losing { is_losing(council, bloc, others[..done], entry.0, entry.1) }

    if other == bloc { continue }
    for at in 0..losing.size {
      invariant every entry in losing {
        is_losing(council, bloc, others[..done + 1], entry.0, entry.1)
      }

      (members, seats) = losing[at]
      grown = seats + council.seats[other]
      proof one_more_bloc(council, members, other)
      if grown < council.majority { losing.push((members | (1 << other), grown)) }
    }
  }

  var found = List<Coalition>()
  for (members, seats) in losing {
    if seats + council.seats[bloc] >= council.majority { found.push(Coalition { members }) }
  }

  found.sort_by_int(partners => partners.members.count_ones())
  found
}

pub type Trend = up | down

// With `:up`, the bloc tips these partners now and didn't before. With `:down`, it's the reverse.
pub data Example { bloc: Bloc, partners: Coalition, trend: Trend }

// This is positive if the bloc's share of all power rose, and negative if it fell.
pub spec fn share_change(before: Council, after: Council, bloc: Bloc) -> Int {
  (was, now) = (before.powers(), after.powers())
  (now.get(bloc) else 0) * was.sum() - (was.get(bloc) else 0) * now.sum()
}

// Which way the bloc's share of all power went, or none if it stayed the same.
pub fn trend(before: Council, after: Council, bloc: Bloc) -> Trend? {
  claim (result == :up) == (share_change(before, after, bloc) > 0)
  claim (result == :down) == (share_change(before, after, bloc) < 0)

  (was, now) = (before.powers(), after.powers())
  change = now[bloc] * was.sum() - was[bloc] * now.sum()
  if change > 0 { :up } else if change < 0 { :down } else { none }
}

// Explains a change in the bloc's share. If it can, it gives a coalition that the bloc itself won
// or lost. Otherwise the share moved because another bloc's count went the other way, and the
// example is that bloc's.
pub fn explain(before: Council, after: Council, bloc: Bloc) -> Example? {
  // Every change in a share has an example.
  claim (result is none) == (share_change(before, after, bloc) == 0)

  // **True examples.** The bloc tips those partners on one council, and not on the other.
  claim if result is some(example) {
    makes_difference(after, example.bloc, example.partners) == (example.trend is :up)
      and makes_difference(before, example.bloc, example.partners) == (example.trend is :down)
  }

  // A gain is explained by the bloc's own gain or another's loss, and a loss by the reverse.
  claim if result is some(example) {
    (share_change(before, after, bloc) > 0) == ((example.bloc == bloc) == (example.trend is :up))
  }

  direction = try trend(before, after, bloc)
  (better, worse) = if direction is :up { (after, before) } else { (before, after) }
  if tipped_only_in(better, worse, bloc) is some(partners) {
    return Example { bloc, partners, trend: direction }
  }

  (more, fewer) = (worse.powers(), better.powers())
  others = worse.blocs().filter(each => each != bloc)
  other = others.max_by(each => more[each] - fewer[each]) else panic("every leader has a bloc")
  partners = tipped_only_in(worse, better, other) else panic("another bloc's count has changed")
  Example { bloc: other, partners, trend: if direction is :up { :down } else { :up } }
}

// A coalition of blocs that are on both councils is the easiest to compare, so one of those comes
// first.
fn tipped_only_in(council: Council, other: Council, bloc: Bloc) -> Coalition? {
  claim if result is some(partners) {
    makes_difference(council, bloc, partners) and not makes_difference(other, bloc, partners)
  }

  tipped = tipped_by(council, bloc)
  tipped.first_where(
    partners => partners.seats(other) is not none and not tips(other, bloc, partners)
  ) else tipped.first_where(partners => not tips(other, bloc, partners))
}

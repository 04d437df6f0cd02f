part of examples

// A coalition of some of the blocs in `added`, which falls short of the majority without `bloc`.
spec fn is_losing(council: Council, bloc: Bloc, added: [Bloc], members: Size, seats: Int) -> Bool {
  coalition = Coalition { members }
  members < 1 << 15
    and seats == coalition.seats_on(council)
    and seats < council.majority
    and coalition.sits_on(council)
    and not coalition.includes(bloc)
    and every each: Bloc {
      if coalition.includes(each) { added.has(each) }
    }
}

proof fn one_more_bloc(council: Council, members: Size, other: Bloc) {
  require members < 1 << 15

  spec was = Coalition { members }
  spec now = Coalition { members: members | (1 << other) }
  claim every bloc in 0..15 { now.includes(bloc) == (was.includes(bloc) or bloc == other) }
  claim if not was.includes(other) {
    now.seats_on(council) == was.seats_on(council) + (council.seats.get(other) else 0)
  }

  sum_differs_at(
    range_list(0, 15),
    other,
    bloc => seats_brought(was, council, bloc),
    bloc => seats_brought(now, council, bloc),
  )
}

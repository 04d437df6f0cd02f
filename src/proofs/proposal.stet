part of proposal

pub proof fn each_seat_is_cast_once(proposal: Proposal, council: Council) {
  spec cast = seats_cast(council, proposal.ayes) + seats_cast(council, proposal.noes)
  claim cast <= council.seats.sum()
  claim if cast < council.seats.sum() {
    any leader in 0..council.leaders { proposal.awaits(leader) }
  }

  cast_by_leader(council, proposal.ayes)
  cast_by_leader(council, proposal.noes)
  prove council.seats.sum()
    == seats_held(council.seats, 0)
      + seats_held(council.seats, 1)
      + seats_held(council.seats, 2)
      + seats_held(council.seats, 3)
      + seats_held(council.seats, 4)

  prove every leader in 0..5 {
    cast_by(council, proposal.ayes, leader) + cast_by(council, proposal.noes, leader)
      == if proposal.awaits(leader) { 0 } else { seats_held(council.seats, leader) }
  }
}

proof fn cast_by_leader(council: Council, voters: [Leader]) {
  claim seats_cast(council, voters)
    == cast_by(council, voters, 0)
      + cast_by(council, voters, 1)
      + cast_by(council, voters, 2)
      + cast_by(council, voters, 3)
      + cast_by(council, voters, 4)
  decreases voters.size

  if voters.size > 0 { cast_by_leader(council, voters[..voters.size - 1]) }
}

spec fn cast_by(council: Council, voters: [Leader], leader: Leader) -> Int {
  voters.count_of(leader) * seats_held(council.seats, leader)
}

// A vote on a new size of majority. It's held under the majority in force, and each leader casts
// all of their seats.
part proofs/proposal

import ./blocs { Leader }
import ./council { Council, seats_held }
import ./refusal { Refusal }

pub type Outcome = undecided | carried | defeated

pub type Proposal {
  pub readonly majority: Size,
  pub readonly ayes: List<Leader>,
  pub readonly noes: List<Leader> = [],
}
  // Nobody votes twice.
  claim every leader: Leader { @ayes.count_of(leader) + @noes.count_of(leader) <= 1 }

pub fn Proposal.new(majority: Size, proposer: Leader) -> Proposal {
  Proposal { majority, ayes: [proposer] }
}

pub fn Proposal.awaits(self, leader: Leader) -> Bool {
  claim result == not (@ayes + @noes).has(leader)

  not @ayes.has(leader) and not @noes.has(leader)
}

pub fn Proposal.record(edit self, leader: Leader, is_for: Bool) {
  claim succeeds == (old self).awaits(leader)
  claim if succeeds { (old self).gains_vote(self, leader, is_for) }

  if not @awaits(leader) { fail Refusal.no_vote }
  if is_for { @ayes.push(leader) } else { @noes.push(leader) }
}

// Whether `after` is this proposal with one more vote, and nothing else changed.
pub spec fn Proposal.gains_vote(self, after: Proposal, leader: Leader, is_for: Bool) -> Bool {
  after.majority == @majority
    and after.ayes == @ayes + (if is_for { [leader] } else { [] })
    and after.noes == @noes + (if is_for { [] } else { [leader] })
}

// The seats that these leaders cast between them.
pub spec fn seats_cast(council: Council, voters: [Leader]) -> Int {
  voters.sum(leader => seats_held(council.seats, leader))
}

// A vote is decided as soon as the remaining leaders can't change it.
pub fn Proposal.outcome(self, council: Council) -> Outcome {
  claim (result is :carried) == (seats_cast(council, @ayes) >= council.majority)

  // It's defeated just when it would fall short even if everyone else voted yes.
  claim (result is :defeated)
    == (council.seats.sum() - seats_cast(council, @noes) < council.majority)

  // No vote is left open with nobody to wait for.
  claim if result is :undecided {
    any leader in 0..council.leaders { @awaits(leader) }
  }

  proof each_seat_is_cast_once(self, council)
  if @ayes.sum(leader => council.seats_of(leader)) >= council.majority { return :carried }
  seats_against = @noes.sum(leader => council.seats_of(leader))
  if council.total_seats() - seats_against < council.majority { :defeated } else { :undecided }
}

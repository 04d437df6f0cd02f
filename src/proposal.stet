// A vote on a new size of majority. It's held under the majority in force, and each leader casts
// all of their seats.
import ./blocs { Leader }
import ./council { Council }
import ./refusal { Refusal }

pub type Outcome = undecided | carried | defeated

pub type Proposal {
  pub readonly majority: Size,
  pub readonly ayes: List<Leader>,
  pub readonly noes: List<Leader> = [],
}
  // Nobody votes twice.
  claim every leader: Leader { @ayes.count_of(leader) + @noes.count_of(leader) <= 1 }

pub fn Proposal.new(majority: Size, proposer: Leader) -> Proposal {
  Proposal { majority, ayes: [proposer] }
}

pub fn Proposal.awaits(self, leader: Leader) -> Bool {
  not @ayes.has(leader) and not @noes.has(leader)
}

pub fn Proposal.record(edit self, leader: Leader, is_for: Bool) {
  if not @awaits(leader) { fail Refusal.no_vote }
  if is_for { @ayes.push(leader) } else { @noes.push(leader) }
}

// A vote is decided as soon as the remaining leaders can't change it.
pub fn Proposal.outcome(self, council: Council) -> Outcome {
  if @ayes.sum(leader => council.seats_of(leader)) >= council.majority { return :carried }
  seats_against = @noes.sum(leader => council.seats_of(leader))
  if council.total_seats() - seats_against < council.majority { :defeated } else { :undecided }
}

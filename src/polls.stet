// The votes that people were asked about. One can close while someone is still answering it, and
// their answer mustn't land on a computer's proposal.
pub data Ballot { voter: Text, majority: Size }

pub type Polls {
  pub readonly latest_turn: Size? = none,  // The last one in this game that had such a vote.
  pub readonly unanswered: List<Ballot> = [],
}

pub fn Polls.new() -> Polls { Polls {} }

pub fn Polls.ask(edit self, turn: Size, voters: [Text], majority: Size) {
  @latest_turn = turn
  for voter in voters { @unanswered.push(Ballot { voter, majority }) }
}

// Someone who was asked twice may answer twice.
pub fn Polls.note_vote(edit self, ballot: Ballot) {
  if @unanswered.find(ballot) is some(at) { _ = @unanswered.remove(at) }
}

// A player's lines arrive in order, so no earlier vote of theirs is still on its way.
pub fn Polls.note_turn(edit self, voter: Str) { @unanswered.retain(each => each.voter != voter) }

// A vote on the last turn can still be answered in the next game.
pub fn Polls.end_game(edit self, staying: [Text]) {
  @latest_turn = none
  @unanswered.retain(each => staying.has(each.voter))
}

pub fn Polls.is_just_before(self, turn: Size) -> Bool { @latest_turn == turn - 1 }

// The majorities that a late vote from one of these people could name.
pub fn Polls.owed_by(self, voters: [Text]) -> List<Size> {
  @unanswered.filter(each => voters.has(each.voter)).map(each => each.majority)
}

test "a vote is owed until it's answered as often as it was asked, even in the next game" {
  var polls = Polls()
  for turn in [3, 17] { polls.ask(turn, ["Ann", "Bob", "Cat"], 19) }

  expect polls.is_just_before(18) and not polls.is_just_before(19)
  for voter in ["Ann", "Bob", "Bob"] { polls.note_vote(Ballot { voter, majority: 19 }) }

  polls.end_game(["Ann", "Bob"])
  expect polls.owed_by(["Ann"]) == [19] and polls.owed_by(["Bob", "Cat"]) == []
  expect not polls.is_just_before(18)
  polls.note_turn("Ann")
  expect polls.owed_by(["Ann"]) == []
}

// The turns and votes that people were asked for. A vote can close while someone is still answering
// it, and their answer mustn't land on a computer's proposal.
import ./computer { Ban }

// What a game is waiting for. Only a vote has a majority.
pub data Question { turn: Size, majority: Size? = none }

pub data Ballot { voter: Text, majority: Size }

pub type Questions {
  pub readonly latest: Question? = none,
  pub readonly latest_vote_turn: Size? = none,  // The last turn of this game that had such a vote.
  pub readonly unanswered: List<Ballot> = [],
}

pub fn Questions.new() -> Questions { Questions {} }

pub fn Questions.ask(edit self, question: Question, people: [Text]) {
  @latest = question
  majority = question.majority else return
  @latest_vote_turn = question.turn
  for voter in people { @unanswered.push(Ballot { voter, majority }) }
}

// Someone who was asked twice may answer twice.
pub fn Questions.note_vote(edit self, ballot: Ballot) {
  if @unanswered.find(ballot) is some(at) { _ = @unanswered.remove(at) }
}

// A player's lines arrive in order, so no earlier vote of theirs is still on its way.
pub fn Questions.note_turn(edit self, voter: Str) {
  @unanswered.retain(each => each.voter != voter)
}

// A vote on the last turn can still be answered in the next game.
pub fn Questions.end_game(edit self, staying: [Text]) {
  (@latest, @latest_vote_turn) = (none, none)
  @unanswered.retain(each => staying.has(each.voter))
}

// What a computer may not propose on this turn. `playing` has the people who could still vote late.
pub fn Questions.ban_for(self, turn: Size, playing: [Text]) -> Ban {
  // Computers take no time, so any number of their turns still come straight after a vote.
  if @latest?.majority is not none { return :every_proposal }

  // That ends when a person is asked for a turn. But they may go at once, and then the computer
  // that stands in has the very next turn after the vote.
  if @latest_vote_turn == turn - 1 { return :every_proposal }

  :majorities(@unanswered.filter(each => playing.has(each.voter)).map(each => each.majority))
}

test "no proposal follows a vote until a person is asked for a turn, nor ever on the next turn" {
  var questions = Questions()
  questions.ask(Question { turn: 3, majority: 19 }, ["Ann"])
  expect questions.ban_for(each(4, 5, 6), []) == :every_proposal

  questions.ask(Question { turn: 4 }, ["Bob"])
  expect questions.ban_for(4, []) == :every_proposal
  expect questions.ban_for(5, ["Bob"]) == :majorities([])
}

test "a vote is owed until it's answered as often as it was asked, even in the next game" {
  var questions = Questions()
  for turn in [3, 17] {
    questions.ask(Question { turn, majority: 19 }, ["Ann", "Bob", "Cat"])
  }

  questions.ask(Question { turn: 18 }, ["Ann"])
  expect questions.ban_for(18, []) == :every_proposal
    and questions.ban_for(19, []) == :majorities([])
  for voter in ["Ann", "Bob", "Bob"] { questions.note_vote(Ballot { voter, majority: 19 }) }

  questions.end_game(["Ann", "Bob"])
  expect questions.ban_for(18, ["Ann"]) == :majorities([19])
  expect questions.ban_for(18, ["Bob", "Cat"]) == :majorities([])
  questions.note_turn("Ann")
  expect questions.ban_for(18, ["Ann"]) == :majorities([])
}

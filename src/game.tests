const a = 0
const b = 1
const d = 3
const g = 6

fn Game.pass(edit self, turns: Int) {
  for _ in 0..turns { _ = @play(@mover(), :pass) }
}

test "only the mover may act, and a refused action doesn't use the turn" {
  var game = Game(3)
  expect game.play(1, :pass) fails :not_your_turn
  expect game.play(0, :split(a, 9)) fails :bad_split
  expect game.play(0, :split(a, 4)) == [:split(0, a, b, 4)]
  expect game.play(0, :merge(a, b)) fails :not_your_turn
}

test "the treasury is paid out when everyone has had a turn" {
  var game = Game(3)
  _ = game.play(0, :split(a, 4))
  game.pass(1)
  expect game.accounts.earned == [0, 0, 0]

  // With 5, 4, 9 and 9 seats, the bloc of 4 is never needed to reach 14.
  [:passed(2), :paid(report)] = game.play(2, :pass) else panic("the round didn't end")
  expect report.before == Council(3) and report.after == game.council
  expect report.payout.coins == [333, 0, 0, 333, 0, 0, 333, 0, 0]
  expect game.accounts.earned == [333, 333, 333]

  game.pass(3)
  expect game.last_report?.before == report.after
  expect game.last_report?.treasury == 1001
}

test "nobody takes a rival's seat on two turns running" {
  var game = Game(3)
  _ = game.play(0, :move_seat(d, a))
  game.pass(4)
  expect game.play(0, :move_seat(g, a)) fails :took_last_turn
  expect game.preview(0, :move_seat(g, a)) fails :took_last_turn

  _ = game.play(0, :move_seat(a, g))
  game.pass(1)
  expect game.play(0, :move_seat(g, a)) == [:moved_seat(0, g, a)]
}

test "everyone has the last turn equally often, and then the game is over" {
  (leaders, rounds) = each((3, 6), (4, 8), (5, 10))
  var game = Game(leaders), last_turns = List.filled(leaders, 0)
  for _ in 0..rounds {
    game.pass(leaders - 1)
    last_turns[game.mover()] += 1
    game.pass(1)
  }

  expect last_turns == List.filled(leaders, 2)
  expect game.is_over() and game.winners().size == leaders
  expect game.play(each(0..3), :pass) fails :not_your_turn
}

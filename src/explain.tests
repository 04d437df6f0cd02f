const a = 0
const b = 1
const d = 3

// Has 10, 8 and 9 seats and a majority of 19, after one round.
fn game_with_a_worthless_bloc() -> Game {
  var game = Game(3)
  _ = game.play(0, :move_seat(d, a))
  _ = game.play(1, :propose(19))
  _ = game.vote(0, true)
  _ = game.play(2, :pass)
  game
}

test "why shows what a bloc tips now, and how that changed" {
  expect why(Game(3), a) == """
    A (Anglers) tips 2 coalitions:
      D = 9, and with A = 18, which reaches 14
      G = 9, and with A = 18, which reaches 14
    """
  expect why(game_with_a_worthless_bloc(), d) == """
    D (Dog Walkers) tips no coalition, so it earns nothing. Each one either reaches 19 without it, or falls short with it.
    In round 1, D (Dog Walkers) lost power. For example, it no longer tips A:
      was: A = 9, and with D = 18, which reaches 14
      now: A = 10, and with D = 18, which falls short of 19
    """
  expect why(Game(5), a).starts_with("A (Anglers) tips 6 coalitions, such as:")
  expect why(Game(3), each(b, 14)) fails :no_such_bloc
}

test "a gain is explained by a coalition that used to win without the bloc" {
  expect changes_for(0, Council(3), game_with_a_worthless_bloc().council) == """
    A (Anglers) gained power. For example, it now tips D+G:
      was: D+G = 18, which reaches 14 without A
      now: D+G = 17, and with A = 27, which reaches 19
    """
  expect changes_for(0, Council(3), Council(3)) == "No change in your share of power."
}

test "a bloc that wins a majority of its own is told so" {
  var council = Council(3)
  for _ in 0..5 { council.move_seat(0, d, a) }

  expect changes_for(0, Council(3), council) == """
    A (Anglers) gained power. For example, it now tips a vote alone:
      was: A alone = 9, which falls short of 14
      now: A alone = 14, which reaches 14
    """
}

test "a merger is explained for both blocs" {
  var after = Council(3)
  after.set_majority(19)
  var before = copy after
  _ = before.split(0, a, 2)

  expect changes_for(0, before, after) == """
    A (Anglers) gained power. For example, its share moved because D no longer tips B+G:
      was: B+G = 11, and with D = 20, which reaches 19
      now: there's no bloc B
    B (Bellringers) lost power. For example, it no longer tips D+G:
      was: D+G = 18, and with B = 20, which reaches 19
      now: there's no bloc B
    """
}

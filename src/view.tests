const names: List<Text> = ["Ann", "Bob", "Cat"]

test "a balance with nothing to compare is plain" {
  expect balance(names, Council(3), Council(3)) == """
    A vote needs 14 of the 27 seats.
      Bloc           Leader  Seats  Tips  Power
      A Anglers      Ann         9     2  33.3%
      D Dog Walkers  Bob         9     2  33.3%
      G Gardeners    Cat         9     2  33.3%
    """
}

test "a round is told move by move, and its payout shows what changed" {
  var game = Game(3)
  expect round_heading(names, game) == "== Round 1 of 6, for 1000 coins. Order: Ann, Bob, Cat =="

  events = game.play(0, :move_seat(3, 0))
    + game.play(1, :propose(19))
    + game.vote(0, true)
    + game.play(2, :pass)
  expect events.map(each => event(names, each)).join("\n") == """
    Ann moves a seat from D (Dog Walkers) to A (Anglers).
    Bob proposes a majority of 19.
    Ann votes yes.
    Carried. The majority is now 19.
    Cat passes.

    == Payout for round 1 ==
    A vote needs 19 (was 14) of the 27 seats.
      Bloc           Leader  Seats           Tips  Power               Pay
      A Anglers      Ann        10  (was 9)     2  50.0%  (was 33.3%)  500
      D Dog Walkers  Bob         8  (was 9)     0   none  (was 33.3%)    0
      G Gardeners    Cat         9              2  50.0%  (was 33.3%)  500
    Of 1000 coins, 1000 are paid out and 0 carried forward.
    """
  expect purses(names, game) == "Coins: Ann 500, Cat 500, Bob 0."
  expect result(names, game) == "== The council rises. Ann and Cat share the win! =="
}

expect event(names, :split(0, 0, 1, 1))
  == "Ann splits 1 seat from A (Anglers) to form B (Bellringers)."

expect event(names, :merged(0, 0, 1)) == "Ann merges B (Bellringers) into A (Anglers)."

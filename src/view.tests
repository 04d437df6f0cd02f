import ./samples
import ./treasury

const names: List<Text> = ["Ann", "Bob", "Cat"]

test "a balance with nothing to compare is plain" {
  expect balance(names, Council(3), Council(3)) == """
    A vote needs 14 of the 27 seats.
      Bloc           Leader  Seats  Tips  Power
      A Anglers      Ann         9     2  33.3%
      D Dog Walkers  Bob         9     2  33.3%
      G Gardeners    Cat         9     2  33.3%
    """
}

test "a round is told move by move, and its payout shows what changed" {
  var game = Game(3)
  expect round_heading(names, game) == "== Round 1 of 6, for 1000 coins. Order: Ann, Bob, Cat =="

  events = game.play(0, :move_seat(3, 0))
    + game.play(1, :propose(19))
    + game.vote(0, true, 19)
    + game.play(2, :pass)
  expect events.map(each => event(names, each)).join("\n") == """
    Ann moves a seat from D (Dog Walkers) to A (Anglers).
    Bob proposes a majority of 19.
    Ann votes yes.
    Carried. The majority is now 19.
    Cat passes.

    == Payout for round 1 ==
    A vote needs 19 (was 14) of the 27 seats.
      Bloc           Leader  Seats           Tips  Power               Pay
      A Anglers      Ann        10  (was 9)     2  50.0%  (was 33.3%)  500
      D Dog Walkers  Bob         8  (was 9)     0   none  (was 33.3%)    0
      G Gardeners    Cat         9              2  50.0%  (was 33.3%)  500
    Of 1000 coins, 1000 are paid out and 0 carried forward.
    """
  expect purses(names, game) == "Coins: Ann 500, Cat 500, Bob 0."
  expect result(names, game) == "== The council rises. Ann and Cat share the win! =="
}

expect event(names, :split(0, 0, 1, 1))
  == "Ann splits 1 seat from A (Anglers) to form B (Bellringers)."

expect event(names, :merged(0, 0, 1)) == "Ann merges B (Bellringers) into A (Anglers)."

expect event(names, :defeated(19)) == "Defeated. The majority won't be 19."
expect event(names, :voted(2, false)) == "Cat votes no."

test "a round's heading counts the coins that were carried forward, and a prompt warns a taker" {
  var game = Game(3)
  _ = game.play(0, :move_seat(3, 0))
  for leader in [1, 2, 1, 2] { _ = game.play(leader, :pass) }

  expect round_heading(names, game) == "== Round 2 of 6, for 1001 coins. Order: Bob, Cat, Ann =="
  expect prompt(names, game, 0).ends_with("or pass. You can't take a rival's seat this turn.")
}

const five_names: List<Text> = names + ["Dan", "Eve"]

expect result(five_names, Game(5))
  == "== The council rises. Ann, Bob, Cat, Dan and Eve share the win! =="

// Reads a share such as "33.3%", and checks that it's right to the nearest tenth.
fn is_share(shown: Str, powers: [Size], bloc: Int) -> Bool {
  if powers[bloc] == 0 { return shown == "none" }
  tenths = (shown.strip_suffix("%") else return false).replace(".", "").to_int() else return false
  2 * (tenths * powers.sum() - 1000 * powers[bloc]).abs() <= powers.sum()
}

// Reads a cell such as `10 (was 9)` from the front of a row, as what it was and what it is.
fn read_cell(edit words: List<Text>) -> (Text, Text) {
  now = words.remove(0)
  if words[0] != "(was" { return (now, now) }
  was = copy words[1].trim_suffix(")")
  words.remove_range(0, 2)
  (was, now)
}

test "a payout has a true row for each bloc that's on the council or has just left it" (seed: u32) {
  (before, after) = samples.councils(each(3, 4, 5), seed)
  payout = treasury.share_out(1003, after.seats, after.majority)
  lines = event(five_names, :paid(Report { round: 2, before, after, treasury: 1003, payout }))
    .lines()
    .map(line => copy line)
  var rows = copy lines[4..lines.size - 1]
  for bloc, seats in after.seats {
    if seats == 0 and before.seats[bloc] == 0 { continue }
    row = rows.remove(0)
    (label, cells) = row.cut_text("  {five_names[bloc / 3]} ")
    expect label.trim() == "{"ABCDEFGHIJKLMNO"[bloc..bloc + 1]} {blocs.name(bloc)}"

    var words = (cells else "").words().map(word => copy word)
    expect read_cell(edit words) == ("{before.seats[bloc]}", "{seats}")
    expect words.remove(0) == "{payout.powers[bloc]}"
    (was, now) = read_cell(edit words)
    expect is_share(was, before.powers(), bloc) and is_share(now, payout.powers, bloc)
    expect words == ["{payout.coins[bloc]}"]
  }

  expect rows.is_empty()
}

test "an offer's deed is written as it would be typed" {
  (deed, typed) = each(
    (Deed.turn(:move_seat(3, 0)), "move D A"),
    (Deed.turn(:split(3, 4)), "split D 4"),
    (Deed.turn(:merge(4, 3)), "merge E D"),
    (Deed.turn(:pass), "pass"),
    (Deed.vote(true, 19), "yes 19"),
    (Deed.vote(false, 15), "no 15"),
  )

  offer = Offer { payer: 0, payee: 1, price: 20, deed }
  expect event(names, :offered(offer)) == "Ann offers Bob 20 coins for {typed}."
  expect event(names, :earned(offer)) == "Ann pays Bob 20 coins for {typed}."
  expect event(names, :lapsed(offer)) == "Ann's offer to Bob of 20 coins for {typed} has lapsed."
}

test "a prompt shows just the offers that a legal answer would earn" {
  var game = Game(4)
  samples.pass_turns(edit game, 4)
  deeds: List<(Leader, Deed)> = [
    (0, :turn(:split(6, 8))),
    (1, :turn(:split(6, 7))),
    (3, :vote(false, 20)),
  ]
  for (payer, deed) in deeds {
    _ = game.make_offer(Offer { payer, payee: 2, price: 5, deed })
  }

  _ = game.make_offer(Offer { payer: 0, payee: 3, price: 5, deed: :turn(:pass) })

  // Once Cat has only 8 seats, she can't split them all off.
  (action, shown) = each(
    (Action.move_seat(6, 3), "Bob will pay you 5 coins for split G 7."),
    (Action.propose(20), "Dan will pay you 5 coins for no 20."),
    (Action.propose(21), ""),
  )

  _ = game.play(1, action)
  expect prompt(five_names, game, 2).lines().filter(line => line.contains(" coins ")).join("")
    == shown
}

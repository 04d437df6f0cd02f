import ./blocs { LeaderCount }
import ./samples { make_offer, pass_turns }

pub const no_ban = Ban.majorities([])

fn share(council: Council, leader: Leader) -> F64 {
  powers = council.powers()
  F64(blocs.total_for(leader, powers)) / F64(powers.sum())
}

test "computers finish a game, and never make a move that costs them power" (
  leaders: LeaderCount,
  seed: u8,
) {
  var game = Game(leaders), rng = random.new(seed)
  while game.awaited().first() is some(leader) {
    before = copy game.council
    _ = act(edit game, leader, edit rng, no_ban)
    if game.council.seats != before.seats {
      expect share(game.council, leader) >= share(before, leader)
    }
  }

  expect game.finances.purses.sum() + game.finances.carried == 1000 * game.rounds()
}

test "a computer votes against a majority that costs it power, and for any other" {
  var game = Game(3), rng = random.new(1)
  _ = game.play(0, :move_seat(3, 0))

  // With 10, 8 and 9 seats, a majority of 18 favors the first leader, and one of 17 changes
  // nothing.
  (majority, is_for) = each((18, false), (17, true))
  _ = game.play(1, :propose(majority))
  expect act(edit game, 2, edit rng, no_ban)[0] == :voted(2, is_for)
}

test "computers outearn a leader who only passes" {
  var idle_coins = 0, all_coins = 0
  for seed in 0..10 {
    var game = Game(3), rng = random.new(u64(seed))
    while game.awaited().first() is some(leader) {
      is_idle = leader == 0 and game.proposal is none
      _ = if is_idle { game.play(0, :pass) } else { act(edit game, leader, edit rng, no_ban) }
    }

    idle_coins += game.finances.purses[0]
    all_coins += game.finances.purses.sum()
  }

  expect idle_coins * 4 < all_coins
}

// ## Offers

test "a computer takes an offer that's worth just more than its best move, and none below a pass" {
  var game = Game(3), rng = random.new(u64(each(0..40)))
  pass_turns(edit game, 3)
  (price, action, is_taken) =
    each((167, Action.move_seat(6, 3), true), (166, Action.move_seat(6, 0), false))
  _ = make_offer(edit game, 0, 2, price, :turn(action))
  _ = game.play(1, :split(3, 4))
  expect (choose(game, 2, edit rng, no_ban) == action) == is_taken
}

test "a computer notices any legal turn that has an offer, however it's written" {
  var game = Game(3), rng = random.new(u64(each(0..20)))
  pass_turns(edit game, 2)
  _ = game.play(2, :split(6, 1))
  pass_turns(edit game, 1)
  action = each(Action.split(6, 7), Action.merge(7, 6), Action.pass)
  for payer in [0, 1] { _ = make_offer(edit game, payer, 2, 333, :turn(action)) }

  expect choose(game, 2, edit rng, no_ban) == action
}

test "a computer ignores an offer for a turn that's no longer legal" {
  var game = Game(3), rng = random.new(1)
  pass_turns(edit game, 3)
  _ = make_offer(edit game, 0, 2, 333, :turn(:split(6, 8)))
  _ = game.play(1, :move_seat(6, 3))
  expect act(edit game, 2, edit rng, no_ban)[1] is :lapsed(_)
}

test "a computer votes for the side that's worth more, and yes on an exact tie" {
  var game = Game(3), rng = random.new(1)
  pass_turns(edit game, 3)

  // Among equals, no majority changes anyone's share, so the offers decide.
  (for_no, is_for) = each((6, true), (7, true), (8, false))
  _ = make_offer(edit game, 0, 2, 7, :vote(true, 19))
  _ = make_offer(edit game, 1, 2, for_no, :vote(false, 19))
  _ = game.play(1, :propose(19))
  expect act(edit game, 2, edit rng, no_ban)[0] == :voted(2, is_for)
}

test "a computer counts the offers to the voters when it weighs a proposal, and not its own" {
  var game = Game(3)
  pass_turns(edit game, 6)
  _ = game.play(2, :move_seat(0, 6))

  // With 8, 9 and 10 seats, a majority of 19 leaves the first leader nothing, and the others half.
  after = game.preview(2, :propose(19))
  _ = make_offer(edit game, 0, 2, 200, :vote(false, 19))
  expect would_be_carried(game, 2, after)
  _ = make_offer(edit game, 0, 1, 167, :vote(false, 19))
  expect not would_be_carried(game, 2, after)
}

import ./blocs { LeaderCount }

test "computers finish a game, and never make a move that costs them power" (
  leaders: LeaderCount,
  seed: u8,
) {
  var game = Game(leaders), rng = random.new(seed)
  while game.awaited().first() is some(leader) {
    before = copy game.council
    _ = act(edit game, leader, edit rng)
    if game.council.seats != before.seats {
      expect share(game.council, leader) >= share(before, leader)
    }
  }

  expect game.accounts.purses.sum() + game.accounts.carried == 1000 * game.rounds()
}

test "a computer votes against a majority that costs it power, and for any other" {
  var game = Game(3), rng = random.new(1)
  _ = game.play(0, :move_seat(3, 0))

  // With 10, 8 and 9 seats, a majority of 18 favors the first leader, and one of 17 changes
  // nothing.
  (majority, is_for) = each((18, false), (17, true))
  _ = game.play(1, :propose(majority))
  expect act(edit game, 2, edit rng)[0] == :voted(2, is_for)
}

test "computers outearn a leader who only passes" {
  var idle_coins = 0, all_coins = 0
  for seed in 0..10 {
    var game = Game(3), rng = random.new(u64(seed))
    while game.awaited().first() is some(leader) {
      is_idle = leader == 0 and game.proposal is none
      _ = if is_idle { game.play(0, :pass) } else { act(edit game, leader, edit rng) }
    }

    idle_coins += game.accounts.purses[0]
    all_coins += game.accounts.purses.sum()
  }

  expect idle_coins * 4 < all_coins
}

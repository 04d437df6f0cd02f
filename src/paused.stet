// Chooses which paused game is dropped when every name for a town is in use.

// Stands for the address that a client connects from.
pub type Source = u64

// `source` is that of the last player to go.
pub data PausedGame { town: Text, source: Source, since: MonotonicTime }

spec fn left_by(games: [PausedGame], source: Source) -> Int {
  games.count(game => game.source == source)
}

// Returns the position of the game that gives up its name.
pub fn first_to_go(games: [PausedGame]) -> Size {
  require not games.is_empty()
  claim result < games.size

  // **No crowding out.** An address loses no game while another has left more.
  claim every game in games {
    left_by(games, game.source) <= left_by(games, games[result].source)
  }

  // Of the addresses that have left the most, it's the game that has waited longest.
  claim every game in games {
    if left_by(games, game.source) == left_by(games, games[result].source) {
      games[result].since <= game.since
    }
  }

  var counts = Map<Source, Int>()
  for done, game in games {
    invariant every source: Source {
      (counts.get(source) else 0) == left_by(games[..done], source)
    }

    counts.increment(game.source)
  }

  games.find_min_by(game => (-counts[game.source], game.since)) else panic("there's a game")
}

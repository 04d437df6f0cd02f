// Chooses which paused game is dropped when every name for a town is in use.
import ./clients { Source }

// `sources` has that of each player who can still rejoin.
pub data PausedGame { town: Text, sources: Set<Source>, since: MonotonicTime }

spec fn kept_for(games: [PausedGame], source: Source) -> Int {
  games.count(game => game.sources.has(source))
}

// Returns the position of the game that gives up its name. Each counts for whichever of its players
// has the fewest, so sharing a game with someone who has many doesn't put it at risk.
pub fn first_to_go(games: [PausedGame]) -> Size {
  require not games.is_empty(), games.all(game => not game.sources.is_empty())
  claim result < games.size

  // **No crowding out.** An address loses no game while there's one whose players all have more.
  claim every game in games {
    every loser in games[result].sources {
      any source in game.sources { kept_for(games, source) <= kept_for(games, loser) }
    }
  }

  // Of the games that tie, it's the one that has waited longest.
  claim every game in games {
    games[result].since <= game.since or every loser in games[result].sources {
      any source in game.sources { kept_for(games, source) < kept_for(games, loser) }
    }
  }

  counts = count_by_source(games)
  games.find_min_by(game => (-fewest(game.sources, counts), game.since))
    else panic("there's a game")
}

fn count_by_source(games: [PausedGame]) -> Map<Source, Int> {
  claim every source: Source { (result.get(source) else 0) == kept_for(games, source) }

  var counts = Map<Source, Int>()
  for done, game in games {
    invariant every source: Source {
      (counts.get(source) else 0) == kept_for(games[..done], source)
    }

    for each in game.sources {
      invariant every source: Source {
        (counts.get(source) else 0)
          == kept_for(games[..done], source)
            + if game.sources.has(source) and not _rest.has(source) { 1 } else { 0 }
      }

      counts.increment(each)
    }
  }

  counts
}

fn fewest(sources: Set<Source>, counts: Map<Source, Int>) -> Int {
  sources.map(source => counts[source]).min() else panic("someone can rejoin")
}

// What becomes of a place while its player is away, and how their key gets it back.
import tasks
import server/scenarios { close, wait, write_bytes }
import ../transcript { rejoin_line, town_in }
import ./steps {
  account_on_rejoining, anns_turn, bob_is_cut_off, bobs_turn, connect, found_town, join, people,
  receive, send, start_game, start_game_of_two, with_server,
}

test "a computer takes over from someone who leaves on their turn" with scenarios {
  with_server(() => {
    rejoin = start_game()
    expect send("ann", "leave") == "You've left the council.\n"
    news = receive("bob")
    expect news.starts_with("Ann has left. A computer takes over.\nAnn ")
    expect news.lines().any(line => line.starts_with("> "))
    expect send("ann", rejoin).starts_with("No: no place is being kept")
  })
}

test "a game waits for someone who's cut off, and they play on when they rejoin" with scenarios {
  with_server(() => {
    rejoin = start_game_of_two()
    close("bob")
    expect receive("ann") == bob_is_cut_off
    expect send("ann", "pass") == "Ann passes.\nWaiting for Bob to move.\n"
    expect send("ann", "pass") == "No: it isn't your turn.\n"

    wait(30s)
    board = send("bob", rejoin)
    expect board.contains("== Round 1 of 6") and board.ends_with(bobs_turn)
    expect send("bob", "split D 4")
      .starts_with("Bob splits 4 seats from D (Dog Walkers) to form E (Egg Farmers).\n")
  })
}

test "a computer stands in a minute after someone's cut off, until they rejoin" with scenarios {
  with_server(() => {
    rejoin = start_game_of_two()
    close("bob")
    expect receive("ann") == bob_is_cut_off
    _ = send("ann", "pass")
    wait(58s)
    expect receive("ann") == ""
    wait(2s)
    news = receive("ann")
    expect news.starts_with("Bob hasn't come back. A computer stands in.\nBob ")
    expect news.contains("\n> ")

    expect account_on_rejoining("Bob", rejoin)
      .starts_with("Ann passes.\nBob hasn't come back. A computer stands in.\nBob ")
    expect send("bob", "say hello") == "<Bob> hello\n"
  })
}

test "a computer stands in at once for someone who quits or leaves" with scenarios {
  with_server(() => {
    _ = start_game_of_two()
    (line, notice) = each(
      ("quit", "Bob has gone offline. A computer stands in.\n"),
      ("leave", "Bob has left. A computer takes over.\n"),
    )

    _ = send("bob", line)
    close("bob")
    expect receive("ann") == notice
    expect send("ann", "pass").starts_with("Ann passes.\nBob ")
  })
}

test "the clock votes no for someone who's cut off, if it runs out first" with scenarios {
  with_server(() => {
    _ = start_game()
    _ = send("ann", "propose 15")
    _ = send("cat", "no 15")
    wait(40s)
    close("bob")
    wait(18s)
    expect receive("ann") == "Cat votes no.\n{bob_is_cut_off}"
    wait(3s)
    expect receive("ann").starts_with("Time's up.\nBob votes no.\nDefeated.")
  })
}

test "a turn has two minutes in all, however often its player drops and rejoins" with scenarios {
  with_server(() => {
    rejoin = start_game_of_two()
    _ = send("ann", "pass")
    wait(10s)
    for away in [50s, 49s] {
      close("bob")
      wait(away)
      expect send("bob", rejoin).ends_with(bobs_turn)
      wait(1s)
    }

    close("bob")
    wait(7s)
    expect receive("ann") == "{bob_is_cut_off}Bob is back.\n".repeat(2) + bob_is_cut_off
    wait(3s)
    expect receive("ann").starts_with("Time's up.\nBob passes.")
  })
}

test "a drop that races a rival's move and a return never lets a computer in" with scenarios {
  with_server(() => {
    rejoin = start_game_of_two()
    _ = simulate(only: [], () => {
      tasks.all(() => close("bob"), () => send("ann", "pass"), () => send("bob again", rejoin))
    })

    wait(90s)
    board = send("bob again", "board")
    expect board.contains("== Round 1 of 6") and board.ends_with(bobs_turn)
  })
}

// ## Pauses

test "a deserted game waits half an hour, just as it was" with scenarios {
  with_server(() => {
    _ = found_town("ann", "Ann")
    rejoin = rejoin_line(send("ann", "start"))
    board = send("ann", "board")
    wait(10m)  // The half hour begins when she goes, and not with her turn.
    close("ann")
    wait(29m)
    expect send("ann", rejoin).ends_with("Ann is back.\n{board}")

    close("ann")
    wait(31m)
    expect send("ann", rejoin).ends_with("No: there's no such town. Type towns for the list.\n")
  })
}

test "the minute of someone who's cut off runs on through a pause" with scenarios {
  with_server(() => {
    rejoin = start_game()
    wait(100s)
    for person in people { close(person) }

    wait(50s)
    expect send("ann", rejoin).ends_with(anns_turn)
    expect send("ann", "pass") == "Ann passes.\nWaiting for Bob to move.\n"
    wait(11s)
    expect receive("ann").starts_with("Bob hasn't come back. A computer stands in.\n")
  })
}

test "a turn goes on from where it was paused, if its rivals may still come back" with scenarios {
  with_server(() => {
    rejoin = start_game()
    wait(100s)
    for person in people { close(person) }

    wait(30s)
    _ = send("ann", rejoin)
    wait(15s)  // Reading the opening took two seconds, and hearing nothing takes one.
    expect receive("ann") == ""
    wait(3s)
    expect receive("ann").starts_with("Time's up.\nAnn passes.")
  })
}

test "nothing is played when a minute or the clock runs out in a paused game" with scenarios {
  with_server(() => {
    rejoin = start_game()
    board = send("ann", "board")
    for person in people { close(person) }

    wait(5m)
    expect send("ann", rejoin).ends_with("Ann is back.\n{board}")
    expect send("ann", "pass").starts_with("Ann passes.\nBob ")
  })
}

test "after a shared outage of over a minute, the first one back sets the computers playing"
    with scenarios {
  with_server(() => {
    rejoin = start_game()
    _ = send("ann", "propose 15")
    for person in people { close(person) }

    wait(70s)
    expect send("ann", rejoin).contains("""
      Waiting for Bob and Cat to vote on a majority of 15.
      Bob votes yes.
      Carried. The majority is now 15.

      """)
  })
}

// ## Keys

test "each player is told one key, which is for their own place" with scenarios {
  with_server(() => {
    town = found_town("ann", "Ann")
    join("bob", town, "Bob")
    join("cat", town, "Cat")
    openings = [send("ann", "start"), receive("bob"), receive("cat")]
    for at, name in ["Ann", "Bob", "Cat"] {
      rejoin = rejoin_line(openings[at])
      key = rejoin.trim_prefix("rejoin {town} ")
      expect key.size == 32 and openings.count(opening => opening.contains(key)) == 1
      expect send("{name} again", rejoin).contains("{name} is back.")
    }
  })
}

test "nobody holds two places, even with both keys" with scenarios {
  with_server(() => {
    expect send("bob", start_game()) == "No: you're already on a council.\n"
    expect send("ann", "pass").starts_with("Ann passes.")
  })
}

test "a wrong key gets nobody's place" with scenarios {
  with_server(() => {
    rejoin = start_game()
    connect("eve")
    guess = each(rejoin[..rejoin.size - 1], "rejoin {town_in(rejoin)} {"0".repeat(32)}")
    reply = write_bytes("eve", "{guess}\npass\n", 1s)
    expect reply.bytes() == "No: no place is being kept under that key. Goodbye.\n"
    expect reply.is_closed()
    expect receive("ann") == ""
  })
}

test "rejoining replaces the old connection, and gains no time" with scenarios {
  with_server(() => {
    rejoin = start_game()
    wait(100s)
    expect send("ann again", rejoin).ends_with(anns_turn)
    expect receive("ann") == "You've rejoined on another connection. Goodbye.\n"
    wait(21s)
    expect receive("ann again").starts_with("Time's up.\nAnn passes.")
  })
}

test "of two who rejoin and move at once, one keeps the place, and one move is made"
    with scenarios {
  with_server(() => {
    rejoin = start_game()
    replies = simulate(only: [], () => {
      tasks.map(["x", "y"], each => send(each, "{rejoin}\npass") + receive(each))
    })

    expect replies.count(reply => reply.contains("rejoined on another connection")) == 1
    expect receive("cat").count("Ann passes.") == 1
  })
}

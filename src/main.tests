// Scenes of the server as a whole: finding a town, playing a game, and how lines are read. Each
// other subject has a file in scenes/.
import tasks
import server/scenarios { checkpoint, close, send_sigterm, wait, write_bytes }
import ./manual
import ./transcript { rejoin_line, town_in }
import ./scenes/steps {
  anns_turn, connect, found_town, idle_answer, join, receive, send, send_raw, start_game,
  with_server,
}

// ## Towns

test "players find a town, join it and talk, and other towns don't hear" with scenarios {
  with_server(() => {
    town = found_town("ann", "Ann")
    connect("bob")
    expect send("bob", "say hello") == "No: you aren't on a council. Type new NAME, or towns.\n"
    expect send("bob", "towns") == "Type join TOWN NAME to join one of these:\n  {town}: Ann\n"
    expect send("bob", "join Atlantis Bob")
      == "No: there's no such town. Type towns for the list.\n"
    expect send("bob", "join {town} ANN") == "No: someone on that council has that name.\n"
    expect send("bob", "join {town.lower_ascii()} Bob").starts_with("Welcome to {town}, Bob.")
    expect send("bob", "new Bob") == "No: you're already on a council.\n"
    expect receive("ann") == "Bob has joined.\n"

    _ = found_town("cat", "Cat")
    expect send("bob", "say hello") == "<Bob> hello\n"
    expect receive("ann") == "<Bob> hello\n"
    expect receive("cat") == ""
  })
}

test "a town goes when its last player does" with scenarios {
  with_server(() => {
    town = found_town("ann", "Ann")
    join("bob", town, "Bob")
    close("ann")
    expect receive("bob") == "Ann has left.\n"
    expect send("bob", "leave") == "You've left the council.\n"
    expect send("bob", "towns").starts_with("No town is waiting")
  })
}

test "of six players who join at once, four get a place" with scenarios {
  with_server(() => {
    town = found_town("ann", "Ann")
    replies = simulate(only: [], () => tasks.map_index(6, i => send("p{i}", "join {town} P{i}")))
    expect replies.count(reply => reply.contains("Welcome to {town}")) == 4
    expect replies.count(reply => reply.contains("No: that council is full.")) == 2
  })
}

// ## Games

test "three people play a round, and each acts only for themselves" with scenarios {
  with_server(() => {
    town = town_in(start_game())
    expect send("dan", "join {town} Dan").ends_with("No: that council's game has already begun.\n")
    expect send("dan", "towns").starts_with("No town is waiting")
    expect send("bob", "start") == "No: that council's game has already begun.\n"
    expect send("bob", "move A D") == "No: it isn't your turn.\n"
    expect send("ann", "split D 4") == "No: you don't lead that bloc.\n"
    expect send("ann", "move D A")
      == "Ann moves a seat from D (Dog Walkers) to A (Anglers).\nWaiting for Bob to move.\n"

    _ = send("bob", "propose 19")
    expect receive("cat").ends_with(
      "> A majority of 19 would take your power from 33.3% to 50.0%. Vote yes 19 or no 19.\n"
    )
    expect send("cat", "no 19") == "Cat votes no.\n"
    expect send("ann", "yes 19").contains("Ann votes yes.\nCarried. The majority is now 19.\n")

    expect send("cat", "pass")
      .contains("G (Gardeners) gained power. For example, it now tips A+D:\n")
    expect receive("ann").contains("Coins: Ann 500, Cat 500, Bob 0.\n")
    expect receive("bob")
      .contains("D (Dog Walkers) lost power. For example, it no longer tips A:\n")
    expect send("ann", "why d").starts_with("D (Dog Walkers) tips no coalition")
    expect send("ann", "board").ends_with("Waiting for Bob to move.\n")
  })
}

test "the example in README.md runs as shown" with scenarios {
  with_server(() => {
    town = found_town("ann", "Ann")
    join("bob", town, "Bob")
    join("cat", town, "Cat")
    for (person, line) in [
      ("ann", "start"),
      ("ann", "move D A"),
      ("bob", "propose 19"),
      ("cat", "yes 19"),
      ("cat", "pass"),
    ] {
      _ = send(person, line)
    }

    expect receive("bob").contains("""
      == Payout for round 1 ==
      A vote needs 19 (was 14) of the 27 seats.
        Bloc           Leader  Seats           Tips  Power               Pay
        A Anglers      Ann        10  (was 9)     2  50.0%  (was 33.3%)  500
        D Dog Walkers  Bob         8  (was 9)     0   none  (was 33.3%)    0
        G Gardeners    Cat         9              2  50.0%  (was 33.3%)  500
      Of 1000 coins, 1000 are paid out and 0 carried forward.
      D (Dog Walkers) lost power. For example, it no longer tips A:
        was: A = 9, and with D = 18, which reaches 14
        now: A = 10, and with D = 18, which falls short of 19
      Coins: Ann 500, Cat 500, Bob 0.

      """)
  })
}

test "try is private, and changes nothing" with scenarios {
  with_server(() => {
    _ = start_game()
    board = send("bob", "board")
    expect send("bob", "try split D 4").ends_with("That would leave your power at 33.3%.\n")
    expect send("bob", "try split A 4") == "No: you don't lead that bloc.\n"
    expect send("bob", "board") == board
    expect receive("ann") == ""

    _ = send("ann", "move D A")
    expect send("ann", "try propose 18")
      .ends_with("That would take your power from 33.3% to 60.0%.\n")
  })
}

test "one person plays a whole game against computers, and then another" with scenarios {
  with_server(() => {
    _ = found_town("ann", "Ann")
    expect send("ann", "pass").starts_with("No: no game is being played.")
    for (leaders, rounds) in [(3, 6), (5, 10)] {
      var seen = send("ann", "start {leaders}")
      while not seen.ends_with("Type start to play again, or leave.\n") {
        reply = send("ann", idle_answer(seen))
        expect not reply.starts_with("No:")
        seen.add(reply)
      }

      expect seen.count("== Payout for round") == rounds
      expect seen.count("Ann passes.") == rounds
    }
  })
}

// ## Lines and connections

test "a slip is answered, blank lines and CR are ignored, and quit hangs up" with scenarios {
  with_server(() => {
    connect("ann")
    expect send("ann", "hlep") == "No: that isn't a command. Type help for the list.\n"
    expect send_raw("ann", "\r\n  \nhelp\r\n") == "{manual.help}\n"

    expect send("ann", "rules") == "{manual.rules}\n"

    reply = write_bytes("ann", "quit\nhelp\n", 1s)
    expect reply.bytes() == "Goodbye.\n"
    expect reply.is_closed()
  })
}

test "a line that's too long is skipped, unless it's the first" with scenarios {
  with_server(() => {
    long_line = "say {"a".repeat(600)}"
    _ = found_town("ann", "Ann")
    expect send("ann", "{long_line}\nsay hello") == "No: that line is too long.\n<Ann> hello\n"

    connect("eve")
    expect send("eve", "{long_line}\nnew Eve") == "That line was too long. Goodbye.\n"
  })
}

test "lines that are too long are slowed too" with scenarios {
  with_server(() => {
    _ = found_town("ann", "Ann")
    replies = write_bytes("ann", "{"a".repeat(600)}\n".repeat(100), 10ms).bytes().utf8_lossy()
    expect replies.count("No: that line is too long.") <= 51
  })
}

test "every kind of line counts against the pace" with scenarios {
  with_server(() => {
    join("bob", found_town("ann", "Ann"), "Bob")
    line = each("", " \r", "towns", "hlep", "pass", "say \u{1b}", "a".repeat(512), "a".repeat(513))

    // Of these 100 lines, 50 are a burst, and the rest take five seconds.
    _ = write_bytes("ann", "{line}\n".repeat(99) + "say done\n", 10ms)
    wait(3s)
    expect receive("bob") == ""
    wait(2s)
    expect receive("bob") == "<Ann> done\n"
  })
}

test "waiting for a game counts toward the hour of silence" with scenarios {
  with_server(() => {
    join("bob", found_town("ann", "Ann"), "Bob")
    wait(30m)
    _ = send("bob", "say hello")
    wait(29m)
    _ = send("bob", "start")
    rejoin = rejoin_line(receive("ann"))
    wait(61s)
    expect receive("ann") == "You've been quiet for an hour. Goodbye.\n"
    expect receive("bob") == "Ann has gone offline. No computer will play for them for a minute.\n"
    expect send("ann again", rejoin).ends_with(anns_turn)
  })
}

test "a shutdown says goodbye, and doesn't wait for an idle player" with scenarios {
  with_server(() => {
    connect("ann")
    _ = send("ann", "new Ann")
    since = checkpoint()
    send_sigterm()
    expect since.exit_codes() == [0]
    elapsed_ms = checkpoint().at - since.at
    expect elapsed_ms < 1000
    expect receive("ann") == "The server is shutting down. Goodbye.\n"
  })
}

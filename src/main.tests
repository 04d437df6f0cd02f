// These tests run the real main on a simulated network and clock, so a wait takes no time and a
// race can be repeated.
import net
import tasks
import server/scenarios { checkpoint, close, send_sigterm, wait, write_bytes, write_bytes_until }
import ./manual
import ./transcript { rejoin_line, town_in }
import ./scenes/steps {
  account_on_rejoining, anns_turn, bob_is_cut_off, bobs_turn, connect, finish_game, found_town,
  idle_answer, join, offer, pass_turns, receive, send, send_raw, start_game, start_game_of_two,
  start_game_with_keys, start_second_round, with_server,
}

test "players find a town, join it and talk, and other towns don't hear" with scenarios {
  with_server(() => {
    town = found_town("ann", "Ann")
    connect("bob")
    expect send("bob", "say hello") == "No: you aren't on a council. Type new NAME, or towns.\n"
    expect send("bob", "towns") == "Type join TOWN NAME to join one of these:\n  {town}: Ann\n"
    expect send("bob", "join Atlantis Bob")
      == "No: there's no such town. Type towns for the list.\n"
    expect send("bob", "join {town} ANN") == "No: someone on that council has that name.\n"
    expect send("bob", "join {town.lower_ascii()} Bob").starts_with("Welcome to {town}, Bob.")
    expect send("bob", "new Bob") == "No: you're already on a council.\n"
    expect receive("ann") == "Bob has joined.\n"

    _ = found_town("cat", "Cat")
    expect send("bob", "say hello") == "<Bob> hello\n"
    expect receive("ann") == "<Bob> hello\n"
    expect receive("cat") == ""
  })
}

test "a town goes when its last player does" with scenarios {
  with_server(() => {
    town = found_town("ann", "Ann")
    join("bob", town, "Bob")
    close("ann")
    expect receive("bob") == "Ann has left.\n"
    expect send("bob", "leave") == "You've left the council.\n"
    expect send("bob", "towns").starts_with("No town is waiting")
  })
}

test "of six players who join at once, four get a place" with scenarios {
  with_server(() => {
    town = found_town("ann", "Ann")
    replies = simulate(only: [], () => tasks.map_index(6, i => send("p{i}", "join {town} P{i}")))
    expect replies.count(reply => reply.contains("Welcome to {town}")) == 4
    expect replies.count(reply => reply.contains("No: that council is full.")) == 2
  })
}

test "three people play a round, and each acts only for themselves" with scenarios {
  with_server(() => {
    town = town_in(start_game())
    expect send("dan", "join {town} Dan").ends_with("No: that council's game has already begun.\n")
    expect send("dan", "towns").starts_with("No town is waiting")
    expect send("bob", "start") == "No: that council's game has already begun.\n"
    expect send("bob", "move A D") == "No: it isn't your turn.\n"
    expect send("ann", "split D 4") == "No: you don't lead that bloc.\n"
    expect send("ann", "move D A")
      == "Ann moves a seat from D (Dog Walkers) to A (Anglers).\nWaiting for Bob to move.\n"

    _ = send("bob", "propose 19")
    expect receive("cat").ends_with(
      "> A majority of 19 would take your power from 33.3% to 50.0%. Vote yes 19 or no 19.\n"
    )
    expect send("cat", "no 19") == "Cat votes no.\n"
    expect send("ann", "yes 19").contains("Ann votes yes.\nCarried. The majority is now 19.\n")

    expect send("cat", "pass")
      .contains("G (Gardeners) gained power. For example, it now tips A+D:\n")
    expect receive("ann").contains("Coins: Ann 500, Cat 500, Bob 0.\n")
    expect receive("bob")
      .contains("D (Dog Walkers) lost power. For example, it no longer tips A:\n")
    expect send("ann", "why d").starts_with("D (Dog Walkers) tips no coalition")
    expect send("ann", "board").ends_with("Waiting for Bob to move.\n")
  })
}

test "try is private, and changes nothing" with scenarios {
  with_server(() => {
    _ = start_game()
    board = send("bob", "board")
    expect send("bob", "try split D 4").ends_with("That would leave your power at 33.3%.\n")
    expect send("bob", "try split A 4") == "No: you don't lead that bloc.\n"
    expect send("bob", "board") == board
    expect receive("ann") == ""

    _ = send("ann", "move D A")
    expect send("ann", "try propose 18")
      .ends_with("That would take your power from 33.3% to 60.0%.\n")
  })
}

test "one person plays a whole game against computers, and then another" with scenarios {
  with_server(() => {
    _ = found_town("ann", "Ann")
    expect send("ann", "pass").starts_with("No: no game is being played.")
    for (leaders, rounds) in [(3, 6), (5, 10)] {
      var seen = send("ann", "start {leaders}")
      while not seen.ends_with("Type start to play again, or leave.\n") {
        reply = send("ann", idle_answer(seen))
        expect not reply.starts_with("No:")
        seen.add(reply)
      }

      expect seen.count("== Payout for round") == rounds
      expect seen.count("Ann passes.") == rounds
    }
  })
}

test "an account has a vote and a payout, with the player's own examples and no prompts"
    with scenarios {
  with_server(() => {
    rejoin = start_game()
    _ = send("ann", "move D A")
    close("ann")
    _ = send("bob", "propose 19")
    _ = send("cat", "yes 19\npass")
    _ = receive("bob")
    expect account_on_rejoining("Ann", rejoin) == """
      Bob proposes a majority of 19.
      Cat votes yes.
      Carried. The majority is now 19.
      Cat passes.

      == Payout for round 1 ==
      A vote needs 19 (was 14) of the 27 seats.
        Bloc           Leader  Seats           Tips  Power               Pay
        A Anglers      Ann        10  (was 9)     2  50.0%  (was 33.3%)  500
        D Dog Walkers  Bob         8  (was 9)     0   none  (was 33.3%)    0
        G Gardeners    Cat         9              2  50.0%  (was 33.3%)  500
      Of 1000 coins, 1000 are paid out and 0 carried forward.
      A (Anglers) gained power. For example, it now tips D+G:
        was: D+G = 18, which reaches 14 without A
        now: D+G = 17, and with A = 27, which reaches 19
      Coins: Ann 500, Cat 500, Bob 0.

      == Round 2 of 6, for 1000 coins. Order: Bob, Cat, Ann ==

      """
    expect receive("bob") == "Ann is back.\n" and receive("cat") == "Ann is back.\n"
  })
}

test "an account has the payout and its example after all the talk that a round allows"
    with scenarios {
  with_server(() => {
    rejoin = start_game()
    _ = send("ann", "move D A")
    close("ann")

    for _ in 0..8 {
      for person in ["bob", "cat"] { _ = send_raw(person, "say {"a".repeat(500)}\n".repeat(4)) }

      wait(5s)
    }

    _ = send("bob", "propose 19")
    _ = send("cat", "yes 19\npass")
    account = account_on_rejoining("Ann", rejoin)
    expect account.contains(
      "A Anglers      Ann        10  (was 9)     2  50.0%  (was 33.3%)  500\n"
    )
    expect account.contains("A (Anglers) gained power. For example, it now tips D+G:\n")
  })
}

test "an account has talk, and the offers that were paid or lapsed" with scenarios {
  with_server(() => {
    rejoin = start_second_round()
    offer("Ann", "Bob", 100, "move D A")
    offer("Ann", "Cat", 20, "split G 4")
    close("ann")
    _ = send("bob", "say Done\nmove D A")
    _ = send("cat", "pass")
    expect account_on_rejoining("Ann", rejoin) == """
      <Bob> Done
      Bob moves a seat from D (Dog Walkers) to A (Anglers).
      Ann pays Bob 100 coins for move D A.
      Cat passes.
      Ann's offer to Cat of 20 coins for split G 4 has lapsed.

      """
    board = send("ann", "board")
    expect board.contains("Coins: Bob 433, Cat 333, Ann 233.") and board.ends_with(anns_turn)
  })
}

test "each absence has its own account, and there's none if nothing happened" with scenarios {
  with_server(() => {
    rejoin = start_game()
    for (lines, account) in [
      ("", ""),
      ("say One", "<Bob> One\n"),
      ("say Two\nboard", "<Bob> Two\n"),
    ] {
      close("ann")
      _ = send("bob", lines)
      expect account_on_rejoining("Ann", rejoin) == account
    }
  })
}

const first_payout_after_passes = """

  == Payout for round 1 ==
  A vote needs 14 of the 27 seats.
    Bloc           Leader  Seats  Tips  Power  Pay
    A Anglers      Ann         9     2  33.3%  333
    D Dog Walkers  Bob         9     2  33.3%  333
    G Gardeners    Cat         9     2  33.3%  333
  Of 1000 coins, 999 are paid out and 1 carried forward.
  No change in your share of power.
  Coins: Ann 333, Bob 333, Cat 333.

  == Round 2 of 6, for 1001 coins. Order: Bob, Cat, Ann ==

  """

test "two who are away each get an account from their own going" with scenarios {
  with_server(() => {
    (anns, bobs, _) = start_game_with_keys()
    for person in ["ann", "bob"] {
      _ = send(person, "pass")
      close(person)
    }

    _ = send("cat", "pass")
    expect account_on_rejoining("Bob", bobs) == "Cat passes.\n{first_payout_after_passes}"
    expect account_on_rejoining("Ann", anns)
      == "Bob passes.\n{bob_is_cut_off}Cat passes.\n{first_payout_after_passes}Bob is back.\n"
  })
}

test "an account says that the clock ran out" with scenarios {
  with_server(() => {
    rejoin = start_game()
    wait(100s)
    close("ann")
    wait(30s)
    expect account_on_rejoining("Ann", rejoin) == "Time's up.\nAnn passes.\n"
  })
}

test "an account says that the minute ran out, even in a pause" with scenarios {
  with_server(() => {
    rejoin = start_game_with_keys().1
    if each(false, true) {
      for person in ["ann", "cat"] { _ = send(person, "leave") }
    }

    close("bob")
    wait(70s)
    expect account_on_rejoining("Bob", rejoin) == "Bob hasn't come back. A computer stands in.\n"
  })
}

// Ann and Bob pass or vote no until this round begins. Returns all that Ann hears.
fn play_until_round(round: Int) -> Text {
  var heard = receive("ann")
  while not heard.contains("== Round {round} of") {
    board = send("bob", "board")
    if board.contains("\n> ") {
      _ = send("bob", idle_answer(board))
      heard.add(receive("ann"))
    } else {
      heard.add(send("ann", idle_answer(heard)))
    }
  }

  heard
}

// Leaves out prompts, tables and examples, which aren't the same for everyone.
fn common_lines(text: Str) -> List<Text> {
  text.lines()
    .filter(line => {
      not ["> ", "Waiting for", "A vote needs", "  ", "No change"].any(
        start => line.starts_with(start)
      ) and not line.contains(" power. For example")
    })
    .map(line => copy line)
}

test "an account goes back no further than the last round's heading" with scenarios {
  with_server(() => {
    rejoin = start_game_with_keys().2
    _ = send("cat", "quit")
    close("cat")
    round = each(2, 3, 4)
    heard = play_until_round(round).trim_prefix("Cat has gone offline. A computer stands in.\n")
    account = account_on_rejoining("Cat", rejoin)
    expect account.contains("== Payout for round {round - 1} ==") and account.contains("\nCat ")
    if round == 2 {
      expect account.starts_with("Ann passes.\n") and common_lines(account) == common_lines(heard)
      return
    }

    heading = "== Round {round - 1} of"
    since = heard.cut_text(heading).1 else panic("Ann heard it")
    expect account.starts_with("Earlier rounds are left out.\n{heading}")
    expect common_lines(account) == common_lines("Earlier rounds are left out.\n{heading}{since}")
  })
}

test "nothing is left out for someone who went just after the last round's heading" with scenarios {
  with_server(() => {
    rejoin = start_second_round()
    close("ann")
    for person in ["bob", "cat"] { _ = send(person, "pass") }

    wait(61s)
    account = account_on_rejoining("Ann", rejoin)
    expect account.starts_with("Bob passes.\n") and not account.contains("left out")
    expect account.contains("== Round 3 of")
  })
}

test "what races a return is told once and in order, in the account or after it" with scenarios {
  with_server(() => {
    rejoin = start_game()
    _ = send("ann", "pass")
    close("ann")
    _ = receive("bob")
    lines = [("ann", rejoin), ("bob", "say One\npass\nsay Two"), ("cat", "say Three")]
    replies = simulate(only: [], () => tasks.map(lines, ((person, line)) => send(person, line)))
    (anns, bobs) = (replies[0] + receive("ann"), replies[1] + receive("bob"))
    [heard, expected] = [anns, bobs].map(text => {
      common_lines(text).filter(line => line.starts_with("<") or line.ends_with(" passes."))
    }) else panic("there are two")

    expect heard == expected and heard.size == 4
  })
}

test "there's no account of a game that has ended" with scenarios {
  with_server(() => {
    rejoin = start_game_with_keys().2
    _ = send("cat", "quit")
    close("cat")
    _ = send("bob", "leave")
    result = finish_game()
    connect("cat")
    expect send("cat", rejoin) == "Your game in {town_in(rejoin)} is over.\n{result}"
  })
}

test "there's no account for a key that takes over a connection" with scenarios {
  with_server(() => {
    rejoin = start_game_with_keys().1
    _ = send("ann", "pass")
    board = send("bob", "board").cut_text(bobs_turn).1 else panic("it's his turn")
    connect("bob again")
    expect send("bob again", rejoin) == "Bob is back.\n{board}"
  })
}

test "someone who was away at the end can get the result for half an hour" with scenarios {
  with_server(() => {
    rejoin = start_game_of_two()
    _ = send("bob", "quit")
    close("bob")
    result = finish_game()
    _ = send("ann", "leave")

    wait(29m)
    expect send("bob", rejoin).ends_with(result)
    expect send("bob", "new Bob").starts_with("Welcome to ")

    connect("eve")
    reply = write_bytes("eve", "rejoin {town_in(rejoin)} {"0".repeat(32)}\n", 1s)
    expect reply.bytes() == "No: no place is being kept under that key. Goodbye.\n"
    expect reply.is_closed()

    wait(2m)
    connect("bob again")
    expect send("bob again", rejoin) == "No: there's no such town. Type towns for the list.\n"
  })
}

test "the result is there while another game is played, and gives no place in it" with scenarios {
  with_server(() => {
    rejoin = start_game_of_two()
    _ = send("bob", "quit")
    close("bob")
    result = finish_game()
    _ = send("ann", "start")

    connect("bob")
    expect send("bob", rejoin) == "Your game in {town_in(rejoin)} is over.\n{result}"
    expect send("bob", "board") == "No: you aren't on a council. Type new NAME, or towns.\n"
    expect receive("ann") == ""

    // Only the latest game is kept, even if nobody missed its end.
    _ = finish_game()
    expect send("bob", rejoin) == "No: no place is being kept under that key. Goodbye.\n"
  })
}

fn tied_result(rejoin: Str) -> Text {
  """
    Your game in {town_in(rejoin)} is over.
    Coins: Ann 2000, Bob 2000, Cat 2000.
    == The council rises. Ann, Bob and Cat share the win! ==

    """
}

test "those who were connected at the end get the result too, until they're in a newer game"
    with scenarios {
  with_server(() => {
    (_, bobs, cats) = start_game_with_keys()
    pass_turns(0, 18)
    connect("bob again")
    expect send("bob again", bobs) == "{tied_result(bobs)}Bob is back.\n"
    expect receive("bob") == "You've rejoined on another connection. Goodbye.\n"

    close("cat")
    connect("cat")
    expect send("cat", cats) == tied_result(cats)
    expect send("cat", "say hello") == "No: you aren't on a council. Type new NAME, or towns.\n"

    _ = send("ann", "start")
    for connection in ["bob", "bob again"] { close(connection) }

    expect account_on_rejoining("Bob", bobs) == ""
    expect send("cat", cats) == tied_result(cats)
  })
}

test "someone who's on a council gets the result, and stays where they are" with scenarios {
  with_server(() => {
    bobs = start_game_with_keys().1
    pass_turns(0, 18)
    _ = found_town("elsewhere", "Dan")
    (connection, name) = each(("bob", "Bob"), ("elsewhere", "Dan"))
    expect send(connection, bobs) == tied_result(bobs)
    expect receive("ann") == ""
    expect send(connection, "say hello") == "<{name}> hello\n"
  })
}

test "a town that's kept for its result can't be found or joined" with scenarios {
  with_server(() => {
    rejoin = start_game_of_two()
    _ = send("bob", "quit")
    close("bob")
    result = finish_game()
    close("ann")

    connect("bob")
    expect send("bob", "towns").starts_with("No town is waiting")
    expect send("bob", "join {town_in(rejoin)} Bob").starts_with("No: there's no such town.")

    // Having a place in another town doesn't stop him from asking, and he keeps it.
    _ = send("bob", "new Bob")
    expect send("bob", rejoin).ends_with(result)
    expect send("bob", "say hello") == "<Bob> hello\n"
  })
}

test "a slip is answered, blank lines and CR are ignored, and quit hangs up" with scenarios {
  with_server(() => {
    connect("ann")
    expect send("ann", "hlep") == "No: that isn't a command. Type help for the list.\n"
    expect send_raw("ann", "\r\n  \nhelp\r\n") == "{manual.help}\n"

    expect send("ann", "rules") == "{manual.rules}\n"

    reply = write_bytes("ann", "quit\nhelp\n", 1s)
    expect reply.bytes() == "Goodbye.\n"
    expect reply.is_closed()
  })
}

test "a line that's too long is skipped, unless it's the first" with scenarios {
  with_server(() => {
    long_line = "say {"a".repeat(600)}"
    _ = found_town("ann", "Ann")
    expect send("ann", "{long_line}\nsay hello") == "No: that line is too long.\n<Ann> hello\n"

    connect("eve")
    expect send("eve", "{long_line}\nnew Eve") == "That line was too long. Goodbye.\n"
  })
}

const too_much_talk = "No: that's too much talk, so nobody heard it. Try again in"

test "a flood of talk is slowed, and each line is either heard or refused" with scenarios {
  with_server(() => {
    join("bob", found_town("ann", "Ann"), "Bob")
    var replies = write_bytes("ann", "say hello\n".repeat(200), 10ms).bytes().utf8_lossy()
    wait(5s)
    var heard = write_bytes("bob", "", 10ms).bytes().utf8_lossy()
    expect 95 <= heard.count("\n") <= 105

    wait(11s)
    heard.add(receive("bob"))
    replies.add(receive("ann"))

    // In those 15 seconds, the ration comes to 1,825 bytes.
    expect heard == "<Ann> hello\n".repeat(152) and replies.count(too_much_talk) == 48
  })
}

test "lines that are too long are slowed too" with scenarios {
  with_server(() => {
    _ = found_town("ann", "Ann")
    replies = write_bytes("ann", "{"a".repeat(600)}\n".repeat(100), 10ms).bytes().utf8_lossy()
    expect replies.count("No: that line is too long.") <= 51
  })
}

test "every kind of line counts against the pace" with scenarios {
  with_server(() => {
    join("bob", found_town("ann", "Ann"), "Bob")
    line = each("", " \r", "towns", "hlep", "pass", "say \u{1b}", "a".repeat(512), "a".repeat(513))

    // Of these 100 lines, 50 are a burst, and the rest take five seconds.
    _ = write_bytes("ann", "{line}\n".repeat(99) + "say done\n", 10ms)
    wait(3s)
    expect receive("bob") == ""
    wait(2s)
    expect receive("bob") == "<Ann> done\n"
  })
}

test "a rival who keeps rejoining to talk can't cut off a player on a slow link" with scenarios {
  with_server(() => {
    rejoin = start_game()
    close("cat")
    _ = send("ann", "pass")

    // Each connection has a fresh burst, and Bob reads none of it for a few seconds.
    burst = "say {"a".repeat(500)}\n".repeat(49)
    for attempt in 0..10 { _ = send_raw("ann {attempt}", "{rejoin}\n{burst}") }

    expect not write_bytes("bob", "", 1s).is_closed()
    expect send("bob", "pass").starts_with("Bob passes.")
  })
}

const long_talk = "say {"a".repeat(500)}\n".repeat(47)

fn hang_up_after(text: Str) {
  _ = write_bytes("passing", text, 10ms)
  close("passing")
}

test "whatever a rival floods a game with, a slow reader's prompt is under 30 KB away"
    with scenarios {
  set_time_limit(120s)
  with_server(() => {
    town = found_town("ann", "Ann")
    join("bob", town, "Bob")
    join("cat", town, "Cat")
    flood = each("stranger", "bursts", "one line", "drops")
    if flood == "stranger" {
      for _ in 0..20 { hang_up_after("join {town} Eve\n{long_talk}leave\n") }
    }

    rejoin = rejoin_line(send("ann", "start"))
    if flood == "bursts" {
      for _ in 0..20 { hang_up_after("{rejoin}\n{long_talk}") }
    }

    if flood == "drops" {
      for _ in 0..400 { hang_up_after("{rejoin}\n") }
    }

    if flood == "one line" {
      for _ in 0..3 { _ = send_raw("ann", long_talk) }
    }

    _ = send("ann again", "{rejoin}\npass")

    waiting = receive("bob")
    expect waiting.size < 30_000 and waiting.contains(bobs_turn)
    expect send("bob", "split D 4").starts_with("Bob splits 4 seats")
  })
}

test "while a rival floods a game, ordinary talk gets through, and 100 bytes a second keeps up"
    with scenarios {
  set_time_limit(120s)
  with_server(() => {
    rejoin = start_game()
    var heard = ""
    began = checkpoint().at
    for line in 0..6 {
      _ = send("cat", "say {"{line}".repeat(100)}")
      while checkpoint().at - began < 10_000 * (line + 1) {
        _ = send_raw("passing", "{rejoin}\n{long_talk}")
        close("passing")
        heard.add(receive("bob"))
        wait(1s)
      }
    }

    for line in 0..6 { expect heard.contains("<Cat> {"{line}".repeat(100)}\n") }

    expect heard.size < 60 * 100
  })
}

test "three long lines get through after five quiet minutes, and a fourth has to wait"
    with scenarios {
  with_server(() => {
    join("bob", found_town("ann", "Longestname0"), "Bob")
    words = "a".repeat(500)
    for _ in 0..2 {
      expect send_raw("ann", "say {words}\n".repeat(4)).ends_with("{too_much_talk} 31 seconds.\n")
      expect receive("bob") == "<Longestname0> {words}\n".repeat(3)
      wait(5m)
    }
  })
}

test "the longest line fits in a ration, even if every byte is shown as three" with scenarios {
  with_server(() => {
    _ = found_town("ann", "Longestname0")
    reply = write_bytes("ann", concat(["say ", List.filled(508, u8(0xff)), "\n"]), 1s)
    expect reply.bytes().utf8_lossy() == "<Longestname0> {"\u{fffd}".repeat(508)}\n"
  })
}

const too_many_trips = "Some comings and goings are left out.\n"

test "too many comings and goings are left out with a notice, and nobody else's are"
    with scenarios {
  with_server(() => {
    (anns, bobs, _) = start_game_with_keys()
    wait(30s)
    for _ in 0..8 { hang_up_after("{anns}\n") }

    trip = "Ann is back.\nAnn has gone offline. No computer will play for them for a minute.\n"
    expect receive("cat") == trip.repeat(5) + too_many_trips
    close("bob")
    expect receive("cat") == bob_is_cut_off

    // She still gets back in, with all that's her own, and an account has the notice too.
    close("ann")
    expect account_on_rejoining("Ann", anns) == bob_is_cut_off
    expect receive("cat") == too_many_trips
    expect account_on_rejoining("Bob", bobs) == too_many_trips

    wait(30s)
    _ = receive("cat")
    _ = send("ann", "quit")
    expect receive("cat").starts_with("Ann has gone offline. A computer stands in.\n")
  })
}

test "a shutdown says goodbye, and doesn't wait for an idle player" with scenarios {
  with_server(() => {
    connect("ann")
    _ = send("ann", "new Ann")
    since = checkpoint()
    send_sigterm()
    expect since.exit_codes() == [0]
    elapsed_ms = checkpoint().at - since.at
    expect elapsed_ms < 1000
    expect receive("ann") == "The server is shutting down. Goodbye.\n"
  })
}

// ## Dead lines

// The simulated network acknowledges everything at once. With this, one chosen line has only taken
// as many bytes as the test says.
type Stall { latest: net.ConnId? = none, chosen: net.ConnId? = none, taken: Int = 0 }

shared port Link = Stall { connect, stall_latest, take_bytes, taken_by, is_behind }

fn Stall.connect(edit self, line: net.ConnId) { @latest = line }

fn Stall.stall_latest(edit self) {
  (@chosen, @taken) = (@latest, Net.bytes_written(@latest else panic("someone is connected")))
}

fn Stall.take_bytes(edit self, count: Int) {
  @taken = min(@taken + count, Net.bytes_written(@chosen else panic("a line was chosen")))
}

fn Stall.taken_by(self, line: net.ConnId) -> Int? {
  if @chosen == line { @taken } else { none }
}

fn Stall.is_behind(self) -> Bool { @chosen is some(line) and Net.bytes_written(line) > @taken }

data StallingNet {}

StallingNet is Net {
  forward listen,
    listen_as,
    accept,
    connect,
    connect_public,
    read,
    write,
    write_pieces,
    write_counted,
    read_some,
    peek,
    write_some,
    wait_for_any,
    wait_for_close,
    bytes_written,
    cancel_on_close,
    shutdown,
    cancel_holder,
    close,
    reset_on_close,
    is_open,
    keep_open,
    attach_to_task

  fn peer_key(self, c: net.Conn) -> net.PeerKey? {
    Link.connect(c.id())
    Net.peer_key(c)
  }

  fn unacked_bytes(self, c: net.Conn) -> Int {
    taken = Link.taken_by(c.id()) else return 0
    if Net.is_open(c) { Net.bytes_written(c) - taken } else { 0 }
  }
}

fn stalling_main() -> u8 {
  with Net = StallingNet {} { main() }
}

// Starts a game of Ann and Bob, whose line then stalls. The scenario is given his rejoin line.
fn with_stalled_bob(scenario: fn(Str)) {
  scenarios.run(stalling_main, settings: ["--listen", "127.0.0.1:8090"], () => {
    rejoin = start_game_of_two()
    Link.stall_latest()
    scenario(rejoin)
  })
}

test "a line that dies counts as dropped, and the usual minute and account follow"
    with scenarios, Link = Stall {} {
  with_stalled_bob(rejoin => {
    _ = send("ann", "pass")
    for _ in 0..58 { expect receive("ann") == "" }

    var heard = ""
    for _ in 0..30 { heard.add(receive("ann")) }

    expect heard == bob_is_cut_off
    _ = send("ann", "say Where are you?")
    last = write_bytes_until("bob", "", 1s, reply => reply.is_closed())
    expect last.is_closed() and not last.bytes().contains("Goodbye")
    close("bob")
    expect account_on_rejoining("Bob", rejoin) == "<Ann> Where are you?\n"
    expect send("bob", "pass").starts_with("Bob passes.")
  })
}

test "someone who's only quiet is never said to be offline" with scenarios {
  with_server(() => {
    _ = start_game_of_two()
    _ = send("ann", "pass")
    for _ in 0..118 { expect receive("ann") == "" }

    wait(3s)
    expect receive("ann").starts_with("Time's up.\nBob passes.")
  })
}

table Lull | seconds: Int {
  brief    | 3
  long     | 55
  too_long | 95
}

type LineStep = ann_talks | bob_talks | takes_a_byte | takes_all | lull(Lull)

test "a line is dropped when it has taken nothing for 60 to 90 seconds, and at no other time" (
  steps: List<LineStep>,
) with scenarios, Link = Stall {} {
  set_time_limit(120s)
  with_stalled_bob(_ => {
    var stalled_since = checkpoint().at
    for step in [LineStep.ann_talks] + steps.first_items(10) {
      for _ in 0..if step is :lull(lull) { lull.seconds } else { 1 } {
        if step is :takes_a_byte | :takes_all or not Link.is_behind() {
          stalled_since = checkpoint().at
        }

        match step {
          :bob_talks => _ = write_bytes("bob", "say hello\n", 1ms)
          :takes_a_byte => Link.take_bytes(1)
          :takes_all => Link.take_bytes(1 << 20)
          else => {}
        }

        heard = if step is :ann_talks { send("ann", "say hello") } else { receive("ann") }
        stalled_ms = checkpoint().at - stalled_since
        expect stalled_ms <= 90_000
        if heard.contains(bob_is_cut_off) {
          expect stalled_ms >= 60_000
          return
        }
      }
    }
  })
}

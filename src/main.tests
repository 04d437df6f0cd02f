// These tests run the real main on a simulated network and clock, so a wait takes no time and a
// race can be repeated.
import net
import tasks
import server/scenarios { checkpoint, close, send_sigterm, wait, write_bytes, write_bytes_until }
import ./manual
import ./transcript { rejoin_line, town_in }
import ./scenes/steps {
  account_on_rejoining, bob_is_cut_off, bobs_turn, connect, found_town, idle_answer, join, receive,
  send, send_raw, start_game, start_game_of_two, start_game_with_keys, with_server,
}

test "players find a town, join it and talk, and other towns don't hear" with scenarios {
  with_server(() => {
    town = found_town("ann", "Ann")
    connect("bob")
    expect send("bob", "say hello") == "No: you aren't on a council. Type new NAME, or towns.\n"
    expect send("bob", "towns") == "Type join TOWN NAME to join one of these:\n  {town}: Ann\n"
    expect send("bob", "join Atlantis Bob")
      == "No: there's no such town. Type towns for the list.\n"
    expect send("bob", "join {town} ANN") == "No: someone on that council has that name.\n"
    expect send("bob", "join {town.lower_ascii()} Bob").starts_with("Welcome to {town}, Bob.")
    expect send("bob", "new Bob") == "No: you're already on a council.\n"
    expect receive("ann") == "Bob has joined.\n"

    _ = found_town("cat", "Cat")
    expect send("bob", "say hello") == "<Bob> hello\n"
    expect receive("ann") == "<Bob> hello\n"
    expect receive("cat") == ""
  })
}

test "a town goes when its last player does" with scenarios {
  with_server(() => {
    town = found_town("ann", "Ann")
    join("bob", town, "Bob")
    close("ann")
    expect receive("bob") == "Ann has left.\n"
    expect send("bob", "leave") == "You've left the council.\n"
    expect send("bob", "towns").starts_with("No town is waiting")
  })
}

test "of six players who join at once, four get a place" with scenarios {
  with_server(() => {
    town = found_town("ann", "Ann")
    replies = simulate(only: [], () => tasks.map_index(6, i => send("p{i}", "join {town} P{i}")))
    expect replies.count(reply => reply.contains("Welcome to {town}")) == 4
    expect replies.count(reply => reply.contains("No: that council is full.")) == 2
  })
}

test "three people play a round, and each acts only for themselves" with scenarios {
  with_server(() => {
    town = town_in(start_game())
    expect send("dan", "join {town} Dan").ends_with("No: that council's game has already begun.\n")
    expect send("dan", "towns").starts_with("No town is waiting")
    expect send("bob", "start") == "No: that council's game has already begun.\n"
    expect send("bob", "move A D") == "No: it isn't your turn.\n"
    expect send("ann", "split D 4") == "No: you don't lead that bloc.\n"
    expect send("ann", "move D A")
      == "Ann moves a seat from D (Dog Walkers) to A (Anglers).\nWaiting for Bob to move.\n"

    _ = send("bob", "propose 19")
    expect receive("cat").ends_with(
      "> A majority of 19 would take your power from 33.3% to 50.0%. Vote yes 19 or no 19.\n"
    )
    expect send("cat", "no 19") == "Cat votes no.\n"
    expect send("ann", "yes 19").contains("Ann votes yes.\nCarried. The majority is now 19.\n")

    expect send("cat", "pass")
      .contains("G (Gardeners) gained power. For example, it now tips A+D:\n")
    expect receive("ann").contains("Coins: Ann 500, Cat 500, Bob 0.\n")
    expect receive("bob")
      .contains("D (Dog Walkers) lost power. For example, it no longer tips A:\n")
    expect send("ann", "why d").starts_with("D (Dog Walkers) tips no coalition")
    expect send("ann", "board").ends_with("Waiting for Bob to move.\n")
  })
}

test "try is private, and changes nothing" with scenarios {
  with_server(() => {
    _ = start_game()
    board = send("bob", "board")
    expect send("bob", "try split D 4").ends_with("That would leave your power at 33.3%.\n")
    expect send("bob", "try split A 4") == "No: you don't lead that bloc.\n"
    expect send("bob", "board") == board
    expect receive("ann") == ""

    _ = send("ann", "move D A")
    expect send("ann", "try propose 18")
      .ends_with("That would take your power from 33.3% to 60.0%.\n")
  })
}

test "one person plays a whole game against computers, and then another" with scenarios {
  with_server(() => {
    _ = found_town("ann", "Ann")
    expect send("ann", "pass").starts_with("No: no game is being played.")
    for (leaders, rounds) in [(3, 6), (5, 10)] {
      var seen = send("ann", "start {leaders}")
      while not seen.ends_with("Type start to play again, or leave.\n") {
        reply = send("ann", idle_answer(seen))
        expect not reply.starts_with("No:")
        seen.add(reply)
      }

      expect seen.count("== Payout for round") == rounds
      expect seen.count("Ann passes.") == rounds
    }
  })
}

test "a slip is answered, blank lines and CR are ignored, and quit hangs up" with scenarios {
  with_server(() => {
    connect("ann")
    expect send("ann", "hlep") == "No: that isn't a command. Type help for the list.\n"
    expect send_raw("ann", "\r\n  \nhelp\r\n") == "{manual.help}\n"

    expect send("ann", "rules") == "{manual.rules}\n"

    reply = write_bytes("ann", "quit\nhelp\n", 1s)
    expect reply.bytes() == "Goodbye.\n"
    expect reply.is_closed()
  })
}

test "a line that's too long is skipped, unless it's the first" with scenarios {
  with_server(() => {
    long_line = "say {"a".repeat(600)}"
    _ = found_town("ann", "Ann")
    expect send("ann", "{long_line}\nsay hello") == "No: that line is too long.\n<Ann> hello\n"

    connect("eve")
    expect send("eve", "{long_line}\nnew Eve") == "That line was too long. Goodbye.\n"
  })
}

const too_much_talk = "No: that's too much talk, so nobody heard it. Try again in"

test "a flood of talk is slowed, and each line is either heard or refused" with scenarios {
  with_server(() => {
    join("bob", found_town("ann", "Ann"), "Bob")
    var replies = write_bytes("ann", "say hello\n".repeat(200), 10ms).bytes().utf8_lossy()
    wait(5s)
    var heard = write_bytes("bob", "", 10ms).bytes().utf8_lossy()
    expect 95 <= heard.count("\n") <= 105

    wait(11s)
    heard.add(receive("bob"))
    replies.add(receive("ann"))

    // In those 15 seconds, the ration comes to 1,825 bytes.
    expect heard == "<Ann> hello\n".repeat(152) and replies.count(too_much_talk) == 48
  })
}

test "lines that are too long are slowed too" with scenarios {
  with_server(() => {
    _ = found_town("ann", "Ann")
    replies = write_bytes("ann", "{"a".repeat(600)}\n".repeat(100), 10ms).bytes().utf8_lossy()
    expect replies.count("No: that line is too long.") <= 51
  })
}

test "every kind of line counts against the pace" with scenarios {
  with_server(() => {
    join("bob", found_town("ann", "Ann"), "Bob")
    line = each("", " \r", "towns", "hlep", "pass", "say \u{1b}", "a".repeat(512), "a".repeat(513))

    // Of these 100 lines, 50 are a burst, and the rest take five seconds.
    _ = write_bytes("ann", "{line}\n".repeat(99) + "say done\n", 10ms)
    wait(3s)
    expect receive("bob") == ""
    wait(2s)
    expect receive("bob") == "<Ann> done\n"
  })
}

test "a rival who keeps rejoining to talk can't cut off a player on a slow link" with scenarios {
  with_server(() => {
    rejoin = start_game()
    close("cat")
    _ = send("ann", "pass")

    // Each connection has a fresh burst, and Bob reads none of it for a few seconds.
    burst = "say {"a".repeat(500)}\n".repeat(49)
    for attempt in 0..10 { _ = send_raw("ann {attempt}", "{rejoin}\n{burst}") }

    expect not write_bytes("bob", "", 1s).is_closed()
    expect send("bob", "pass").starts_with("Bob passes.")
  })
}

const long_talk = "say {"a".repeat(500)}\n".repeat(47)

fn hang_up_after(text: Str) {
  _ = write_bytes("passing", text, 10ms)
  close("passing")
}

test "whatever a rival floods a game with, a slow reader's prompt is under 30 KB away"
    with scenarios {
  set_time_limit(120s)
  with_server(() => {
    town = found_town("ann", "Ann")
    join("bob", town, "Bob")
    join("cat", town, "Cat")
    flood = each("stranger", "bursts", "one line", "drops")
    if flood == "stranger" {
      for _ in 0..20 { hang_up_after("join {town} Eve\n{long_talk}leave\n") }
    }

    rejoin = rejoin_line(send("ann", "start"))
    if flood == "bursts" {
      for _ in 0..20 { hang_up_after("{rejoin}\n{long_talk}") }
    }

    if flood == "drops" {
      for _ in 0..400 { hang_up_after("{rejoin}\n") }
    }

    if flood == "one line" {
      for _ in 0..3 { _ = send_raw("ann", long_talk) }
    }

    _ = send("ann again", "{rejoin}\npass")

    waiting = receive("bob")
    expect waiting.size < 30_000 and waiting.contains(bobs_turn)
    expect send("bob", "split D 4").starts_with("Bob splits 4 seats")
  })
}

test "while a rival floods a game, ordinary talk gets through, and 100 bytes a second keeps up"
    with scenarios {
  set_time_limit(120s)
  with_server(() => {
    rejoin = start_game()
    var heard = ""
    began = checkpoint().at
    for line in 0..6 {
      _ = send("cat", "say {"{line}".repeat(100)}")
      while checkpoint().at - began < 10_000 * (line + 1) {
        _ = send_raw("passing", "{rejoin}\n{long_talk}")
        close("passing")
        heard.add(receive("bob"))
        wait(1s)
      }
    }

    for line in 0..6 { expect heard.contains("<Cat> {"{line}".repeat(100)}\n") }

    expect heard.size < 60 * 100
  })
}

test "three long lines get through after five quiet minutes, and a fourth has to wait"
    with scenarios {
  with_server(() => {
    join("bob", found_town("ann", "Longestname0"), "Bob")
    words = "a".repeat(500)
    for _ in 0..2 {
      expect send_raw("ann", "say {words}\n".repeat(4)).ends_with("{too_much_talk} 31 seconds.\n")
      expect receive("bob") == "<Longestname0> {words}\n".repeat(3)
      wait(5m)
    }
  })
}

test "the longest line fits in a ration, even if every byte is shown as three" with scenarios {
  with_server(() => {
    _ = found_town("ann", "Longestname0")
    reply = write_bytes("ann", concat(["say ", List.filled(508, u8(0xff)), "\n"]), 1s)
    expect reply.bytes().utf8_lossy() == "<Longestname0> {"\u{fffd}".repeat(508)}\n"
  })
}

const too_many_trips = "Some comings and goings are left out.\n"

test "too many comings and goings are left out with a notice, and nobody else's are"
    with scenarios {
  with_server(() => {
    (anns, bobs, _) = start_game_with_keys()
    wait(30s)
    for _ in 0..8 { hang_up_after("{anns}\n") }

    trip = "Ann is back.\nAnn has gone offline. No computer will play for them for a minute.\n"
    expect receive("cat") == trip.repeat(5) + too_many_trips
    close("bob")
    expect receive("cat") == bob_is_cut_off

    // She still gets back in, with all that's her own, and an account has the notice too.
    close("ann")
    expect account_on_rejoining("Ann", anns) == bob_is_cut_off
    expect receive("cat") == too_many_trips
    expect account_on_rejoining("Bob", bobs) == too_many_trips

    wait(30s)
    _ = receive("cat")
    _ = send("ann", "quit")
    expect receive("cat").starts_with("Ann has gone offline. A computer stands in.\n")
  })
}

test "a shutdown says goodbye, and doesn't wait for an idle player" with scenarios {
  with_server(() => {
    connect("ann")
    _ = send("ann", "new Ann")
    since = checkpoint()
    send_sigterm()
    expect since.exit_codes() == [0]
    elapsed_ms = checkpoint().at - since.at
    expect elapsed_ms < 1000
    expect receive("ann") == "The server is shutting down. Goodbye.\n"
  })
}

// ## Dead lines

// The simulated network acknowledges everything at once. With this, one chosen line has only taken
// as many bytes as the test says.
type Stall { latest: net.ConnId? = none, chosen: net.ConnId? = none, taken: Int = 0 }

shared port Link = Stall { connect, stall_latest, take_bytes, taken_by, is_behind }

fn Stall.connect(edit self, line: net.ConnId) { @latest = line }

fn Stall.stall_latest(edit self) {
  (@chosen, @taken) = (@latest, Net.bytes_written(@latest else panic("someone is connected")))
}

fn Stall.take_bytes(edit self, count: Int) {
  @taken = min(@taken + count, Net.bytes_written(@chosen else panic("a line was chosen")))
}

fn Stall.taken_by(self, line: net.ConnId) -> Int? {
  if @chosen == line { @taken } else { none }
}

fn Stall.is_behind(self) -> Bool { @chosen is some(line) and Net.bytes_written(line) > @taken }

data StallingNet {}

StallingNet is Net {
  forward listen,
    listen_as,
    accept,
    connect,
    connect_public,
    read,
    write,
    write_pieces,
    write_counted,
    read_some,
    peek,
    write_some,
    wait_for_any,
    wait_for_close,
    bytes_written,
    cancel_on_close,
    shutdown,
    cancel_holder,
    close,
    reset_on_close,
    is_open,
    keep_open,
    attach_to_task

  fn peer_key(self, c: net.Conn) -> net.PeerKey? {
    Link.connect(c.id())
    Net.peer_key(c)
  }

  fn unacked_bytes(self, c: net.Conn) -> Int {
    taken = Link.taken_by(c.id()) else return 0
    if Net.is_open(c) { Net.bytes_written(c) - taken } else { 0 }
  }
}

fn stalling_main() -> u8 {
  with Net = StallingNet {} { main() }
}

// Starts a game of Ann and Bob, whose line then stalls. The scenario is given his rejoin line.
fn with_stalled_bob(scenario: fn(Str)) {
  scenarios.run(stalling_main, settings: ["--listen", "127.0.0.1:8090"], () => {
    rejoin = start_game_of_two()
    Link.stall_latest()
    scenario(rejoin)
  })
}

test "a line that dies counts as dropped, and the usual minute and account follow"
    with scenarios, Link = Stall {} {
  with_stalled_bob(rejoin => {
    _ = send("ann", "pass")
    for _ in 0..58 { expect receive("ann") == "" }

    var heard = ""
    for _ in 0..30 { heard.add(receive("ann")) }

    expect heard == bob_is_cut_off
    _ = send("ann", "say Where are you?")
    last = write_bytes_until("bob", "", 1s, reply => reply.is_closed())
    expect last.is_closed() and not last.bytes().contains("Goodbye")
    close("bob")
    expect account_on_rejoining("Bob", rejoin) == "<Ann> Where are you?\n"
    expect send("bob", "pass").starts_with("Bob passes.")
  })
}

test "someone who's only quiet is never said to be offline" with scenarios {
  with_server(() => {
    _ = start_game_of_two()
    _ = send("ann", "pass")
    for _ in 0..118 { expect receive("ann") == "" }

    wait(3s)
    expect receive("ann").starts_with("Time's up.\nBob passes.")
  })
}

table Lull | seconds: Int {
  brief    | 3
  long     | 55
  too_long | 95
}

type LineStep = ann_talks | bob_talks | takes_a_byte | takes_all | lull(Lull)

test "a line is dropped when it has taken nothing for 60 to 90 seconds, and at no other time" (
  steps: List<LineStep>,
) with scenarios, Link = Stall {} {
  set_time_limit(120s)
  with_stalled_bob(_ => {
    var stalled_since = checkpoint().at
    for step in [LineStep.ann_talks] + steps.first_items(10) {
      for _ in 0..if step is :lull(lull) { lull.seconds } else { 1 } {
        if step is :takes_a_byte | :takes_all or not Link.is_behind() {
          stalled_since = checkpoint().at
        }

        match step {
          :bob_talks => _ = write_bytes("bob", "say hello\n", 1ms)
          :takes_a_byte => Link.take_bytes(1)
          :takes_all => Link.take_bytes(1 << 20)
          else => {}
        }

        heard = if step is :ann_talks { send("ann", "say hello") } else { receive("ann") }
        stalled_ms = checkpoint().at - stalled_since
        expect stalled_ms <= 90_000
        if heard.contains(bob_is_cut_off) {
          expect stalled_ms >= 60_000
          return
        }
      }
    }
  })
}

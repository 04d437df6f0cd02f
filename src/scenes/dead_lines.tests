// Lines that stop taking what's sent to them.
import net
import server/scenarios { checkpoint, close, wait, write_bytes, write_bytes_until }
import ../main
import ./steps {
  account_on_rejoining, bob_is_cut_off, receive, send, start_game_of_two, with_server,
}

type Stall { latest: net.ConnId? = none, chosen: net.ConnId? = none, taken: Int = 0 }

shared port Link = Stall { connect, stall_latest, take_bytes, taken_by, is_behind }

fn Stall.connect(edit self, line: net.ConnId) { @latest = line }

fn Stall.stall_latest(edit self) {
  (@chosen, @taken) = (@latest, Net.bytes_written(@latest else panic("someone is connected")))
}

fn Stall.take_bytes(edit self, count: Int) {
  @taken = min(@taken + count, Net.bytes_written(@chosen else panic("a line was chosen")))
}

fn Stall.taken_by(self, line: net.ConnId) -> Int? {
  if @chosen == line { @taken } else { none }
}

fn Stall.is_behind(self) -> Bool { @chosen is some(line) and Net.bytes_written(line) > @taken }

data StallingNet {}

StallingNet is Net {
  forward listen,
    listen_as,
    accept,
    connect,
    connect_public,
    read,
    write,
    write_pieces,
    write_counted,
    read_some,
    peek,
    write_some,
    wait_for_any,
    wait_for_close,
    bytes_written,
    cancel_on_close,
    shutdown,
    cancel_holder,
    close,
    reset_on_close,
    is_open,
    keep_open,
    attach_to_task

  fn peer_key(self, c: net.Conn) -> net.PeerKey? {
    Link.connect(c.id())
    Net.peer_key(c)
  }

  fn unacked_bytes(self, c: net.Conn) -> Int {
    taken = Link.taken_by(c.id()) else return 0
    if Net.is_open(c) { Net.bytes_written(c) - taken } else { 0 }
  }
}

fn stalling_main() -> u8 {
  with Net = StallingNet {} { main.main() }
}

// Starts a game of Ann and Bob, whose line then stalls. The scenario is given his rejoin line.
fn with_stalled_bob(scenario: fn(Str)) {
  scenarios.run(stalling_main, settings: ["--listen", "127.0.0.1:8090"], () => {
    rejoin = start_game_of_two()
    Link.stall_latest()
    scenario(rejoin)
  })
}

test "a line that dies counts as dropped, and the usual minute and account follow"
    with scenarios, Link = Stall {} {
  with_stalled_bob(rejoin => {
    _ = send("ann", "pass")
    for _ in 0..58 { expect receive("ann") == "" }

    var heard = ""
    for _ in 0..30 { heard.add(receive("ann")) }

    expect heard == bob_is_cut_off
    _ = send("ann", "say Where are you?")
    last = write_bytes_until("bob", "", 1s, reply => reply.is_closed())
    expect last.is_closed() and not last.bytes().contains("Goodbye")
    close("bob")
    expect account_on_rejoining("Bob", rejoin) == "<Ann> Where are you?\n"
    expect send("bob", "pass").starts_with("Bob passes.")
  })
}

test "someone who's only quiet is never said to be offline" with scenarios {
  with_server(() => {
    _ = start_game_of_two()
    _ = send("ann", "pass")
    for _ in 0..118 { expect receive("ann") == "" }

    wait(3s)
    expect receive("ann").starts_with("Time's up.\nBob passes.")
  })
}

table Lull | seconds: Int {
  brief    | 3
  long     | 55
  too_long | 95
}

type LineStep = ann_talks | bob_talks | takes_a_byte | takes_all | lull(Lull)

test "a line is dropped when it has taken nothing for 60 to 90 seconds, and at no other time" (
  steps: List<LineStep>,
) with scenarios, Link = Stall {} {
  set_time_limit(120s)
  with_stalled_bob(_ => {
    var stalled_since = checkpoint().at
    for step in [LineStep.ann_talks] + steps.first_items(10) {
      for _ in 0..if step is :lull(lull) { lull.seconds } else { 1 } {
        if step is :takes_a_byte | :takes_all or not Link.is_behind() {
          stalled_since = checkpoint().at
        }

        match step {
          :bob_talks => _ = write_bytes("bob", "say hello\n", 1ms)
          :takes_a_byte => Link.take_bytes(1)
          :takes_all => Link.take_bytes(1 << 20)
          else => {}
        }

        heard = if step is :ann_talks { send("ann", "say hello") } else { receive("ann") }
        stalled_ms = checkpoint().at - stalled_since
        expect stalled_ms <= 90_000
        if heard.contains(bob_is_cut_off) {
          expect stalled_ms >= 60_000
          return
        }
      }
    }
  })
}

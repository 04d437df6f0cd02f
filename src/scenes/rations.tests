// The rations of talk and of comings and goings, which protect a slow reader from floods.
import server/scenarios { checkpoint, close, wait, write_bytes }
import ../transcript { rejoin_line }
import ./steps {
  account_on_rejoining, bob_is_cut_off, bobs_turn, found_town, join, receive, send, send_raw,
  start_game, start_game_with_keys, with_server,
}

const long_line = "say {"a".repeat(500)}\n"
const long_talk = long_line.repeat(47)
const too_much_talk = "No: that's too much talk, so nobody heard it. Try again in"
const too_many_trips = "Some comings and goings are left out.\n"

fn hang_up_after(text: Str) {
  _ = write_bytes("passing", text, 10ms)
  close("passing")
}

// ## Talk

test "a flood of talk is slowed, and each line is either heard or refused" with scenarios {
  with_server(() => {
    join("bob", found_town("ann", "Ann"), "Bob")
    var replies = write_bytes("ann", "say hello\n".repeat(200), 10ms).bytes().utf8_lossy()
    wait(5s)
    var heard = write_bytes("bob", "", 10ms).bytes().utf8_lossy()
    expect 95 <= heard.count("\n") <= 105

    wait(11s)
    heard.add(receive("bob"))
    replies.add(receive("ann"))

    // In those 15 seconds, the ration comes to 1,825 bytes.
    expect heard == "<Ann> hello\n".repeat(152) and replies.count(too_much_talk) == 48
  })
}

test "three long lines get through after five quiet minutes, and a fourth has to wait"
    with scenarios {
  with_server(() => {
    join("bob", found_town("ann", "Longestname0"), "Bob")
    words = "a".repeat(500)
    for _ in 0..2 {
      expect send_raw("ann", "say {words}\n".repeat(4)).ends_with("{too_much_talk} 31 seconds.\n")
      expect receive("bob") == "<Longestname0> {words}\n".repeat(3)
      wait(5m)
    }
  })
}

test "a ration counts bytes, and starting a game doesn't refill it" with scenarios {
  with_server(() => {
    join("bob", found_town("ann", "Ann"), "Bob")
    words = "é".repeat(250)
    replies = send("ann", "say {words}\n".repeat(3) + "start\nsay {words}\nsay hello")
    expect replies.count(too_much_talk) == 1 and replies.ends_with(" seconds.\n<Ann> hello\n")
    heard = receive("bob")
    expect heard.starts_with("<Ann> {words}\n".repeat(3)) and heard.count(words) == 3
    expect heard.ends_with("<Ann> hello\n")
  })
}

test "the longest line fits in a ration, even if every byte is shown as three" with scenarios {
  with_server(() => {
    _ = found_town("ann", "Longestname0")
    reply = write_bytes("ann", concat(["say ", List.filled(508, u8(0xff)), "\n"]), 1s)
    expect reply.bytes().utf8_lossy() == "<Longestname0> {"\u{fffd}".repeat(508)}\n"
  })
}

// ## Comings and goings

test "too many comings and goings are left out with a notice, and nobody else's are"
    with scenarios {
  with_server(() => {
    (anns, bobs, _) = start_game_with_keys()
    wait(30s)
    for _ in 0..8 { hang_up_after("{anns}\n") }

    trip = "Ann is back.\nAnn has gone offline. No computer will play for them for a minute.\n"
    expect receive("cat") == trip.repeat(5) + too_many_trips
    close("bob")
    expect receive("cat") == bob_is_cut_off

    // She still gets back in, with all that's her own, and an account has the notice too.
    close("ann")
    expect account_on_rejoining("Ann", anns) == bob_is_cut_off
    expect receive("cat") == too_many_trips
    expect account_on_rejoining("Bob", bobs) == too_many_trips

    wait(30s)
    _ = receive("cat")
    _ = send("ann", "quit")
    expect receive("cat").starts_with("Ann has gone offline. A computer stands in.\n")
  })
}

test "the notice comes again in a new round, and leaving for good is always told" with scenarios {
  with_server(() => {
    rejoin = start_game()
    for at in 0..12 { _ = send("ann {at}", rejoin) }

    expect receive("cat") == "Ann is back.\n".repeat(9) + too_many_trips
    for connection in ["ann 11", "bob", "cat"] { _ = send(connection, "pass") }

    _ = send("ann 12", rejoin)
    expect receive("cat") == too_many_trips
    _ = send("ann 12", "leave")
    expect receive("cat") == "Ann has left. A computer takes over.\n"
  })
}

// ## Floods

type Flood = from_a_stranger | in_bursts | on_one_line | of_drops | of_takeovers

test "whatever a rival floods a game with, a slow reader stays, and his prompt is under 30 KB away"
    with scenarios {
  set_time_limit(120s)
  with_server(() => {
    town = found_town("ann", "Ann")
    join("bob", town, "Bob")
    join("cat", town, "Cat")
    flood = each(Flood.all)
    if flood is :from_a_stranger {
      for _ in 0..20 { hang_up_after("join {town} Eve\n{long_talk}leave\n") }
    }

    rejoin = rejoin_line(send("ann", "start"))
    match flood {
      :from_a_stranger => {}
      :in_bursts => for _ in 0..20 { hang_up_after("{rejoin}\n{long_talk}") }
      :on_one_line => for _ in 0..3 { _ = send_raw("ann", long_talk) }
      :of_drops => for _ in 0..400 { hang_up_after("{rejoin}\n") }

      // This one comes during Bob's turn, when he's the only rival who's connected.
      :of_takeovers => {
        close("cat")
        _ = send("ann", "pass")
        for at in 0..10 { _ = send_raw("ann {at}", "{rejoin}\n{long_line.repeat(49)}") }
      }
    }

    _ = send("ann again", "{rejoin}\npass")

    reply = write_bytes("bob", "", 1s)
    expect not reply.is_closed()
    expect reply.bytes().size < 30_000 and reply.bytes().contains(bobs_turn)
    expect send("bob", "split D 4").starts_with("Bob splits 4 seats")
  })
}

test "while a rival floods a game, ordinary talk gets through, and 100 bytes a second keeps up"
    with scenarios {
  set_time_limit(120s)
  with_server(() => {
    rejoin = start_game()
    var heard = ""
    began = checkpoint().at
    for line in 0..6 {
      _ = send("cat", "say {"{line}".repeat(100)}")
      while checkpoint().at - began < 10_000 * (line + 1) {
        _ = send_raw("passing", "{rejoin}\n{long_talk}")
        close("passing")
        heard.add(receive("bob"))
        wait(1s)
      }
    }

    for line in 0..6 { expect heard.contains("<Cat> {"{line}".repeat(100)}\n") }

    expect heard.size < 60 * 100
  })
}

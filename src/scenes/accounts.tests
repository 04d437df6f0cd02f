// The account of an absence, which a player gets when they rejoin.
import tasks
import server/scenarios { checkpoint, close, wait }
import ../transcript { rejoin_line, town_in }
import ./steps {
  account_on_rejoining, anns_turn, bob_is_cut_off, bobs_turn, connect, finish_game, found_town,
  idle_answer, join, offer, receive, send, send_raw, start_game, start_game_with_keys,
  start_second_round, with_server,
}

const first_payout_after_passes = """

  == Payout for round 1 ==
  A vote needs 14 of the 27 seats.
    Bloc           Leader  Seats  Tips  Power  Pay
    A Anglers      Ann         9     2  33.3%  333
    D Dog Walkers  Bob         9     2  33.3%  333
    G Gardeners    Cat         9     2  33.3%  333
  Of 1000 coins, 999 are paid out and 1 carried forward.
  No change in your share of power.
  Coins: Ann 333, Bob 333, Cat 333.

  == Round 2 of 6, for 1001 coins. Order: Bob, Cat, Ann ==

  """

// Ann and Bob pass or vote no until this round begins. Returns all that Ann hears.
fn play_until_round(round: Int) -> Text {
  var heard = receive("ann")
  while not heard.contains("== Round {round} of") {
    board = send("bob", "board")
    if board.contains("\n> ") {
      _ = send("bob", idle_answer(board))
      heard.add(receive("ann"))
    } else {
      heard.add(send("ann", idle_answer(heard)))
    }
  }

  heard
}

// Leaves out prompts, tables and examples, which aren't the same for everyone.
fn common_lines(text: Str) -> List<Text> {
  text.lines()
    .filter(line => {
      not ["> ", "Waiting for", "A vote needs", "  ", "No change"].any(
        start => line.starts_with(start)
      ) and not line.contains(" power. For example")
    })
    .map(line => copy line)
}

// ## What's in an account

test "an account has a vote and a payout, with the player's own examples and no prompts"
    with scenarios {
  with_server(() => {
    rejoin = start_game()
    _ = send("ann", "move D A")
    close("ann")
    _ = send("bob", "propose 19")
    _ = send("cat", "yes 19\npass")
    _ = receive("bob")
    expect account_on_rejoining("Ann", rejoin) == """
      Bob proposes a majority of 19.
      Cat votes yes.
      Carried. The majority is now 19.
      Cat passes.

      == Payout for round 1 ==
      A vote needs 19 (was 14) of the 27 seats.
        Bloc           Leader  Seats           Tips  Power               Pay
        A Anglers      Ann        10  (was 9)     2  50.0%  (was 33.3%)  500
        D Dog Walkers  Bob         8  (was 9)     0   none  (was 33.3%)    0
        G Gardeners    Cat         9              2  50.0%  (was 33.3%)  500
      Of 1000 coins, 1000 are paid out and 0 carried forward.
      A (Anglers) gained power. For example, it now tips D+G:
        was: D+G = 18, which reaches 14 without A
        now: D+G = 17, and with A = 27, which reaches 19
      Coins: Ann 500, Cat 500, Bob 0.

      == Round 2 of 6, for 1000 coins. Order: Bob, Cat, Ann ==

      """
    expect receive("bob") == "Ann is back.\n" and receive("cat") == "Ann is back.\n"
  })
}

test "an account has the payout and its example after all the talk that a round allows"
    with scenarios {
  with_server(() => {
    rejoin = start_game()
    _ = send("ann", "move D A")
    close("ann")

    for _ in 0..8 {
      for person in ["bob", "cat"] { _ = send_raw(person, "say {"a".repeat(500)}\n".repeat(4)) }

      wait(5s)
    }

    _ = send("bob", "propose 19")
    _ = send("cat", "yes 19\npass")
    account = account_on_rejoining("Ann", rejoin)
    expect account.contains(
      "A Anglers      Ann        10  (was 9)     2  50.0%  (was 33.3%)  500\n"
    )
    expect account.contains("A (Anglers) gained power. For example, it now tips D+G:\n")
  })
}

test "an account that's filled by rationed talk leaves the rest out, and still has the payout"
    with scenarios {
  with_server(() => {
    town = found_town("ann", "Ann")
    for name in ["Bob", "Cat", "Dan"] { join(name.lower_ascii(), town, name) }

    rejoin = rejoin_line(send("ann", "start"))
    _ = send("ann", "move D A\nquit")
    close("ann")

    rivals = ["bob", "cat", "dan"]
    began = checkpoint().at
    for second in 0..=330 by 5 {
      wait(Duration.from_ms(max(began + 1000 * second - checkpoint().at, 0)))
      if second % 35 == 0 {
        talk = "say {"a".repeat(500)}\n".repeat(if second == 0 { 3 } else { 1 })
        for rival in rivals { _ = send_raw(rival, talk) }
      }

      if second is 110 | 220 | 330 { _ = send(rivals[second / 110 - 1], "pass") }
    }

    account = account_on_rejoining("Ann", rejoin)
    (talk, rest) =
      account.cut_text("You're behind, so some talk and comings and goings are left out.\n")
    expect talk.lines().count(line => line.starts_with("<")) == 33
    payout = rest else panic("nothing was left out")
    expect payout.starts_with("Dan passes.\n\n== Payout for round 1 ==\n")
    expect payout.lines().any(line => line.starts_with("  A Anglers ") and line.ends_with(" 416"))
    expect payout.contains("""
      A (Anglers) gained power. For example, it now tips G:
        was: G = 9, and with A = 18, which falls short of 19
        now: G = 9, and with A = 19, which reaches 19

      """)
  })
}

test "an account has talk, and the offers that were paid or lapsed" with scenarios {
  with_server(() => {
    rejoin = start_second_round()
    offer("Ann", "Bob", 100, "move D A")
    offer("Ann", "Cat", 20, "split G 4")
    close("ann")
    _ = send("bob", "say Done\nmove D A")
    _ = send("cat", "pass")
    expect account_on_rejoining("Ann", rejoin) == """
      <Bob> Done
      Bob moves a seat from D (Dog Walkers) to A (Anglers).
      Ann pays Bob 100 coins for move D A.
      Cat passes.
      Ann's offer to Cat of 20 coins for split G 4 has lapsed.

      """
    board = send("ann", "board")
    expect board.contains("Coins: Bob 433, Cat 333, Ann 233.") and board.ends_with(anns_turn)
  })
}

test "an account says that the clock ran out" with scenarios {
  with_server(() => {
    rejoin = start_game()
    wait(100s)
    close("ann")
    wait(30s)
    expect account_on_rejoining("Ann", rejoin) == "Time's up.\nAnn passes.\n"
  })
}

test "an account says that the minute ran out, even in a pause" with scenarios {
  with_server(() => {
    rejoin = start_game_with_keys().1
    if each(false, true) {
      for person in ["ann", "cat"] { _ = send(person, "leave") }
    }

    close("bob")
    wait(70s)
    expect account_on_rejoining("Bob", rejoin) == "Bob hasn't come back. A computer stands in.\n"
  })
}

// ## Where it begins and ends

test "each absence has its own account, and there's none if nothing happened" with scenarios {
  with_server(() => {
    rejoin = start_game()
    for (lines, account) in [
      ("", ""),
      ("say One", "<Bob> One\n"),
      ("say Two\nboard", "<Bob> Two\n"),
    ] {
      close("ann")
      _ = send("bob", lines)
      expect account_on_rejoining("Ann", rejoin) == account
    }
  })
}

test "two who are away each get an account from their own going" with scenarios {
  with_server(() => {
    (anns, bobs, _) = start_game_with_keys()
    for person in ["ann", "bob"] {
      _ = send(person, "pass")
      close(person)
    }

    _ = send("cat", "pass")
    expect account_on_rejoining("Bob", bobs) == "Cat passes.\n{first_payout_after_passes}"
    expect account_on_rejoining("Ann", anns)
      == "Bob passes.\n{bob_is_cut_off}Cat passes.\n{first_payout_after_passes}Bob is back.\n"
  })
}

test "an account goes back no further than the last round's heading" with scenarios {
  with_server(() => {
    rejoin = start_game_with_keys().2
    _ = send("cat", "quit")
    close("cat")
    round = each(2, 3, 4)
    heard = play_until_round(round).trim_prefix("Cat has gone offline. A computer stands in.\n")
    account = account_on_rejoining("Cat", rejoin)
    expect account.contains("== Payout for round {round - 1} ==") and account.contains("\nCat ")
    if round == 2 {
      expect account.starts_with("Ann passes.\n") and common_lines(account) == common_lines(heard)
      return
    }

    heading = "== Round {round - 1} of"
    since = heard.cut_text(heading).1 else panic("Ann heard it")
    expect account.starts_with("Earlier rounds are left out.\n{heading}")
    expect common_lines(account) == common_lines("Earlier rounds are left out.\n{heading}{since}")
  })
}

test "nothing is left out for someone who went just after the last round's heading" with scenarios {
  with_server(() => {
    rejoin = start_second_round()
    close("ann")
    for person in ["bob", "cat"] { _ = send(person, "pass") }

    wait(61s)
    account = account_on_rejoining("Ann", rejoin)
    expect account.starts_with("Bob passes.\n") and not account.contains("left out")
    expect account.contains("== Round 3 of")
  })
}

test "what races a return is told once and in order, in the account or after it" with scenarios {
  with_server(() => {
    rejoin = start_game()
    _ = send("ann", "pass")
    close("ann")
    _ = receive("bob")
    lines = [("ann", rejoin), ("bob", "say One\npass\nsay Two"), ("cat", "say Three")]
    replies = simulate(only: [], () => tasks.map(lines, ((person, line)) => send(person, line)))
    (anns, bobs) = (replies[0] + receive("ann"), replies[1] + receive("bob"))
    [heard, expected] = [anns, bobs].map(text => {
      common_lines(text).filter(line => line.starts_with("<") or line.ends_with(" passes."))
    }) else panic("there are two")

    expect heard == expected and heard.size == 4
  })
}

test "there's no account of a game that has ended" with scenarios {
  with_server(() => {
    rejoin = start_game_with_keys().2
    _ = send("cat", "quit")
    close("cat")
    _ = send("bob", "leave")
    result = finish_game()
    connect("cat")
    expect send("cat", rejoin) == "Your game in {town_in(rejoin)} is over.\n{result}"
  })
}

test "there's no account for a key that takes over a connection" with scenarios {
  with_server(() => {
    rejoin = start_game_with_keys().1
    _ = send("ann", "pass")
    board = send("bob", "board").cut_text(bobs_turn).1 else panic("it's his turn")
    connect("bob again")
    expect send("bob again", rejoin) == "Bob is back.\n{board}"
  })
}

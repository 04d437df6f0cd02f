// Paying a rival for a turn or a vote.
import tasks
import server/scenarios { close, wait }
import ./steps {
  anns_turn, catch_up, cats_turn, found_town, offer, pass_turns, receive, send, start_game,
  start_second_round, with_server,
}

fn coins() -> Text {
  send("ann", "board").lines().last_where(line => line.starts_with("Coins: ")) else ""
}

// ## Making an offer

test "an offer is tried in private, made in public and paid at once" with scenarios {
  with_server(() => {
    _ = start_second_round()
    board = send("ann", "board")
    tried = send("ann", "try offer Bob 100 for move D A")
    expect tried.contains("A Anglers      Ann        10  (was 9)")
    expect tried.contains("D Dog Walkers  Bob         8  (was 9)")
    expect receive("bob") == "" and receive("cat") == "" and send("ann", "board") == board

    offer("Ann", "Bob", 100, "move D A")
    expect send("ann", "board").ends_with("""
      Coins: Ann 333, Bob 333, Cat 333.
      Open offers:
        Ann offers Bob 100 coins for move D A.
      You may still offer 233 coins.
      Waiting for Bob to move.

      """)

    told = [send("bob", "move D A"), receive("cat"), receive("ann")]
    expect told.all(text => text.contains("Ann pays Bob 100 coins for move D A.\n"))
    expect coins() == "Coins: Bob 433, Cat 333, Ann 233."
    _ = send("cat", "pass")
    expect send("ann", "pass").contains("2 carried forward.")
    expect coins() == "Coins: Bob 766, Cat 666, Ann 566."
  })
}

test "trying an offer for a vote shows that majority, whichever side it's for" with scenarios {
  with_server(() => {
    _ = start_second_round()
    _ = send("bob", "move G D")
    tried = send("cat", "try offer Ann 5 for {each("yes", "no")} 19")
    expect tried.contains("A vote needs 19 (was 14) of the 27 seats.")
    expect tried.ends_with("A majority of 19 would take your power from 33.3% to none.\n")
  })
}

const bad_offers: List<(Text, Text)> = [
  ("Ann 5 for pass", "you can't make yourself an offer."),
  ("Dan 5 for pass", "nobody on the council has that name."),
  ("Bob 0 for pass", "a price is a whole number from 1 to 500."),
  ("Bob 334 for pass", "you have 333 coins to spare, after any open offers."),
  ("Bob 5 for split A 4", "they don't lead that bloc."),
  ("Bob 5 for merge D E", "there's no such bloc on the council."),
  (
    "Bob 5 for propose 19",
    "you can pay for a move, split, merge or pass, or a vote such as yes 19.",
  ),
  ("Bob 5 for yes 14", "that's the majority already."),
  ("Bob 5 for yes 21", "a majority is over half of the seats, and at most three quarters."),
  ("Bob 5 for yes", "you can pay for a move, split, merge or pass, or a vote such as yes 19."),
]

test "a bad offer is refused with the reason, and nobody else hears of it" with scenarios {
  with_server(() => {
    _ = start_game()
    expect send("ann", "offer Bob 1 for pass")
      == "No: you have 0 coins to spare, after any open offers.\n"
    pass_turns(0, 3)
    board = send("ann", "board")
    for (terms, reason) in bad_offers {
      expect send("ann", "offer {terms}") == "No: {reason}\n"
      expect send("ann", "try offer {terms}") == "No: {reason}\n"
    }

    expect receive("bob") == "" and receive("cat") == ""
    expect send("ann", "board") == board
  })
}

test "being paid doesn't raise the limit on paying" with scenarios {
  with_server(() => {
    _ = start_second_round()
    offer("Ann", "Bob", 300, "pass")
    offer("Bob", "Ann", 100, "pass")
    pass_turns(3, 6)
    expect coins() == "Coins: Bob 866, Cat 666, Ann 466."
    expect send("ann", "offer Cat 201 for pass")
      == "No: you may pay or offer 500 coins in a game, and have 200 of that left.\n"
    offer("Ann", "Cat", 200, "pass")
  })
}

test "someone who rejoins is shown the offer that was made while they were away" with scenarios {
  with_server(() => {
    rejoin = start_second_round()
    close("ann")
    _ = send("bob", "offer Ann 9 for pass\npass")
    _ = send("cat", "pass")
    expect send("ann", rejoin).ends_with("Bob will pay you 9 coins for pass.\n{anns_turn}")
  })
}

// ## Earning one

test "a vote earns its offer, and one that closed too soon leaves the offer open" with scenarios {
  with_server(() => {
    _ = start_second_round()
    pass_turns(3, 5)
    offer("Ann", "Bob", 40, "yes 19")
    offer("Ann", "Cat", 60, "yes 19")
    _ = send("ann", "propose 19")
    expect receive("bob").contains("Ann will pay you 40 coins for yes 19.\n> A majority of 19")
    expect send("bob", "yes 19")
      .starts_with("Bob votes yes.\nAnn pays Bob 40 coins for yes 19.\nCarried.")
    expect coins() == "Coins: Bob 706, Cat 666, Ann 626."
    expect send("cat", "board").contains("Open offers:\n  Ann offers Cat 60 coins for yes 19.\nYou")
    expect send("cat", "pass")
      .starts_with("Cat passes.\nAnn's offer to Cat of 60 coins for yes 19 has lapsed.\n")
  })
}

test "an offer is paid for the very deed, and lapses at any other turn" with scenarios {
  with_server(() => {
    _ = start_second_round()
    offer("Ann", "Bob", 300, "split D 4")
    expect send("ann", "offer Bob 1 for pass")
      == "No: you already have an open offer to them, and it can't be changed.\n"
    expect send("ann", "offer Cat 34 for pass")
      == "No: you have 33 coins to spare, after any open offers.\n"
    offer("Ann", "Cat", 33, "pass")

    told = [send("bob", "split D 5"), receive("cat"), receive("ann")]
    expect told.all(
      text => text.contains("Ann's offer to Bob of 300 coins for split D 4 has lapsed.\n")
    )
    expect told[1].ends_with("Ann will pay you 33 coins for pass.\n{cats_turn}")
    expect send("cat", "pass").starts_with("Cat passes.\nAnn pays Cat 33 coins for pass.\n")
    expect coins() == "Coins: Cat 366, Bob 333, Ann 300."
  })
}

test "offers that race a deed are paid just if they came first, and none overdraws" with scenarios {
  with_server(() => {
    _ = start_second_round()
    lines = [
      ("ann", "offer Bob 200 for pass\noffer Cat 200 for pass"),
      ("bob", "pass"),
      ("cat", "offer Bob 7 for pass"),
    ]

    replies = simulate(only: [], () => tasks.map(lines, ((person, line)) => send(person, line)))
    news = replies[0] + receive("ann")
    expect news.count("No: you have 133 coins to spare") == 1

    before_pass = news.cut_text("Bob passes.").0
    from_ann = if before_pass.contains("Ann offers Bob") { 200 } else { 0 }
    from_cat = if before_pass.contains("Cat offers Bob") { 7 } else { 0 }
    purses = coins()
    for entry in [
      "Ann {333 - from_ann}",
      "Bob {333 + from_ann + from_cat}",
      "Cat {333 - from_cat}",
    ] {
      expect purses.contains(entry)
    }
  })
}

// ## Computers and the clock

test "an offer to a computer needs its whole name" with scenarios {
  with_server(() => {
    _ = found_town("ann", "Ann")
    expect send("ann", "start 5").contains(
      "== Round 1 of 10, for 1000 coins. Order: Ann, Bot-Mabel, Bot-Cyril, Bot-Edna, Bot-Percy ==\n"
    )
    expect send("ann", "offer Percy 1 for pass") == "No: nobody on the council has that name.\n"
    expect send("ann", "offer bot-percy 1 for pass")
      == "No: you have 0 coins to spare, after any open offers.\n"
  })
}

test "two offers together can buy a computer's vote, but not for a coin less" with scenarios {
  with_server(() => {
    _ = start_second_round()
    _ = send("bob", "move G D")
    _ = send("cat", "pass\nquit")
    (price, news, purses) = each(
      (134, "Cat votes yes.\nAnn pays Cat 200", "Coins: Bob 699, Cat 667, Ann 633."),
      (133, "Cat votes no.\n", "Coins: Ann 333, Bob 333, Cat 333."),
    )

    _ = send("ann", "offer Cat 200 for yes 19")
    _ = send("bob", "offer Cat {price} for yes 19")
    expect send("ann", "propose 19").contains(news)
    expect coins() == purses
  })
}

test "a computer that stands in earns an offer" with scenarios {
  with_server(() => {
    _ = start_second_round()
    offer("Ann", "Cat", 167, "move G D")
    _ = send("cat", "quit")
    expect send("bob", "split D 4").contains(
      "Cat moves a seat from G (Gardeners) to D (Dog Walkers).\nAnn pays Cat 167 coins for move G D.\n"
    )
    expect coins() == "Coins: Cat 500, Bob 333, Ann 166."
  })
}

test "the clock's pass earns an offer that decides the game, and the next game starts afresh"
    with scenarios {
  with_server(() => {
    _ = start_game()
    pass_turns(0, 17)
    expect coins() == "Coins: Ann 1666, Bob 1666, Cat 1666."
    wait(60s)
    offer("Ann", "Bob", 1, "pass")
    offer("Ann", "Cat", 400, "pass")
    wait(50s)  // Hearing nothing has taken seven seconds too.
    expect receive("ann") == ""
    wait(3s)
    news = receive("ann")
    expect news.starts_with("Time's up.\nBob passes.\nAnn pays Bob 1 coin for pass.\n")
    expect news.contains("Ann's offer to Cat of 400 coins for pass has lapsed.\n")
    expect news.contains(
      "Coins: Bob 2001, Cat 2000, Ann 1999.\n\n== The council rises. Bob wins! =="
    )

    _ = send("ann", "start")
    pass_turns(0, 6)
    expect coins() == "Coins: Ann 666, Bob 666, Cat 666."
    expect send("ann", "board").contains("No offers are open.\nYou may still offer 500 coins.\n")
    offer("Ann", "Cat", 500, "pass")
  })
}

test "the clock's no earns an offer, even from someone who has left" with scenarios {
  with_server(() => {
    _ = start_second_round()
    _ = send("bob", "propose 19")
    offer("Bob", "Ann", 50, "no 19")
    _ = send("bob", "leave")
    _ = send("cat", "no 19")
    catch_up()
    wait(60s)
    expect receive("ann")
      .starts_with("Time's up.\nAnn votes no.\nBob pays Ann 50 coins for no 19.\nDefeated.")
    expect coins() == "Coins: Ann 383, Cat 333, Bob 283."
  })
}

// Proposals, and votes that are late, mistyped or in a race.
import tasks
import server/scenarios { wait }
import ./steps { catch_up, receive, send, start_game, with_server }

test "a yes that was meant for one proposal doesn't carry the next" with scenarios {
  with_server(() => {
    _ = start_game()
    _ = send("ann", "propose 15")
    wait(61s)
    _ = send("bob", "propose 20")
    _ = send("cat", "yes")
    expect send("bob", "board").contains("A vote needs 14 of the 27 seats.")
  })
}

test "a vote for the last majority is refused, and the new one can still be voted on"
    with scenarios {
  with_server(() => {
    _ = start_game()
    _ = send("ann", "propose 15")
    expect send("bob", "yes 15\npropose 20").contains("Carried. The majority is now 15.")
    catch_up()
    expect send("cat", "yes 15") == "No: the proposal is a majority of 20. Type yes 20 or no 20.\n"
    expect send("cat", "no 20") == "Cat votes no.\n"
    expect send("ann", "no 20").contains("Ann votes no.\nDefeated. The majority won't be 20.\n")

    board = send("ann", "board")
    expect board.contains("A vote needs 15 of") and board.ends_with("Waiting for Cat to move.\n")
  })
}

test "a vote has to name the open proposal, and nobody else hears of a slip" with scenarios {
  with_server(() => {
    _ = start_game()
    _ = send("ann", "propose 15")
    expect receive("bob").ends_with("Vote yes 15 or no 15.\n")
    catch_up()
    for slip in ["yes", "no", "yes 16", "yes many", "yes 15 15"] {
      expect send("bob", slip) == "No: the proposal is a majority of 15. Type yes 15 or no 15.\n"
    }

    expect receive("ann") == "" and receive("cat") == ""
    expect send("ann", "yes") == "No: there's no proposal that's waiting for your vote.\n"
    expect send("bob", "YES 15").starts_with("Bob votes yes.\nCarried.")
    expect send("cat", "no 15").ends_with("No: there's no proposal that's waiting for your vote.\n")
  })
}

test "nobody can take a turn during a vote, and it stays open" with scenarios {
  with_server(() => {
    _ = start_game()
    _ = send("ann", "propose 15")
    catch_up()
    expect send("bob", "pass") == "No: it isn't your turn.\n"
    expect send("ann", "pass") == "No: the council is voting. Wait for the result.\n"
    expect send("bob", "yes 15").starts_with("Bob votes yes.\nCarried. The majority is now 15.\n")
  })
}

test "a vote that races a rival's next proposal never counts on it" with scenarios {
  with_server(() => {
    _ = start_game()
    _ = send("ann", "propose 15")
    lines = [("bob", "yes 15\npropose 20"), ("cat", "yes 15")]
    _ = simulate(only: [], () => tasks.map(lines, ((person, line)) => send(person, line)))
    expect send("ann", "board").ends_with("Vote yes 20 or no 20.\n")
  })
}

test "two votes at once decide a proposal once" with scenarios {
  with_server(() => {
    _ = start_game()
    _ = send("ann", "propose 19")
    catch_up()
    replies = simulate(only: [], () => tasks.map(["bob", "cat"], person => send(person, "yes 19")))
    expect replies.count(reply => reply.contains("No: there's no proposal")) == 1
    expect receive("ann").count("Carried.") == 1
  })
}

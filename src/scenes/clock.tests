// The time that a turn or a vote is given.
import server/scenarios { close, wait }
import ../transcript { rejoin_line }
import ./steps { bob_is_cut_off, found_town, join, receive, send, start_game, with_server }

test "a late turn is a pass, and other commands don't put the clock back" with scenarios {
  with_server(() => {
    _ = start_game()
    wait(110s)
    _ = send("ann", "try pass")
    expect receive("cat") == ""
    wait(10s)
    expect receive("cat") == "Time's up.\nAnn passes.\nWaiting for Bob to move.\n"
  })
}

test "a late vote is a no, until the proposal is decided" with scenarios {
  with_server(() => {
    _ = start_game()
    _ = send("ann", "propose 19")
    wait(55s)
    expect receive("ann") == ""
    wait(6s)
    expect receive("ann").starts_with("Time's up.\nBob votes no.\nCat votes no.\nDefeated.")

    // With a majority of 19, one no is enough.
    _ = send("bob", "propose 19")
    _ = send("ann", "yes 19")
    _ = send("cat", "propose 14")
    wait(61s)
    expect receive("cat").starts_with("Time's up.\nAnn votes no.\nDefeated.")
  })
}

test "a refused vote doesn't put the clock back" with scenarios {
  with_server(() => {
    _ = start_game()
    _ = send("ann", "propose 15")
    wait(55s)
    _ = send("bob", "yes")
    wait(6s)
    expect receive("bob").starts_with("Time's up.\nBob votes no.")
  })
}

test "a game in which nobody speaks still ends" with scenarios {
  with_server(() => {
    _ = start_game()

    // One long wait would move the clock in jumps, and make each turn seem longer.
    for _ in 0..18 { wait(121s) }

    expect receive("ann").contains("Ann, Bob and Cat share the win!")
  })
}

test "there's no clock for someone who's alone with the computers" with scenarios {
  with_server(() => {
    _ = found_town("ann", "Ann")
    _ = send("ann", "start")
    wait(5m)
    expect receive("ann") == ""
  })
}

test "someone who was thinking alone has a whole turn once a rival comes back" with scenarios {
  with_server(() => {
    join("bob", found_town("ann", "Ann"), "Bob")
    _ = send("ann", "start")
    rejoin = rejoin_line(receive("bob"))
    close("bob")
    wait(5m)
    _ = send("bob", rejoin)
    wait(110s)
    expect receive("ann")
      == "{bob_is_cut_off}Bob hasn't come back. A computer stands in.\nBob is back.\n"
    wait(11s)
    expect receive("ann").starts_with("Time's up.\nAnn passes.")
  })
}

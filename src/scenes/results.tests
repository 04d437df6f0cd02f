// Getting the result of a game after its end.
import server/scenarios { close, wait, write_bytes }
import ../transcript { town_in }
import ./steps {
  account_on_rejoining, connect, finish_game, found_town, pass_turns, receive, send,
  start_game_of_two, start_game_with_keys, with_server,
}

fn tied_result(rejoin: Str) -> Text {
  """
    Your game in {town_in(rejoin)} is over.
    Coins: Ann 2000, Bob 2000, Cat 2000.
    == The council rises. Ann, Bob and Cat share the win! ==

    """
}

test "someone who was away at the end can get the result for half an hour" with scenarios {
  with_server(() => {
    rejoin = start_game_of_two()
    _ = send("bob", "quit")
    close("bob")
    result = finish_game()
    _ = send("ann", "leave")

    wait(29m)
    expect send("bob", rejoin).ends_with(result)
    expect send("bob", "new Bob").starts_with("Welcome to ")

    connect("eve")
    reply = write_bytes("eve", "rejoin {town_in(rejoin)} {"0".repeat(32)}\n", 1s)
    expect reply.bytes() == "No: no place is being kept under that key. Goodbye.\n"
    expect reply.is_closed()

    wait(2m)
    connect("bob again")
    expect send("bob again", rejoin) == "No: there's no such town. Type towns for the list.\n"
  })
}

test "the result is there while another game is played, and gives no place in it" with scenarios {
  with_server(() => {
    rejoin = start_game_of_two()
    _ = send("bob", "quit")
    close("bob")
    result = finish_game()
    _ = send("ann", "start")

    connect("bob")
    expect send("bob", rejoin) == "Your game in {town_in(rejoin)} is over.\n{result}"
    expect send("bob", "board") == "No: you aren't on a council. Type new NAME, or towns.\n"
    expect receive("ann") == ""

    // Only the latest game is kept, even if nobody missed its end.
    _ = finish_game()
    expect send("bob", rejoin) == "No: no place is being kept under that key. Goodbye.\n"
  })
}

test "those who were connected at the end get the result too, until they're in a newer game"
    with scenarios {
  with_server(() => {
    (_, bobs, cats) = start_game_with_keys()
    pass_turns(0, 18)
    connect("bob again")
    expect send("bob again", bobs) == "{tied_result(bobs)}Bob is back.\n"
    expect receive("bob") == "You've rejoined on another connection. Goodbye.\n"

    close("cat")
    connect("cat")
    expect send("cat", cats) == tied_result(cats)
    expect send("cat", "say hello") == "No: you aren't on a council. Type new NAME, or towns.\n"

    _ = send("ann", "start")
    for connection in ["bob", "bob again"] { close(connection) }

    expect account_on_rejoining("Bob", bobs) == ""
    expect send("cat", cats) == tied_result(cats)
  })
}

test "someone who's on a council gets the result, and stays where they are" with scenarios {
  with_server(() => {
    bobs = start_game_with_keys().1
    pass_turns(0, 18)
    _ = found_town("elsewhere", "Dan")
    (connection, name) = each(("bob", "Bob"), ("elsewhere", "Dan"))
    expect send(connection, bobs) == tied_result(bobs)
    expect receive("ann") == ""
    expect send(connection, "say hello") == "<{name}> hello\n"
  })
}

test "a town that's kept for its result can't be found or joined" with scenarios {
  with_server(() => {
    rejoin = start_game_of_two()
    _ = send("bob", "quit")
    close("bob")
    result = finish_game()
    close("ann")

    connect("bob")
    expect send("bob", "towns").starts_with("No town is waiting")
    expect send("bob", "join {town_in(rejoin)} Bob").starts_with("No: there's no such town.")

    // Having a place in another town doesn't stop him from asking, and he keeps it.
    _ = send("bob", "new Bob")
    expect send("bob", rejoin).ends_with(result)
    expect send("bob", "say hello") == "<Bob> hello\n"
  })
}

test "a wrong town or key is refused, and only a guess from outside a council ends a connection"
    with scenarios {
  with_server(() => {
    cats = start_game_with_keys().2
    town = town_in(cats)
    guess = "rejoin {town} {"0".repeat(32)}"
    pass_turns(0, 18)
    close("cat")
    _ = receive("bob")
    expect send("bob", guess) == "No: you're already on a council.\n"
    expect send("bob", "say hello") == "<Bob> hello\n"

    connect("cat")
    expect send("cat", cats.replace(town, "Atlantis"))
      == "No: there's no such town. Type towns for the list.\n"
    expect send("cat", cats.replace(town, town.upper_ascii())) == tied_result(cats)
    reply = write_bytes("cat", "{guess}\n", 1s)
    expect reply.bytes() == "No: no place is being kept under that key. Goodbye.\n"
    expect reply.is_closed()
  })
}

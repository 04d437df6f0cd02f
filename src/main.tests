// These tests run the real main on a simulated network and clock, so a wait takes no time and a
// race can be repeated.
import tasks
import server/scenarios { checkpoint, close, send_sigterm, write_bytes }
import ./manual

fn with_server(scenario: fn()) {
  scenarios.run(main, settings: ["--listen", "127.0.0.1:8090"], scenario)
}

// Sends text on the named connection, which stays open, and returns what arrives within a second.
fn send_raw(connection: Str, text: Str) -> Text {
  write_bytes(connection, text, 1s).bytes().utf8_lossy()
}

fn send(connection: Str, line: Str) -> Text { send_raw(connection, "{line}\n") }

fn receive(connection: Str) -> Text { send_raw(connection, "") }

fn connect(connection: Str) { expect receive(connection) == "{manual.welcome}\n" }

// Returns the new town's name.
fn found_town(connection: Str, name: Str) -> Text {
  connect(connection)
  welcome = send(connection, "new {name}")
  welcome.trim_prefix("Welcome to ").cut(',').0
}

fn join(connection: Str, town: Str, name: Str) {
  connect(connection)
  expect send(connection, "join {town} {name}").starts_with("Welcome to {town}, {name}.")
}

test "players find a town, join it and talk, and other towns don't hear" with scenarios {
  with_server(() => {
    town = found_town("ann", "Ann")
    connect("bob")
    expect send("bob", "say hello") == "No: you aren't on a council. Type new NAME, or towns.\n"
    expect send("bob", "towns") == "Type join TOWN NAME to join one of these:\n  {town}: Ann\n"
    expect send("bob", "join Atlantis Bob")
      == "No: there's no such town. Type towns for the list.\n"
    expect send("bob", "join {town} ANN") == "No: someone on that council has that name.\n"
    expect send("bob", "join {town.lower_ascii()} Bob").starts_with("Welcome to {town}, Bob.")
    expect send("bob", "new Bob") == "No: you're already on a council.\n"
    expect receive("ann") == "Bob has joined.\n"

    _ = found_town("cat", "Cat")
    expect send("bob", "say hello") == "<Bob> hello\n"
    expect receive("ann") == "<Bob> hello\n"
    expect receive("cat") == ""
  })
}

test "a town goes when its last player does" with scenarios {
  with_server(() => {
    town = found_town("ann", "Ann")
    join("bob", town, "Bob")
    close("ann")
    expect receive("bob") == "Ann has left.\n"
    expect send("bob", "leave") == "You've left the council.\n"
    expect send("bob", "towns").starts_with("No town is waiting")
  })
}

test "of six players who join at once, four get a place" with scenarios {
  with_server(() => {
    town = found_town("ann", "Ann")
    replies = simulate(only: [], () => tasks.map_index(6, i => send("p{i}", "join {town} P{i}")))
    expect replies.count(reply => reply.contains("Welcome to {town}")) == 4
    expect replies.count(reply => reply.contains("No: that council is full.")) == 2
  })
}

test "a slip is answered, blank lines and CR are ignored, and quit hangs up" with scenarios {
  with_server(() => {
    connect("ann")
    expect send("ann", "hlep") == "No: that isn't a command. Type help for the list.\n"
    expect send_raw("ann", "\r\n  \nhelp\r\n") == "{manual.help}\n"

    reply = write_bytes("ann", "quit\nhelp\n", 1s)
    expect reply.bytes() == "Goodbye.\n"
    expect reply.is_closed()
  })
}

test "a shutdown says goodbye, and doesn't wait for an idle player" with scenarios {
  with_server(() => {
    connect("ann")
    _ = send("ann", "new Ann")
    since = checkpoint()
    send_sigterm()
    expect since.exit_codes() == [0]
    elapsed_ms = checkpoint().at - since.at
    expect elapsed_ms < 1000
    expect receive("ann") == "The server is shutting down. Goodbye.\n"
  })
}

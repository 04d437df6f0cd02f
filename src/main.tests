// These tests run the real main on a simulated network and clock, so a wait takes no time and a
// race can be repeated.
import server/scenarios { checkpoint, send_sigterm, write_bytes }
import ./manual

fn with_server(scenario: fn()) {
  scenarios.run(main, settings: ["--listen", "127.0.0.1:8090"], scenario)
}

// Sends text on the named connection, which stays open, and returns what arrives within a second.
fn send_raw(connection: Str, text: Str) -> Text {
  write_bytes(connection, text, 1s).bytes().utf8_lossy()
}

fn send(connection: Str, line: Str) -> Text { send_raw(connection, "{line}\n") }

fn receive(connection: Str) -> Text { send_raw(connection, "") }

fn connect(connection: Str) { expect receive(connection) == "{manual.welcome}\n" }

test "a player founds one town" with scenarios {
  with_server(() => {
    connect("ann")
    expect send("ann", "new Ann").starts_with("Welcome to ")
    expect send("ann", "new Ann") == "No: you're already on a council.\n"
  })
}

test "a slip is answered, blank lines and CR are ignored, and quit hangs up" with scenarios {
  with_server(() => {
    connect("ann")
    expect send("ann", "hlep") == "No: that isn't a command. Type help for the list.\n"
    expect send_raw("ann", "\r\n  \nhelp\r\n") == "{manual.help}\n"

    reply = write_bytes("ann", "quit\nhelp\n", 1s)
    expect reply.bytes() == "Goodbye.\n"
    expect reply.is_closed()
  })
}

test "a shutdown says goodbye, and doesn't wait for an idle player" with scenarios {
  with_server(() => {
    connect("ann")
    _ = send("ann", "new Ann")
    since = checkpoint()
    send_sigterm()
    expect since.exit_codes() == [0]
    elapsed_ms = checkpoint().at - since.at
    expect elapsed_ms < 1000
    expect receive("ann") == "The server is shutting down. Goodbye.\n"
  })
}

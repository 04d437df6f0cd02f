// The steps that scenes share. A scene runs the real main on a simulated network and clock, so a
// wait takes no time and a race can be repeated.
import server/scenarios { write_bytes }
import ../main
import ../manual
import ../transcript { rejoin_line, town_joined }

pub const people: List<Text> = ["ann", "bob", "cat"]
pub const anns_turn = "> Your turn, Ann: move, split, merge, propose or pass.\n"
pub const bobs_turn = "> Your turn, Bob: move, split, merge, propose or pass.\n"
pub const cats_turn = "> Your turn, Cat: move, split, merge, propose or pass.\n"
pub const bob_is_cut_off = "Bob has gone offline. No computer will play for them for a minute.\n"

// ## Connections

pub fn with_server(scenario: fn()) {
  scenarios.run(main.main, settings: ["--listen", "127.0.0.1:8090"], scenario)
}

// Sends text on the named connection, which stays open, and returns what arrives within a second.
pub fn send_raw(connection: Str, text: Str) -> Text {
  write_bytes(connection, text, 1s).bytes().utf8_lossy()
}

pub fn send(connection: Str, line: Str) -> Text { send_raw(connection, "{line}\n") }

pub fn receive(connection: Str) -> Text { send_raw(connection, "") }

pub fn connect(connection: Str) { expect receive(connection) == "{manual.welcome}\n" }

pub fn catch_up() {
  for person in people { _ = receive(person) }
}

// ## Starting a game

// Returns the new town's name.
pub fn found_town(connection: Str, name: Str) -> Text {
  connect(connection)
  welcome = send(connection, "new {name}")
  expect welcome.starts_with("Welcome to ")
  town_joined(welcome)
}

pub fn join(connection: Str, town: Str, name: Str) {
  connect(connection)
  expect send(connection, "join {town} {name}").starts_with("Welcome to {town}, {name}.")
}

// Starts a game of three people, in which it's Ann's turn. Returns the lines by which each can
// rejoin.
pub fn start_game_with_keys() -> (Text, Text, Text) {
  town = found_town("ann", "Ann")
  join("bob", town, "Bob")
  join("cat", town, "Cat")
  opening = send("ann", "start")
  expect opening.ends_with(anns_turn)
  (bobs, cats) = (receive("bob"), receive("cat"))
  expect not bobs.contains(rejoin_line(opening))
  _ = receive("ann")
  (rejoin_line(opening), rejoin_line(bobs), rejoin_line(cats))
}

pub fn start_game() -> Text { start_game_with_keys().0 }

// Starts a game of Ann, Bob and a computer, in which it's Ann's turn. Returns the line by which Bob
// can rejoin.
pub fn start_game_of_two() -> Text {
  join("bob", found_town("ann", "Ann"), "Bob")
  expect send("ann", "start").ends_with(anns_turn)
  rejoin_line(receive("bob"))
}

// Each has 333 coins, and the order is Bob, Cat, Ann. Returns the line by which Ann can rejoin.
pub fn start_second_round() -> Text {
  rejoin = start_game()
  pass_turns(0, 3)
  rejoin
}

// ## Playing

// Has everyone pass in their turn, from the start of a game of three, and reads all that they're
// told.
pub fn pass_turns(from: Int, to: Int) {
  for turn in from..to {
    person = people[(turn / 3 + turn % 3) % 3]
    expect not send(person, "pass").contains("No: ")
  }

  catch_up()
}

// Everyone is told of the offer, in the words that were typed, and of nothing else.
pub fn offer(payer: Str, payee: Str, price: Int, deed: Str) {
  catch_up()
  told = "{payer} offers {payee} {price.with_noun("coin", "coins")} for {deed}.\n"
  expect send(payer.lower_ascii(), "offer {payee.lower_ascii()} {price} for {deed}") == told
  for person in people {
    if person != payer.lower_ascii() { expect receive(person) == told }
  }
}

// Passes, or votes no in the words of the prompt that was seen last.
pub fn idle_answer(seen: Str) -> Text {
  prompt = seen.lines().last() else panic("there's no prompt")
  if prompt.cut_text(" or no ").1 is some(rest) { "no {rest.trim_suffix(".")}" } else { "pass" }
}

// Ann passes or votes no until the game is over. Returns the last lines about who has what, and who
// won.
pub fn finish_game() -> Text {
  var seen = send("ann", "board")
  while not seen.ends_with("Type start to play again, or leave.\n") {
    seen = send("ann", idle_answer(seen))
  }

  [.., coins, "", winner, _] = seen.lines() else panic("there's no result")
  expect coins.starts_with("Coins: ") and winner.starts_with("== The council rises.")
  "{coins}\n{winner}\n"
}

// Rejoins on a new connection, and returns the lines between "While you were away:" and the
// player's own return, which the board has to follow.
pub fn account_on_rejoining(name: Str, rejoin: Str) -> Text {
  person = name.lower_ascii()
  connect(person)
  reply = send(person, rejoin)
  told = reply.strip_suffix("{name} is back.\n{send(person, "board")}") else panic("no board")
  if told.is_empty() { return "" }
  account = told.strip_prefix("While you were away:\n") else panic("the account has no first line")
  expect not account.is_blank()
  account
}

import ./blocs
import ./driver { Who, connect, hang_up, receive, run_line, send, take_outbox }
import ./transcript { find_rejoin_line, rejoin_line, town_in }

const long_line = "say {"a".repeat(500)}"

// Returns the new town's name.
fn found_town(id: ClientId, name: Str) -> Text {
  run_line(id, "new {name}")
  shared_state.read(Shared, state => copy state.town_of.at(id))
}

test "abandoned games can't use up the names of towns" {
  var state = State {}, tx = Tx.for_test()
  resident = state.connect(edit tx, source: 0)
  state.run(edit tx, resident, :new("Ann"))
  home = copy state.town_of.at(resident)

  for _ in 0..town_names.all.size + 10 {
    client = state.connect(edit tx, source: 0)
    state.run(edit tx, client, :new("Eve"))
    state.run(edit tx, client, :in_town(:start(none)))
    state.disconnect(edit tx, client)
  }

  expect state.towns.size() == town_names.all.size
  expect state.towns.at(home).roll() == "Ann"
}

test "the town that was deserted longest is the first to give up its name" {
  var state = State {}, tx = Tx.for_test(), founded = List<Text>()
  for _ in 0..=town_names.all.size {
    _ = tasks.sleep(1s)
    client = state.connect(edit tx, source: 0)
    state.run(edit tx, client, :new("Eve"))
    founded.push(state.town_of.at(client))
    state.run(edit tx, client, :in_town(:start(none)))
    state.disconnect(edit tx, client)
  }

  expect founded.last() == founded.first()
}

// Leaves a town that's kept only for the result that Bob missed, and returns its name.
fn State.leave_a_result(edit self, edit tx: Tx) -> Text {
  (ann, bob) = (@connect(edit tx, source: 0), @connect(edit tx, source: 0))
  @run(edit tx, ann, :new("Ann"))
  town = copy @town_of.at(ann)
  @run(edit tx, bob, :join(town, "Bob"))
  @run(edit tx, ann, :in_town(:start(none)))
  @run(edit tx, bob, :quit)
  while not @towns.at(town).is_open() {
    @run(edit tx, ann, :in_town(:play(:pass))) catch _ {}
    for majority in 14..=20 {
      @run(edit tx, ann, :in_town(:vote(false, majority))) catch _ {}
    }
  }

  for client in [ann, bob] { @disconnect(edit tx, client) }

  town
}

fn State.leave_a_paused_game(edit self, edit tx: Tx) -> Text {
  client = @connect(edit tx, source: 0)
  @run(edit tx, client, :new("Eve"))
  town = copy @town_of.at(client)
  @run(edit tx, client, :in_town(:start(none)))
  @disconnect(edit tx, client)
  town
}

test "a result keeps its town's name until the others are used, and then goes before a paused game" {
  var state = State {}, tx = Tx.for_test(), finished = List<Text>()
  oldest_paused = state.leave_a_paused_game(edit tx)
  for _ in 0..3 {
    _ = tasks.sleep(1s)
    finished.push(state.leave_a_result(edit tx))
  }

  for _ in 0..town_names.all.size - 4 {
    expect not finished.has(state.leave_a_paused_game(edit tx))
  }

  expect List.filled_by(4, _ => state.leave_a_paused_game(edit tx)) == finished + [oldest_paused]
  expect state.endings.is_empty()
}

test "nothing is kept of a client or a town that has gone" {
  var state = State {}, tx = Tx.for_test()
  client = state.connect(edit tx, source: 7)
  state.run(edit tx, client, :new("Ann"))
  for _ in 0..2 { state.disconnect(edit tx, client) }

  expect state.towns.is_empty()
  expect state.town_of.is_empty() and state.source_of.is_empty()
}

// With so few, random steps often meet.
type Client = Int where 0 <= it < 4

type Step =
  | found(Client)
  | join(Client, host: Client)
  | start(Client)
  | pass(Client)
  | say(Client)
  | leave(Client)
  | reconnect(Client)
  | use_key(Client, owner: Client)

// All that a player knows, going by what they've been told. `id` is their connection.
data Player { id: ClientId, town: Text? = none, name: Text = "", rejoin: Text? = none }

fn Player.reconnect(edit self) {
  hang_up(@id)
  (@id, @town) = (connect(), none)
  expect receive(@id) == "{manual.welcome}\n"
}

// Reads what has arrived. `rejoined` is the town that the player has just offered a key to.
fn Player.listen(edit self, rejoined: Text?) {
  outbox = take_outbox(@id)
  was_seated = @town is not none
  for line in outbox.text.lines() {
    match line.words().list() {
      ["Welcome", "to", town, name, ..] =>
        (@town, @name) = (copy town.trim_suffix(","), copy name.trim_suffix("."))
      // Their own return comes after any that's in their account.
      [name, "is", "back."] if not was_seated => (@town, @name) = (rejoined, copy name)
      else => {}
    }
  }

  if find_rejoin_line(outbox.text) is some(line) { @rejoin = line }
  if outbox.is_last { @reconnect() }
}

// Returns the town that a key was offered to, if any.
fn take_step(edit players: [Player], step: Step) -> Text? {
  var rejoined: Text? = none
  match step {
    :found(who) => send(players[who].id, "new P{who}")
    :join(who, host) => send(players[who].id, "join {players[host].town else "Atlantis"} P{who}")
    :start(who) => send(players[who].id, "start")
    :pass(who) => send(players[who].id, "pass")
    :say(who) => send(players[who].id, long_line)
    :leave(who) => {
      send(players[who].id, "leave")
      players[who].town = none
      _ = receive(players[who].id)
    }
    :reconnect(who) => players[who].reconnect()
    :use_key(who, owner) => if players[owner].rejoin is some(line) {
      rejoined = town_in(line)
      send(players[who].id, line)
    }
  }

  rejoined
}

test "whoever comes and goes, a player speaks as themselves, to just their own town" (
  steps: List<Step>,
) with Shared = new() {
  var players = List.filled_by(4, _ => Player { id: connect() })
  opening: List<Step> = [:found(0), :join(1, 0), :start(0), :found(2)]
  for step in opening + steps {
    _ = tasks.sleep(1m)  // Nobody's ration runs out.
    rejoined = take_step(edit players, step)
    for edit player in players { player.listen(rejoined) }

    for speaker in players {
      run_line(speaker.id, "say hi") catch _ {}
      for hearer in players {
        is_beside = speaker.town is not none and hearer.town == speaker.town
        expect receive(hearer.id) == if is_beside { "<{speaker.name}> hi\n" } else { "" }
      }

      expect speaker.town is none
        or players.count(each => (each.town, each.name) == (speaker.town, speaker.name)) == 1
    }
  }
}

test "whatever others do, and however often, a player who's behind isn't cut off" (
  steps: List<Step>,
) with Shared = new() {
  set_time_limit(120s)
  var players = List.filled_by(4, _ => Player { id: connect() })
  _ = take_step(edit players, :found(0))
  for who in 1..each(2, 4) {
    players[0].listen(none)
    _ = take_step(edit players, :join(who, 0))
  }

  // Ann has 60 of her 64 KB waiting, which leaves room for a game to get as far as her turn.
  ann = connect()
  run_line(ann, "join {players[0].town else panic("it was just founded")} Ann")
  for _ in 0..(60 << 10) / (manual.help.size + 1) { send(ann, "help") }

  if each(false, true) { _ = take_step(edit players, :start(0)) }
  for _ in 0..400 {
    _ = tasks.sleep(1m)  // Rations fill again.
    for step in steps.first_items(6) {
      rejoined = take_step(edit players, step)
      for edit player in players { player.listen(rejoined) }
    }
  }

  expect not take_outbox(ann).is_last
}

test "a long list of towns is cut short" with Shared = new() {
  for _ in 0..22 { send(connect(), "new Ann") }

  lines = shared_state.read(Shared, state => state.list_towns()).lines().map(line => copy line)
  expect lines.size == 22 and lines[21] == "  and 2 more"
}

test "a player who's behind is told of every offer, and a flood of them doesn't cut her off"
    with Shared = new() {
  names = List.filled_by(5, at => "Longestname{at}")
  ids = names.map(_ => connect())
  town = found_town(ids[0], names[0])
  for at in 1..5 { send(ids[at], "join {town} {names[at]}") }

  send(ids[0], "start")
  for at in [0, 1, 2, 3, 4, 1] { send(ids[at], "pass") }

  // The second leader began round 2, and isn't needed again until the end of round 3. In between,
  // the others fill her outbox with talk, and make every offer that they can around each vote.
  (slow, others) = (ids[1], [0, 2, 3, 4])
  _ = receive(slow)
  talk_at_length(ids[0], lines: 40)

  var heard = ""
  for turn, mover in [2, 3, 4, 0, 2, 3, 4, 0] {
    majority = 24 + turn % 2
    for line in ["propose {majority}", "yes {majority}"] {
      for payer in ids {
        for name in names { send(payer, "offer {name} 1 for yes {majority}") }
      }

      for at in if line.starts_with("yes") { others[..] } else { [mover][..] } {
        send(ids[at], line)
      }
    }

    heard.add(receive(ids[0]))
    for at in [2, 3, 4] { _ = receive(ids[at]) }
  }

  outbox = take_outbox(slow)
  expect outbox.has_skipped_chatter and not outbox.is_last
  expect outbox.text.contains("> Your turn, {names[1]}")
  for word in [" offers ", " pays ", " has lapsed."] {
    expect outbox.text.count(word) == heard.count(word) and heard.count(word) >= 30
  }
}

// ## Long accounts

const left_out = "You're behind, so some talk and comings and goings are left out.\n"

// Starts a game of people with the longest names. Returns their connections, and the line by which
// the first can rejoin.
fn start_with(people: Int) -> (List<ClientId>, Text) {
  ids = List.filled_by(people, _ => connect())
  town = found_town(ids[0], "Longestname0")
  for at in 1..people { send(ids[at], "join {town} Longestname{at}") }

  send(ids[0], "start")
  (ids, rejoin_line(receive(ids[0])))
}

// Returns what's sent to someone who rejoins, who mustn't be cut off by it.
fn answer_to(rejoin: Str) -> Text {
  id = connect()
  _ = receive(id)
  send(id, rejoin)
  outbox = take_outbox(id)
  expect not outbox.is_last
  outbox.text
}

// This keeps within the ration. These tests run no timer, so nobody's turn runs out meanwhile.
fn talk_at_length(id: ClientId, lines: Int) {
  for _ in 0..lines {
    run_line(id, long_line)
    _ = tasks.sleep(35s)
  }
}

test "a flood of talk is cut short in an account, and the game's news isn't" with Shared = new() {
  (ids, rejoin) = start_with(3)
  send(ids[0], "pass")
  hang_up(ids[0])
  talk_at_length(ids[1], lines: 200)
  send(ids[1], "pass")

  // Each line has 516 bytes, so it takes 32 to reach 16 KB.
  talk = "<Longestname1> {"a".repeat(500)}\n".repeat(32)
  expect answer_to(rejoin).starts_with(
    "While you were away:\n{talk}{left_out}Longestname1 passes.\nLongestname0 is back.\n== Round 1"
  )
}

// Everyone who's there passes or votes no until this round begins.
fn play_until_round(ids: [ClientId], round: Int) {
  while not receive(ids[1]).contains("== Round {round} of") {
    for majority in 14..=20 {
      for id in ids[1..] { send(id, "no {majority}") }
    }

    for id in ids[1..] { send(id, "pass") }
  }
}

test "talk in a round that's left out doesn't crowd out later talk" with Shared = new() {
  (ids, rejoin) = start_with(3)
  send(ids[0], "quit")
  flooded_round = each(1, 2)
  if flooded_round == 2 { play_until_round(ids, 2) }
  talk_at_length(ids[1], lines: 40)

  play_until_round(ids, flooded_round + 1)
  send(ids[1], "say Later")
  play_until_round(ids, flooded_round + 2)
  answer = answer_to(rejoin)
  expect answer.contains("<Longestname1> Later\n") and not answer.contains(left_out)
}

test "an account has room for a flood of talk and then two rounds full of offers"
    with Shared = new() {
  (ids, rejoin) = start_with(5)
  for turn in 0..26 { send(ids[(turn / 5 + turn % 5) % 5], "pass") }

  // The first leader began round 6, and isn't needed again until the end of round 7.
  hang_up(ids[0])
  _ = receive(ids[1])
  talk_at_length(ids[1], lines: 40)

  var heard = ""
  for mover in [1, 2, 3, 4, 1, 2, 3, 4] {
    for at in [mover] + [1, 2, 3, 4].filter(voter => voter != mover) {
      for payer in ids[1..] {
        for payee in 0..5 { send(payer, "offer Longestname{payee} 1 for no 33") }
      }

      send(ids[at], if at == mover { "propose 33" } else { "no 33" })
      heard.add(receive(ids[1]))
    }
  }

  answer = answer_to(rejoin)
  expect answer.contains(left_out) and answer.contains("> Your turn, Longestname0")
  account = answer.cut_text("Longestname0 is back.\n").0
  for word in [" offers ", " pays ", " has lapsed.", " proposes ", " votes ", "== Payout"] {
    expect account.count(word) == heard.count(word)
  }

  expect account.count(" offers ") > 100
}

// ## Paused games

// Leaves just a few names free, so that a few abandoned games use them up.
fn occupy_most_towns() {
  shared_state.change(Shared, (state, _) => {
    for name in town_names.all[6..] {
      var town = Town(name, seed: 0)
      town.join(-1, source: 0, name: "Resident")
      state.towns.put(name, town)
    }
  })
}

fn go(id: ClientId, parting: Parting) {
  match parting {
    :for_good => send(id, "leave")
    :for_now => send(id, "quit")
    :cut_off => {}
  }

  hang_up(id)
}

const stranger: Source = 1

type Address = Source where 1 <= it <= 3
type Trip = go(Who, Parting) | come_back(Who, Address)

data Traveler { id: ClientId?, address: Source, rejoin: Text, has_left: Bool = false }

fn Traveler.make(edit self, trip: Trip) {
  match trip {
    :go(_, parting) => {
      go(@id.take() else return, parting)
      @has_left = parting is :for_good
    }
    :come_back(_, address) => if not @has_left {
      id = connect(address)
      send(id, @rejoin)
      if replace(edit @id, id) is some(previous) { hang_up(previous) }
      @address = address
    }
  }
}

test "however a game was paused, a stranger can't take it from a player at another address" (
  addresses: [Address; 3],
  trips: List<Trip>,
  last_to_go: Who,
  partings: [Parting; 3],
) with Shared = new() {
  set_time_limit(120s)
  occupy_most_towns()
  ids = addresses[..].map(address => connect(address))
  town = found_town(ids[0], "P0")
  for who in 1..3 { send(ids[who], "join {town} P{who}") }

  send(ids[0], "start")
  var players = List.filled_by(3, who => Traveler {
    id: ids[who],
    address: addresses[who],
    rejoin: rejoin_line(receive(ids[who])),
  })

  exits = [1, 2, 3].map(at => Trip.go((last_to_go + at) % 3, partings[at - 1]))
  for trip in trips.first_items(6) + exits {
    :go(who, _) | :come_back(who, _) = trip else panic("those are the trips")
    players[who].make(trip)
  }

  for _ in 0..8 {
    _ = tasks.sleep(1s)
    id = connect(stranger)
    for line in ["new Eve", "start"] { send(id, line) }

    hang_up(id)
  }

  for who, player in players {
    if player.has_left or player.address == stranger { continue }
    expect answer_to(player.rejoin).contains("P{who} is back.\n")
  }
}

// ## Floods

type Length = Int where 1 <= it <= 508
type Seconds = Int where 1 <= it <= 30

type Nuisance =
  | say(Who, Length)
  | go(Who, Parting)
  | come(Who, Address)
  | start(Who)
  | wait(Seconds)

// `backlog` is how many bytes would be waiting for someone who reads 100 a second.
data Listener { id: ClientId, backlog: Int = 0, knows_of_gap: Bool = false }

fn Listener.listen(edit self) -> Text {
  heard = receive(@id)
  @backlog += heard.size

  // Even behind an account's 16 KB, this is under 30 seconds at 1,000 bytes a second.
  expect @backlog < 13_000
  heard
}

// Someone has just come or gone. Either that's told, or it's known that some of it isn't.
fn Listener.expect_news_of(edit self, name: Str) {
  heard = @listen()
  if heard.contains("comings and goings are left out") {
    @knows_of_gap = true
  } else if heard.starts_with("{name} has left. A computer") {
    return
  } else if heard.starts_with("{name} ") {
    @knows_of_gap = false
  } else {
    expect @knows_of_gap
  }
}

data Rival { name: Text, id: ClientId? = none, rejoin: Text? = none }

fn Rival.annoy(edit self, edit bob: Listener, town: Str, nuisance: Nuisance) {
  match nuisance {
    :say(_, length) => {
      words = "a".repeat(length)
      var said = "<{@name}> {words}\n"
      run_line(@id else return, "say {words}") catch _ { said = "" }

      expect bob.listen() == said
    }
    :go(_, parting) => {
      go(@id.take() else return, parting)
      if parting is :for_good { @rejoin = none }
      bob.expect_news_of(@name)
    }
    :come(_, address) => {
      id = connect(address)
      run_line(id, @rejoin else "join {town} {@name}") catch _ { return hang_up(id) }

      if replace(edit @id, id) is some(previous) { hang_up(previous) }
      bob.expect_news_of(@name)
    }
    :start(_) => send(@id else return, "start")
    :wait(_) => {}
  }
}

fn Rival.listen(edit self) {
  if find_rejoin_line(receive(@id else return)) is some(line) { @rejoin = line }
}

test "whatever rivals repeat, a slow reader keeps up, and gets all of another's ordinary talk" (
  nuisances: List<Nuisance>,
  has_started: Bool,
) with Shared = new() {
  set_time_limit(120s)
  var bob = Listener { id: connect() }
  town = found_town(bob.id, "Bob")
  cat = connect()
  send(cat, "join {town} Longestname3")
  _ = bob.listen()

  var rivals = List.filled_by(3, who => Rival { name: "Longestname{who}" }), seconds = 0
  var steps = List.filled_by(3, who => Nuisance.come(who, stranger))
  if has_started { steps.push(:start(0)) }
  for _ in 0..100 { steps.extend(nuisances.first_items(6)) }

  for step in steps {
    match step {
      :say(who, _) | :go(who, _) | :come(who, _) | :start(who) =>
        rivals[who].annoy(edit bob, town, step)
      :wait(length) => for _ in 0..length {
        _ = tasks.sleep(1s)
        bob.backlog = max(bob.backlog - 100, 0)
        seconds += 1
        if seconds % 10 != 0 { continue }
        send(cat, "say {"c".repeat(100)}")
        expect bob.listen() == "<Longestname3> {"c".repeat(100)}\n"
      }
    }

    _ = (bob.listen(), receive(cat))
    for edit rival in rivals { rival.listen() }
  }
}

test "a stranger who keeps coming back to talk leaves a newcomer's ration alone"
    with Shared = new() {
  host = connect()
  town = found_town(host, "Ann")
  for _ in 0..20 {
    id = connect(stranger)
    send(id, "join {town} Eve")
    for _ in 0..47 { send(id, long_line) }

    go(id, :for_good)
  }

  expect receive(host).count("<Eve>") == 3
  cat = connect(2)
  send(cat, "join {town} Cat")
  for _ in 0..3 { send(cat, long_line) }

  expect receive(host) == "Cat has joined.\n" + "<Cat> {"a".repeat(500)}\n".repeat(3)
}

test "behind a full account and four rivals' floods, a prompt is still under 30 KB away"
    with Shared = new() {
  (ids, rejoin) = start_with(5)
  keys = ids[1..].map(id => rejoin_line(receive(id)))
  for turn in 0..26 {
    mover = (turn / 5 + turn % 5) % 5
    send(
      ids[mover],
      if turn < 10 { "split {blocs.letter(3 * mover)} {2 + mover % 2}" } else { "pass" },
    )
  }

  // The first leader began round 6, and isn't needed again until the end of round 7.
  hang_up(ids[0])
  talk_at_length(ids[1], lines: 40)
  _ = tasks.sleep(5m)
  for mover in [1, 2, 3, 4, 1, 2, 3] {
    send(ids[mover], "move {blocs.letter(3 * mover)} {blocs.letter(3 * mover + 1)}")
  }

  reader = connect()
  _ = receive(reader)
  send(reader, rejoin)
  var heard = receive(reader)
  for key in keys {
    for _ in 0..20 {
      id = connect()
      send(id, key)
      for _ in 0..20 { send(id, "say {"a".repeat(84)}") }

      hang_up(id)
      heard.add(receive(reader))
    }
  }

  last = connect()
  for line in [keys[3], "pass"] { send(last, line) }

  heard.add(receive(reader))
  expect heard.contains(left_out) and heard.contains("> Your turn, Longestname0")
  expect heard.size < 30_000
}

// Players come and go at random in one game, which runs on the server's own timer. It's judged only
// by what they type and read.
import tasks
import ./clients { ClientId }
import ./driver { Who, connect, hang_up, receive, send }
import ./state { Shared }
import ./transcript { rejoin_line, text_between, town_joined }

const names: List<Text> = ["Ann", "Bob", "Cat"]
const tick = 1s  // The timer may be this late.

// These often end between a deadline and the timer's next tick.
table Pause     | length: Duration {
  moment        | 400ms
  half_minute   | 30s
  just_in_time  | 59800ms
  just_too_late | 60200ms
}

type Step = drop(Who) | quit(Who) | rejoin(Who) | pass(Who) | propose(Who) | vote(Who) | wait(Pause)

data Player {
  id: ClientId?,  // Their connection.
  rejoin_line: Text,
  connected_at: MonotonicTime,
  safe_until: MonotonicTime = MonotonicTime.distant_future(),  // From a computer standing in.
}

data Session {
  players: List<Player>,
  status: Text = "",        // The board's last line, which names whoever the game is waiting for.
  asked_at: MonotonicTime,  // When this turn or vote was seen to begin.
  news: Text = "",          // The latest that was heard.
}

// With two people, a computer is third.
fn Session.new(people: Int) -> Session {
  ids = List.filled_by(people, _ => connect())
  send(ids[0], "new Ann")
  town = town_joined(receive(ids[0]))
  for who in 1..people { send(ids[who], "join {town} {names[who]}") }

  send(ids[0], "start")
  now = Clock.monotonic()
  players = ids.map(id => Player { id, rejoin_line: rejoin_line(receive(id)), connected_at: now })

  var session = Session { players, asked_at: now }
  session.look()
  session
}

fn Session.take_step(edit self, step: Step) {
  match step {
    :drop(who) => @go_offline(who, safe_for: 60s)
    :quit(who) => {
      if @players.get(who)?.id is some(id) { send(id, "quit") }
      @go_offline(who, safe_for: 0s)
    }
    :rejoin(who) => @rejoin(who)
    :pass(who) => @type_line(who, "pass")
    :propose(who) => @type_line(who, "propose 15")
    :vote(who) => @type_line(who, "no 15")
    :wait(pause) => @let_time_pass(pause.length)
  }

  @listen(typist: none)
  @look()
}

fn Session.go_offline(edit self, who: Who, safe_for: Duration) {
  if who >= @players.size { return }
  hang_up(@players[who].id.take() else return)
  @players[who].safe_until = Clock.monotonic() + safe_for
}

fn Session.rejoin(edit self, who: Who) {
  if who >= @players.size { return }
  edit player = @players[who]
  id = connect()
  send(id, player.rejoin_line)
  match replace(edit player.id, id) {
    some(previous) => hang_up(previous)
    none => player.connected_at = Clock.monotonic()
  }

  player.safe_until = MonotonicTime.distant_future()
}

fn Session.type_line(edit self, who: Who, line: Str) {
  send(@players.get(who)?.id else return, line)
  @listen(typist: who)
}

fn Session.let_time_pass(edit self, length: Duration) {
  until = Clock.monotonic() + length
  while Clock.monotonic() < until {
    _ = tasks.sleep(min(tick, until - Clock.monotonic()))
    @listen(typist: none)
    @expect_no_stalling()
  }
}

fn Session.look(edit self) {
  @status = ""
  id = @players.first_where(player => player.id is not none)?.id else return
  send(id, "board")
  @status = receive(id).lines().last() else panic("there's always a reply")
}

fn Session.time_allowed(self) -> Duration {
  if @status.contains("majority") { 1m } else { 2m }
}

// An account is old news, which was checked as it happened. Its reader's own return ends it.
fn without_account(heard: Str) -> Text {
  if not heard.contains("While you were away:") { return heard }
  heard.split_text(" is back.\n").last() else panic("there's always a last part")
}

// Checks that whatever was played for anyone but `typist` was allowed to be.
fn Session.listen(edit self, typist: Who?) {
  now = Clock.monotonic()
  heard = @players.filter_map(player => player.id).map(id => without_account(receive(id)))
  news = heard.first() else ""
  var is_time_up = false
  for line in news.lines() {
    if line == "Time's up." {
      expect now - @asked_at >= @time_allowed() - tick
      is_time_up = true
    }

    [name, verb, ..] = line.words().list() else continue
    is_turn = verb is "passes." | "moves" | "splits" | "merges" | "proposes"
    if (is_turn or verb == "votes") and names.find(name) is some(who) and who != typist {
      is_by_clock = is_time_up and (verb == "passes." or line.ends_with(" votes no."))
      expect is_by_clock or now >= @players[who].safe_until
    }

    if is_turn or name is "Carried." | "Defeated." { (@asked_at, is_time_up) = (now, false) }
  }

  if news.is_empty() { return }
  @news = news
  @look()
}

// Nobody who's connected waits for a rival for longer than the clock, or that rival's minute,
// allows.
fn Session.expect_no_stalling(self) {
  late = Clock.monotonic() - tick
  for who, awaited in @players {
    if not @status.contains(names[who]) { continue }
    expect late <= awaited.safe_until
    for other, waiting in @players {
      if other == who or waiting.id is none { continue }
      expect late - max(@asked_at, waiting.connected_at) <= @time_allowed()
    }
  }
}

fn with_timer(work: fn()) { tasks.cancel_when(work, state.keep_time) }

test "however people come and go, each has their minute, and nobody is kept waiting" (
  steps: List<Step>,
) with Shared = state.new() {
  people = each(2, 3)
  with_timer(() => {
    var session = Session(people)
    for step in steps { session.take_step(step) }
  })
}

test "whatever a rival does over and over, the game goes on" (steps: List<Step>, pause: Pause)
    with Shared = state.new() {
  with_timer(() => {
    var session = Session(2)
    session.take_step(:pass(0))
    for _ in 0..4 {
      for step in [Step.drop(1), Step.wait(pause), Step.rejoin(1)] + steps.first_items(3) {
        session.take_step(step)
      }
    }
  })
}

// Whoever the game is waiting for passes or votes no. If they aren't there, time goes by.
fn Session.play_on(edit self) {
  for who, player in copy @players {
    if player.id is none
        or not (@status.contains(names[who]) or (who == 0 and @status.starts_with(">"))) {
      continue
    }

    majority = text_between(@status, "majority of ", " ") else return @type_line(who, "pass")
    return @type_line(who, "no {majority.trim_suffix(".")}")
  }

  @let_time_pass(tick)
}

fn Session.is_over(self) -> Bool { @status.starts_with("No: no game is being played.") }

type Way = stays | drops | quits | leaves

// A game has at least 18 turns and votes.
data Exit { way: Way, after_steps: Int } where 0 <= after_steps < 18

fn Session.go(edit self, who: Who, way: Way) {
  match way {
    :stays => {}
    :drops => @take_step(:drop(who))
    :quits => @take_step(:quit(who))
    :leaves => {
      send(@players[who].id else return, "leave")
      @go_offline(who, safe_for: 0s)
      @listen(typist: none)
      @look()
    }
  }
}

test "everyone who played and hasn't left gets the result for half an hour, or their newer game" (
  exits: [Exit; 2],
  after_end: [Way; 2],
  plays_again: Bool,
  in_next_game: [Way; 3],
) with Shared = state.new() {
  with_timer(() => {
    var session = Session(3), ways = List.filled(3, Way.stays)
    for steps in 0..Int.max_value() {
      for at, exit in exits {
        if steps != exit.after_steps or session.is_over() { continue }
        session.go(at + 1, exit.way)
        ways[at + 1] = exit.way
      }

      if session.is_over() { break }
      session.play_on()
    }

    [.., coins, "", winner, _] = session.news.lines() else panic("there's no result")
    result = "{coins}\n{winner}\n"
    for at, way in after_end {
      if ways[at + 1] is not :stays { continue }
      session.go(at + 1, way)
      ways[at + 1] = way
    }

    is_in_next_game = ways.map(way => plays_again and way is :stays)
    if plays_again {
      send(session.players[0].id else panic("Ann stayed"), "start")
    }

    for who, way in in_next_game {
      if ways[who] is not :stays { continue }
      session.go(who, way)
      ways[who] = way
    }

    var waited = 0s
    for since_end in [0s, 30m - tick, 30m] {
      _ = tasks.sleep(since_end - waited)
      waited = since_end
      for who, player in session.players {
        // The clock could finish the next game, so its players only ask at once.
        if is_in_next_game[who] and since_end > 0s { continue }
        id = connect()
        send(id, player.rejoin_line)
        reply = receive(id)
        has_place = since_end == 0s
          and (ways[who] is :stays or (is_in_next_game[who] and ways[who] is not :leaves))
        is_owed = ways[who] is not :leaves and not is_in_next_game[who] and since_end < 30m
        back = "{names[who]} is back.\n"
        expect reply.contains(back) == has_place
        expect reply.contains(" is over.") == is_owed
        if is_owed {
          expect reply.ends_with(result + if has_place { back } else { "" })
        }

        hang_up(id)
      }

      for edit player in session.players { hang_up(player.id.take() else continue) }
    }
  })
}

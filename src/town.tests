import random
import tasks
import ./deed { Deed }

const ann = 1
const bob = 2
const cat = 3
const home: Source = 0

test "a vote that comes too late never lands on a computer's next proposal" {
  var town = Town("Mudby", seed: u64(each(0..30)))
  town.join(ann, home, "Ann")
  town.join(bob, home, "Bob")
  town.join(cat, home, "Cat")
  town.run(ann, :start(4))
  town.run(ann, :play(:move_seat(9, 0)))
  town.run(bob, :play(:pass))

  // The computer votes at once, Ann's vote decides it, and then it's the computer's turn.
  town.run(cat, :play(:propose(20)))
  town.run(ann, :vote(true, 20))
  expect town.run(bob, :vote(true, 20)) fails :no_vote
}

// Cat defeats Bob's proposal of 19 while Ann is still being asked, and then it's Cat's turn.
fn defeat_without_ann(seed: Int) -> Town {
  var town = Town("Mudby", seed: u64(seed))
  for (client, name) in [(ann, "Ann"), (bob, "Bob"), (cat, "Cat")] { town.join(client, home, name) }

  town.run(ann, :start(3))
  town.run(ann, :play(:split(0, 1)))
  town.run(bob, :play(:propose(18)))
  town.run(ann, :vote(true, 18))
  town.run(cat, :play(:move_seat(0, 6)))
  town.run(bob, :play(:propose(19)))
  town.run(cat, :vote(false, 19))
  _ = town.take_messages()
  town
}

test "a computer that stands in just after a vote doesn't propose" {
  var town = defeat_without_ann(each(0..40))
  town.leave(cat, each(Parting.all))
  _ = tasks.sleep(60s)
  town.call_time(Clock.monotonic())
  expect not town.take_messages().any(message => message.text.contains(" proposes "))
  expect town.run(ann, :vote(true, 19)) fails :no_vote
  expect town.current_game().council.majority == 18 and town.current_game().mover() == 0
}

test "a computer waits to propose a number until whoever didn't vote on it has typed a turn" {
  has_typed = each(false, true)
  proposals = List.filled_by(20, seed => seed).count(seed => {
    var town = defeat_without_ann(seed)
    town.run(cat, :play(:pass))
    if has_typed { town.run(ann, :play(:pass)) } else { town.take_step(:run_out_of_time) }
    town.leave(cat, :for_now)
    town.take_messages().any(message => message.text == "Cat proposes a majority of 19.")
  })

  expect (proposals > 0) == has_typed
}

test "a game can't be started with fewer places than people, or looked at before it starts" {
  var town = Town("Mudby", seed: 1)
  for client in 1..=4 { town.join(client, home, "P{client}") }

  expect town.run(ann, :start(3)) fails :bad_size
  expect town.run(ann, each(TownCommand.board, :why(0), :preview(:pass))) fails :not_started
  town.run(ann, :start(none))
  expect town.game?.council.leaders == 4
}

// With only three clients, random steps often meet.
type Client = Int where 0 <= it < 3
type AnyBloc = Int where 0 <= it < 9
type Number = Int where 1 <= it <= 20

type Step =
  | join(Client)
  | leave(Client, Parting)
  | rejoin(Client, Leader)
  | start(Client, LeaderCount)
  | move_seat(Client, AnyBloc, AnyBloc)
  | propose(Client, Number)
  | vote(Client, Bool)
  | offer(Client, payee: Client, is_for_vote: Bool)
  | look_around(Client, AnyBloc)
  | guess_key(Client)
  | pass_all
  | run_out_of_time
  | end_hold(Leader)

fn Town.has(self, client: ClientId) -> Bool { @members.any(member => member.client() == client) }

fn Town.is_held(self, leader: Leader) -> Bool {
  @members.get(leader)?.person?.presence is some(:held(_, _))
}

fn Town.run_if_here(edit self, client: ClientId, command: TownCommand) {
  if @has(client) { @run(client, command) }
}

fn Town.take_step(edit self, step: Step) {
  match step {
    :join(client) => if not @has(client) { @join(client, home, "P{client}") }
    :leave(client, parting) => if @has(client) { @leave(client, parting) }
    :rejoin(client, leader) => {
      key = ((@members.get(leader) else return).person else return).key.expose()
      if not @has(client) { _ = @rejoin(client, home, key) }
    }
    :start(client, leaders) => @run_if_here(client, :start(leaders))
    :move_seat(client, from, to) => @run_if_here(client, :play(:move_seat(from, to)))
    :propose(client, majority) => @run_if_here(client, :play(:propose(majority)))
    :vote(client, is_for) => @run_if_here(client, :vote(is_for, @game?.proposal?.majority))
    :offer(client, payee, is_for_vote) => {
      deed: Deed = if is_for_vote {
        :vote(false, @game?.proposal?.majority else 19)
      } else {
        :turn(:pass)
      }

      @run_if_here(client, :offer(Bid { name: "P{payee}", price: 1, deed }))
    }
    :look_around(client, bloc) => for command in [
      TownCommand.say("hi"),
      :board,
      :preview(:pass),
      :why(bloc),
    ] {
      @run_if_here(client, command)
    }
    :guess_key(client) => if not @has(client) { _ = @rejoin(client, home, "0".repeat(32)) }
    :pass_all => for client in 0..3 {
      @run_if_here(client, :play(:pass)) catch _ {}
    }
    :run_out_of_time => {
      @waiting_since = MonotonicTime.distant_past()
      @call_time(Clock.monotonic())
    }
    :end_hold(leader) => if @is_held(leader) {
      edit person = @members[leader].person else panic("only a person's place is held")
      missed = person.presence.missed() else panic("they have an account")
      person.presence = :held(MonotonicTime.distant_past(), missed)
      @call_time(Clock.monotonic())
    }
  }
}

test "whoever comes and goes, a game only waits for people who are there or were just cut off" (
  steps: List<Step>,
) {
  var town = Town("Mudby", seed: 1)
  for step in [Step.join(0), Step.join(1), Step.start(0, 3)] { town.take_step(step) }

  for step in steps {
    town.take_step(step) catch _ { continue }
    if town.game is some(game) and not town.is_deserted() {
      expect town.members.size == game.council.leaders
      expect not game.awaited().is_empty()
      for leader in game.awaited() { expect town.present().has(leader) or town.is_held(leader) }
    }
  }
}

fn Town.question(self) -> (Size, Bool)? {
  @game.map(game => (game.turns_taken, game.proposal is not none))
}

test "nothing that players do puts the clock back, and the clock alone ends a game" (
  steps: List<Step>,
) {
  var town = Town("Mudby", seed: 1)
  leaders = each(3, 5)
  for step in [Step.join(0), Step.join(1), Step.join(2), Step.start(0, leaders)] {
    town.take_step(step)
  }

  for step in steps {
    _ = tasks.sleep(1s)
    before = copy town
    town.take_step(step) catch _ { continue }
    if before.present().size >= 2
        and town.present().size >= 2
        and town.game is not none
        and town.question() == before.question() {
      expect town.waiting_since == before.waiting_since
    }
  }

  // A turn takes two minutes at most, and a vote one more.
  game = copy town.game else return
  if town.present().size < 2 { return }
  for _ in 0..3 * (game.rounds() * game.council.leaders - game.turns_taken) {
    _ = tasks.sleep(1m)
    town.call_time(Clock.monotonic())
  }

  expect town.game is none

  // Only the people who are still there stay for another.
  expect town.members.size == town.present().size
}

// What each client is told in a step, with their own key blanked out, and any refusal.
fn Town.hear_step(edit self, step: Step) -> (List<Message>, Refusal?) {
  var refusal: Refusal? = none
  @take_step(step) catch why { refusal = why }

  var messages = @take_messages()
  for edit message in messages {
    if @members.first_where(member => member.client() == message.client)?.person?.key is some(own) {
      message.text = message.text.replace(own.expose(), "KEY")
    }
  }

  (messages, refusal)
}

test "nothing that a player is told depends on anyone else's key" (steps: List<Step>) {
  // These differ only in the keys that they draw.
  var town = Town("Mudby", seed: 1), twin = Town("Mudby", seed: 1)
  opening: List<Step> = [Step.join(0), Step.join(1), Step.join(2), Step.start(0, each(3, 5))]
  for step in opening + steps {
    expect town.hear_step(step) == twin.hear_step(step)
    expect town.roll() == twin.roll()
  }
}

test "a player who's behind can only miss talk, and who came and went" (steps: List<Step>) {
  var town = Town("Mudby", seed: 1)
  opening: List<Step> = [Step.join(0), Step.join(1), Step.join(2), Step.start(0, each(3, 5))]
  endings = [
    "> hi",
    " has joined.",
    " has left.",
    " A computer stands in.",
    " for a minute.",
    " is back.",
    "Some comings and goings are left out.",
  ]
  for step in opening + steps {
    for message in town.hear_step(step).0 {
      // Whoever rejoins misses nothing of the answer.
      is_answer = step is :rejoin(client, _) and message.client == client
      expect (message.kind is :chatter)
        == (endings.any(ending => message.text.ends_with(ending)) and not is_answer)
    }
  }
}

test "if a minute and the clock have both run out, the earlier one decides" {
  var town = Town("Mudby", seed: 1)
  for step in [Step.join(0), Step.join(1), Step.start(0, 3), Step.move_seat(0, 6, 0)] {
    town.take_step(step)
  }

  (dropped_at, expected) = each((59900ms, "P1 hasn't come back."), (60100ms, "Time's up."))
  _ = tasks.sleep(dropped_at)
  town.leave(1, :cut_off)
  _ = town.take_messages()
  _ = tasks.sleep(60500ms)
  town.call_time(Clock.monotonic())
  expect town.take_messages()[0].text.starts_with(expected)
  expect not town.is_overdue()
}

test "rejoining just after the minute, before time is called, gains no time" {
  var town = Town("Mudby", seed: 1)
  for step in [Step.join(0), Step.join(1), Step.start(0, 3), Step.move_seat(0, 6, 0)] {
    town.take_step(step)
  }

  for _ in 0..2 {
    town.take_step(:leave(1, :cut_off))
    _ = tasks.sleep(60500ms)
    town.take_step(:rejoin(1, 1))
  }

  town.call_time(Clock.monotonic())
  expect town.take_messages().any(message => message.text == "P1 passes.")
}

test "a computer can be made an offer by its name" {
  var town = Town("Mudby", seed: 1)
  town.join(ann, home, "Ann")
  town.run(ann, :start(3))
  while town.current_game().finances.purses[0] == 0 or town.current_game().proposal is not none {
    majority = town.current_game().proposal?.majority
    town.run(ann, if majority is none { :play(:pass) } else { :vote(false, majority) })
  }

  _ = town.take_messages()
  town.run(ann, :offer(Bid { name: "bot-mabel", price: 1, deed: :turn(:pass) }))
  expect town.take_messages().map(message => message.text)
    == ["Ann offers Bot-Mabel 1 coin for pass."]
}

// ## Accounts

// Client 0 never goes. Nor do they look around, so all they hear is prompts and what happens.
fn any_step(edit rng: random.Rng) -> Step {
  (anyone, other) = (rng.below(3), rng.between(1, 2))
  match rng.below(16) {
    0 | 1 => :leave(other, if rng.chance(0.5) { :for_now } else { :cut_off })
    2 => :rejoin(other, other)
    3 => :end_hold(other)
    4 => :look_around(other, 0)
    5 => :move_seat(anyone, 3 * rng.below(3), 3 * rng.below(3))
    6 | 7 => :propose(anyone, rng.between(14, 20))
    8 | 9 => :vote(anyone, rng.chance(0.5))
    10 | 11 => :offer(anyone, rng.below(3), rng.chance(0.5))
    12 => :run_out_of_time
    else => :pass_all
  }
}

fn texts_for(client: ClientId, messages: [Message]) -> List<Text> {
  messages.filter(message => message.client == client).map(message => message.text)
}

// What this leader would have been told in a step, going by what client 0 was.
fn Town.as_told_to(self, leader: Leader, messages: [Message]) -> List<Text> {
  var told = texts_for(0, messages)
  told.retain(
    text => not text.contains("Waiting for")
      and not text.lines().any(line => line.starts_with("> "))
  )
  if told.find_where(text => text.contains("== Payout")) is some(at) {
    report = @current_game().last_report else panic("a round was paid")
    told[at + 1] = explain.changes_for(leader, report.before, report.after)
  }

  told
}

// A slow model of Missed. It keeps all that was missed, and only then cuts it at a round's heading.
fn plain_account(missed: [Text]) -> List<Text> {
  if missed.is_empty() { return [] }
  headings = List.filled_by(missed.size, at => at).filter(at => missed[at].contains("== Round "))
  [.., last_round, _] = headings else return ["While you were away:\n{missed.join("\n")}"]
  [
    "While you were away:\nEarlier rounds are left out.\n{missed[last_round..].join("\n").trim_start()}",
  ]
}

test "an account is just what someone who stayed was told, with the player's own examples" (
  seed: u32,
) {
  var town = Town("Mudby", seed: u64(seed)), rng = random.new(u64(seed))
  for step in [Step.join(0), Step.join(1), Step.join(2), Step.start(0, each(3, 4))] {
    _ = town.hear_step(step)
  }

  var away = Map<Leader, List<Text>>()
  loop {
    _ = tasks.sleep(30s)  // Nobody's ration runs out, so everyone is told the same.
    step = any_step(edit rng)
    was_here = town.present()
    messages = town.hear_step(step).0
    if town.game is none { break }
    if step is :rejoin(client, leader) and away.swap_remove(leader) is some(missed) {
      expected = plain_account(missed) + ["P{leader} is back."]
      expect texts_for(client, messages).first_items(expected.size) == expected
    }

    for leader in away.keys() { away[leader] += town.as_told_to(leader, messages) }

    // The first thing that's told is the notice of their going.
    if step is :leave(leader, _) and was_here.has(leader) {
      away[leader] = copy town.as_told_to(leader, messages)[1..]
    }
  }
}

// ## Late votes

// People mostly play on, and propose the numbers that computers like. Client 0 never votes in time.
fn any_voting_step(edit rng: random.Rng) -> Step {
  anyone = rng.below(3)
  match rng.below(16) {
    0 => :leave(rng.between(1, 2), if rng.chance(0.7) { :for_now } else { :cut_off })
    1 | 2 => :rejoin(anyone, anyone)
    3 => :end_hold(anyone)
    4 if rng.chance(0.2) => :run_out_of_time
    5 | 6 => :move_seat(anyone, 3 * rng.below(3), 3 * rng.below(3))
    7..=11 => :propose(anyone, rng.between(18, 20))
    else => :vote(rng.between(1, 2), rng.chance(0.5))
  }
}

// This goes only by what people type and read. Client 0 never goes, so they hear every turn.
test "no computer proposes straight after a vote, or where a late vote could land" (seed: u32) {
  var town = Town("Mudby", seed: u64(seed)), rng = random.new(u64(seed))
  for step in [Step.join(0), Step.join(1), Step.join(2), Step.start(0, each(3, 4))] {
    _ = town.hear_step(step)
  }

  // For each client, the majorities that they were asked about, and may be answering.
  var owed = List.filled(3, Set<Int>()), was_asked = false
  while town.game is not none {
    step = any_voting_step(edit rng)
    open = town.game?.proposal?.majority
    (messages, refusal) = town.hear_step(step)
    var typed_turn: Text? = none
    match step {
      :leave(client, _) => owed[client] = Set()
      :vote(client, _) if refusal is none and town.has(client) =>
        _ = owed[client].swap_remove(open else panic("it was counted"))
      :move_seat(client, _, _) | :propose(client, _) if refusal is none and town.has(client) => {
        owed[client] = Set()
        typed_turn = "P{client}"
      }
      else => {}
    }

    for message in messages {
      if message.text.cut_text("> A majority of ").1?.cut(' ').0.to_int() is some(majority) {
        _ = owed[message.client].add(majority)
        was_asked = true
      }

      [name, verb, ..] = message.text.words().list() else continue
      if message.client != 0 { continue }
      if verb == "proposes" and typed_turn != name {
        expect not was_asked
        expect not owed.any(numbers => numbers.any(number => message.text.ends_with(" {number}.")))
      }

      if verb is "passes." | "moves" | "splits" | "merges" | "proposes" {
        (was_asked, typed_turn) = (false, none)
      }
    }
  }
}

// A town: the people on its council, their game, and what each of them is told.
import random
import ./blocs { Leader, LeaderCount }
import ./computer
import ./explain
import ./game { Event, Game }
import ./outboxes { ClientId }
import ./protocol { Name, TownCommand }
import ./refusal { Refusal }
import ./view

const turn_time = 2m
const vote_time = 1m

// No person's name has a hyphen.
const computer_names: List<Text> = ["Bot-Mabel", "Bot-Cyril", "Bot-Edna", "Bot-Percy"]

pub data Message { client: ClientId, text: Text }

// A computer plays for any member that has no client.
data Member { name: Text, client: ClientId? }

// Stands for what the game is waiting for, so that it's only asked once.
data Question { turn: Size, is_vote: Bool }

pub type Town {
  name: Text,
  members: List<Member> = [],  // During a game, there's one for each leader.
  game: Game? = none,
  asked: Question? = none,
  deadline: MonotonicTime = MonotonicTime.distant_future(),  // For an answer to `asked`.
  rng: random.Rng,
  unsent: List<Message> = [],
} where members.size <= blocs.max_leaders

pub fn Town.new(name: Str, seed: u64) -> Town { Town { name, rng: random.new(seed) } }

pub fn Town.is_open(self) -> Bool { @game is none and @members.size < blocs.max_leaders }

pub fn Town.is_deserted(self) -> Bool { @present().is_empty() }

pub fn Town.roll(self) -> Text { @names().join(", ") }

fn Town.names(self) -> List<Text> { @members.map(member => member.name) }

// The members whose players are connected.
fn Town.present(self) -> List<Leader> {
  List
    .filled_by(@members.size, at => Leader(at))
    .filter(leader => @members[leader].client is not none)
}

fn Town.leader_at(self, client: ClientId) -> Leader {
  @members.find_where(member => member.client == client) else panic("the client is in this town")
}

// ## Coming and going

pub fn Town.join(edit self, client: ClientId, name: Name) {
  if @game is not none { fail Refusal.already_started }
  if not @is_open() { fail Refusal.town_is_full }
  if @members.any(member => member.name.equals_no_case_ascii(name)) { fail Refusal.name_is_taken }

  @announce("{name} has joined.")
  @members.push(Member { name, client })
  @tell(@leader_at(client), "Welcome to {@name}, {name}. On the council: {@roll()}.")
  @tell(@leader_at(client), "Others can come with: join {@name} NAME")
  @tell(@leader_at(client), "Type start when everyone's here. Computers take any empty places.")
}

pub fn Town.leave(edit self, client: ClientId) {
  leader = @leader_at(client)
  if @game is none {
    member = @members.remove(leader)
    return @announce("{member.name} has left.")
  }

  @members[leader].client = none
  @announce("{@members[leader].name} has left. A computer takes over.")
  @carry_on()
}

// ## Commands

pub fn Town.run(edit self, client: ClientId, command: TownCommand) {
  leader = @leader_at(client)
  match command {
    :say(words) => @announce("<{@members[leader].name}> {words}")
    :start(leaders) => @start(leaders else max(@members.size, blocs.min_leaders))
    :board => @tell(leader, view.board(@names(), @game else fail Refusal.not_started))
    :why(bloc) => @tell(leader, explain.why(@game else fail Refusal.not_started, bloc))
    :preview(action) => {
      @tell(leader, view.preview(@names(), @game else fail Refusal.not_started, leader, action))
    }
    :play(action) => @play(game => game.play(leader, action))
    :vote(is_for) => @play(game => game.vote(leader, is_for))
  }
}

fn Town.start(edit self, leaders: LeaderCount) {
  if @game is not none { fail Refusal.already_started }
  if leaders < @members.size { fail Refusal.bad_size }
  for name in computer_names[..leaders - @members.size] {
    @members.push(Member { name, client: none })
  }

  game = Game(leaders)
  @announce("\nThe council of {@name} is in session.")
  @announce(view.balance(@names(), game.council, game.council))
  @announce("Put try before a move to see what it would do. Type help for examples.")
  @announce("\n{view.round_heading(@names(), game)}")
  @game = game
  @carry_on()
}

fn Town.play(edit self, step: fn(edit Game) -> List<Event> fails Refusal) {
  edit game = @game else fail Refusal.not_started
  events = step(edit game)
  @report(events)
  @carry_on()
}

// ## Keeping the game going

// Has the computers play until a person is needed or the game is over.
fn Town.carry_on(edit self) {
  while not @is_deserted() {
    edit game = @game else return
    if game.is_over() { return @finish() }
    leader = game.awaited().first_where(each => @members[each].client is none) else return @ask()
    events = computer.act(edit game, leader, edit @rng) catch _ {
      panic("a computer's play is legal")
    }

    @report(events)
  }
}

fn Town.current_game(self) -> read Game { @game else panic("a game is being played") }

fn Town.ask(edit self) {
  game = copy @current_game()
  question = Question { turn: game.turns_taken, is_vote: game.proposal is not none }
  if @asked == question { return }
  @asked = question
  @deadline = Clock.monotonic() + if question.is_vote { vote_time } else { turn_time }

  for leader in @present() { @tell(leader, view.prompt(@names(), game, leader)) }
}

fn Town.report(edit self, events: [Event]) {
  game = copy @current_game()
  for event in events {
    @announce(view.event(@names(), event))
    if event is :paid(report) {
      for leader in @present() {
        @tell(leader, explain.changes_for(leader, report.before, report.after))
      }

      @announce(view.purses(@names(), game))
      if not game.is_over() { @announce("\n{view.round_heading(@names(), game)}") }
    }
  }
}

// The people stay, so that they can play again.
fn Town.finish(edit self) {
  @announce("\n{view.result(@names(), @current_game())}")
  @announce("Type start to play again, or leave.")
  @game = none
  @asked = none
  @members.retain(member => member.client is not none)
}

// ## The clock

// Someone who's alone with the computers keeps nobody waiting, and may think for as long as they
// like.
fn Town.is_clock_running(self) -> Bool { @game is not none and @present().size >= 2 }

pub fn Town.is_overdue(self) -> Bool { Clock.monotonic() >= @deadline and @is_clock_running() }

// If time is up, a late turn is a pass, and a late vote is a no.
pub fn Town.call_time(edit self) {
  if not @is_overdue() { return }
  @announce("Time's up.")
  for leader in @current_game().awaited() {
    edit game = @game else panic("a game is being played")
    events = {
      if game.proposal is none { game.play(leader, :pass) } else { game.vote(leader, false) }
    } catch _ {
      panic("the game is waiting for this leader")
    }

    is_settled = game.proposal is none
    @report(events)
    if is_settled { break }
  }

  @carry_on()
}

// ## Messages

pub fn Town.take_messages(edit self) -> List<Message> { replace(edit @unsent, []) }

fn Town.tell(edit self, leader: Leader, text: Str) {
  if @members[leader].client is some(client) { @unsent.push(Message { client, text }) }
}

fn Town.announce(edit self, text: Str) {
  for leader in @present() { @tell(leader, text) }
}

// A town: the people on its council, their game, and what each of them is told.
import random
import ./blocs { Leader, LeaderCount }
import ./clients { ClientId, Source }
import ./computer
import ./deed { Offer }
import ./ending { Ending }
import ./explain
import ./game { Event, Game }
import ./keys { Key }
import ./member { Member, Parting, Person }
import ./missed { Missed }
import ./outboxes { MessageKind }
import ./protocol { Bid, Name, TownCommand }
import ./questions { Ballot, Question, Questions }
import ./rations { Rations }
import ./refusal { Refusal }
import ./view

const turn_time = 2m
const vote_time = 1m
const time_to_return = 30m  // How long a game is kept once everyone has lost their connection.

// No person's name has a hyphen.
const computer_names: List<Text> = ["Bot-Mabel", "Bot-Cyril", "Bot-Edna", "Bot-Percy"]

pub data Message { client: ClientId, text: Text, kind: MessageKind }

pub type Town {
  name: Text,
  members: List<Member> = [],  // During a game, there's one for each leader.
  game: Game? = none,
  questions: Questions = Questions(),
  waiting_since: MonotonicTime = MonotonicTime.distant_past(),  // For an answer.
  pub readonly deserted_since: MonotonicTime = MonotonicTime.distant_past(),
  rng: random.Rng,
  rations: Rations,
  unsent: List<Message> = [],
  ending: Ending? = none,  // Of a game that has just finished, until it's taken.
} where members.size <= blocs.max_leaders
  // **Places.** During a game, only a key gets anyone a place, and nobody's key is changed for
  // another.
  claim every method except [rejoin] {
    if old @game is not none and @game is not none { keeps_places(old @members, @members) }
  }
  // Nobody loses their place or their key, except by leaving.
  claim every method except [leave, rejoin] {
    if old @game is not none and @game is not none { same_but_for_holds(old @members, @members) }
  }
  // **Holds.** Only time or a return ends one.
  claim every method except [leave, rejoin, call_time, end_holds] {
    if old @game is not none and @game is not none { same_but_for_missed(old @members, @members) }
  }

spec fn key_of(member: Member) -> Key? { member.person?.key }

spec fn client_of(member: Member) -> ClientId? {
  if member.person?.presence is some(:connected(client)) { client } else { none }
}

spec fn hold_of(member: Member) -> MonotonicTime? {
  if member.person?.presence is some(:held(until, _)) { until } else { none }
}

spec fn missed_by(member: Member) -> Missed? {
  if member.person?.presence is some(:held(_, missed) | :away(missed)) { missed } else { none }
}

spec fn client_at(members: [Member], leader: Leader) -> ClientId? {
  if members.get(leader) is some(member) { client_of(member) } else { none }
}

spec fn hold_at(members: [Member], leader: Leader) -> MonotonicTime? {
  if members.get(leader) is some(member) { hold_of(member) } else { none }
}

// Whether a computer may play for this leader.
spec fn is_vacant(members: [Member], leader: Leader) -> Bool {
  client_at(members, leader) is none and hold_at(members, leader) is none
}

// The same, once any hold that's over by that time has been ended.
spec fn is_vacant_by(members: [Member], leader: Int, now: MonotonicTime) -> Bool {
  if members.get(leader) is some(member) {
    client_of(member) is none and if hold_of(member) is some(until) { until <= now }
  }
}

// Only their hold, and what's in their account, may differ.
spec fn is_same_holder(was: Member, now: Member) -> Bool {
  now.name == was.name and client_of(now) == client_of(was) and match (was.person, now.person) {
    (some(before), some(after)) => after == Person { ..before, presence: after.presence }
    (none, none) => true
    else => false
  }
}

// Only what's in their account may differ.
spec fn is_same_place(was: Member, now: Member) -> Bool {
  is_same_holder(was, now) and hold_of(now) == hold_of(was)
}

// Whether `now` is the same person, on this connection.
spec fn is_back(was: Member, now: Member, client: ClientId, source: Source) -> Bool {
  now.name == was.name
    and was.person is some(person)
    and now.person == Person { ..person, source, presence: :connected(client) }
}

spec fn same_but_for_missed(was: [Member], now: [Member]) -> Bool {
  now.size == was.size and every at, member in now { is_same_place(was[at], member) }
}

spec fn same_but_for_holds(was: [Member], now: [Member]) -> Bool {
  now.size == was.size and every at, member in now { is_same_holder(was[at], member) }
}

spec fn frees_only_vacant(was: [Member], after: [Member], now: MonotonicTime) -> Bool {
  after.size == was.size and every at, member in after {
    is_same_place(was[at], member)
      or (is_vacant_by(was, at, now)
        and is_same_holder(was[at], member)
        and hold_of(member) is none)
  }
}

spec fn keeps_places(was: [Member], now: [Member]) -> Bool {
  now.size == was.size and every at, member in now {
    (client_of(member) is none or client_of(member) == client_of(was[at]))
      and (key_of(member) is none or key_of(member) == key_of(was[at]))
  }
}

pub fn Town.new(name: Str, seed: u64) -> Town {
  Town { name, rng: random.new(seed), rations: Rations(Clock.monotonic()) }
}

pub fn Town.is_open(self) -> Bool { @game is none and @members.size < blocs.max_leaders }

pub fn Town.has_game(self) -> Bool { @game is not none }

pub fn Town.has_place_for(self, key: Str) -> Bool { @leader_with(key) is not none }

pub fn Town.key_of(self, client: ClientId) -> Key { @person(@leader_at(client)).key }

pub fn Town.is_deserted(self) -> Bool { not @members.any(member => member.is_connected()) }

pub fn Town.is_abandoned(self) -> Bool {
  @is_deserted()
    and (@members.all(member => member.person is none)
      or Clock.monotonic() - @deserted_since >= time_to_return)
}

// The addresses of those who can rejoin.
pub fn Town.sources(self) -> Set<Source> {
  Set.of(@members.filter_map(member => member.person?.source))
}

pub fn Town.roll(self) -> Text { @names().join(", ") }

fn Town.names(self) -> List<Text> { @members.map(member => member.name) }

// The members whose players are connected.
fn Town.present(self) -> List<Leader> {
  List.filled_by(@members.size, at => Leader(at)).filter(leader => @members[leader].is_connected())
}

fn Town.leader_at(self, client: ClientId) -> Leader {
  @members.find_where(member => member.client() == client) else panic("the client is in this town")
}

fn Town.leader_with(self, key: Str) -> Leader? {
  try @members.find_where(member => member.person is some(person) and person.key.matches(key))
}

fn Town.person(self, leader: Leader) -> read Person {
  @members[leader].person else panic("this leader is a person")
}

// ## Coming and going

// Tells the others that someone has come or gone, as far as that person's ration allows.
fn Town.announce_trip(edit self, traveler: Leader, text: Str) {
  claim same_but_for_missed(old @members, @members)
  claim @members.get(traveler) == (old @members).get(traveler)

  match @rations.spend_on_trip(@person(traveler).ration, Clock.monotonic()) {
    :told => @announce(text, :chatter, skipping: traveler)
    :left_out(to_warn) => for leader in 0..@members.size {
      if leader != traveler
          and @members[leader].person?.ration is some(ration)
          and to_warn.has(ration) {
        @inform(leader, "Some comings and goings are left out.", :chatter)
      }
    }
  }
}

pub fn Town.join(edit self, client: ClientId, source: Source, name: Name) {
  if @game is not none { fail Refusal.already_started }
  if not @is_open() { fail Refusal.town_is_full }
  if @members.any(member => member.name.equals_no_case_ascii(name)) { fail Refusal.name_is_taken }

  taken = @members.filter_map(member => member.person?.ration)
  ration = @rations.assign(taken, source, Clock.monotonic())
  person = Person { key: Key(), source, ration, presence: :connected(client) }
  @members.push(Member { name, person })

  leader = @leader_at(client)
  @announce_trip(leader, "{name} has joined.")
  @tell(leader, "Welcome to {@name}, {name}. On the council: {@roll()}.")
  @tell(leader, "Others can come with: join {@name} NAME")
  @tell(leader, "Type start when everyone's here. Computers take any empty places.")
}

// During a game, a computer plays on for whoever chose to go, unless nobody's left to watch.
pub fn Town.leave(edit self, client: ClientId, parting: Parting) {
  // **Places.** Nobody else's is touched, and someone who's only cut off keeps their key.
  claim if @game is not none {
    every at, had in old @members {
      @members.get(at) is some(now)
        and (client_of(had) == client or is_same_place(had, now))
        and (parting is :for_good or key_of(now) == key_of(had))
    }
  }

  // **Holds.** Someone who's cut off has a minute, and anyone else who goes has none.
  claim if @game is not none {
    any at, had in old @members {
      client_of(had) == client and client_of(@members[at]) is none and match hold_of(@members[at]) {
        some(until) => parting is :cut_off
          and any Clock.monotonic() returned now { until == now + 60s }
        none => parting is not :cut_off
      }
    }
  }

  // **Accounts.** Whoever may come back has one, and it's empty until play goes on without them.
  claim before Town.carry_on(town) {
    any at, had in old @members {
      client_of(had) == client and match missed_by(town.members[at]) {
        some(missed) => parting is not :for_good and missed.is_new()
        none => parting is :for_good
      }
    }
  }

  claim before computer.act(_, leader) {
    hold_at(old @members, leader) is none
      and if client_at(old @members, leader) is some(owner) {
        owner == client and parting is not :cut_off
      }
  }

  leader = @leader_at(client)
  name = @members[leader].name
  if @game is none {
    @announce_trip(leader, "{name} has left.")
    _ = @members.remove(leader)
    return
  }

  @members[leader].go(parting)
  match parting {
    :for_good => @announce("{name} has left. A computer takes over.")
    :for_now => @announce_trip(leader, "{name} has gone offline. A computer stands in.")
    :cut_off => @announce_trip(
      leader,
      "{name} has gone offline. No computer will play for them for a minute.",
    )
  }

  if @is_deserted() { @deserted_since = Clock.monotonic() }
  @carry_on()
}

// Returns the client that had this place until now, since a dead connection can take a while to
// end.
pub fn Town.rejoin(edit self, client: ClientId, source: Source, key: Str) -> ClientId? {
  // **Places.** A key always works, and is good for its own place alone.
  claim succeeds == any member in old @members { key_of(member) is some(own) and own.matches(key) }
  claim if succeeds {
    any member in @members { client_of(member) == client }
  }

  claim if fails { @members == old @members }
  claim if @game is not none {
    @members.size == (old @members).size and every at, had in old @members {
      is_same_place(had, @members[at])
        or (key_of(had) is some(own)
          and own.matches(key)
          and is_back(had, @members[at], client, source))
    }
  }

  // **Accounts.** The place's own goes to the new connection before anything else does.
  claim before Town.inform(town) {
    any at, had in old @members {
      key_of(had) is some(own)
        and own.matches(key)
        and client_of(town.members[at]) == client
        and if missed_by(had)?.account() returns some(text) {
          town.unsent.get((old @unsent).size) == Message { client, text, kind: :news }
        }
    }
  }

  // **Holds.** One player's return lets no computer in for another.
  claim before computer.act(_, leader) { is_vacant(old @members, leader) }

  leader = @leader_with(key) else fail Refusal.bad_key
  @resume_clock()
  was = @members[leader].come_back(client, source)
  if was.missed()?.account() is some(account) { @tell(leader, account) }

  // This marks the end of their account, so they get it however long that is.
  name = @members[leader].name
  @inform(leader, "{name} is back.")
  @announce_trip(leader, "{name} is back.")
  if @game is some(game) { @tell(leader, view.board(@names(), game, leader)) }
  @carry_on()
  was.client()
}

// ## Commands

pub fn Town.run(edit self, client: ClientId, command: TownCommand) {
  // **Own place.** A command never plays or votes for anyone else who's connected, and for its
  // sender, only as they typed it.
  claim before Game.play(_, leader, action) {
    if client_at(old @members, leader) is some(owner) {
      owner == client and command == :play(action)
    }
  }

  claim before Game.vote(_, leader, is_for, named) {
    if client_at(old @members, leader) is some(owner) {
      owner == client and command == :vote(is_for, named)
    }
  }

  // **Holds.** Nor does it for anyone whose place is held.
  claim before Game.play(_, leader, _) { hold_at(old @members, leader) is none }
  claim before Game.vote(_, leader, _) { hold_at(old @members, leader) is none }

  // **Own purse.** An offer is only ever made by its payer, on the terms that they typed.
  claim before Game.make_offer(_, offer) {
    client_at(old @members, offer.payer) == client
      and command is :offer(bid) | :preview_offer(bid)
      and (offer.price, offer.deed) == (bid.price, bid.deed)
      and (old @members)[offer.payee].name.equals_no_case_ascii(bid.name)
  }

  // An offer doesn't put the clock back, and trying one changes nothing.
  claim if command is :offer(_) {
    @waiting_since == old @waiting_since and @questions == old @questions
  }

  claim if command is :preview_offer(_) { identical(self, Town { ..old self, unsent: @unsent }) }

  // **Accounts.** Nothing that's only shown to the sender gets into one.
  claim if command is :board | :why(_) | :preview(_) { @members == old @members }

  // A turn or a vote is always put to the game, which alone can refuse it.
  claim if old @game is not none and command is :play(_) {
    any Game.play(_, leader, _) returned _ {
      succeeds and client_at(old @members, leader) == client
    } or any Game.play(_, leader, _) failed { fails and client_at(old @members, leader) == client }
  }

  claim if old @game is not none and command is :vote(_, _) {
    any Game.vote(_, leader, _) returned _ {
      succeeds and client_at(old @members, leader) == client
    } or any Game.vote(_, leader, _) failed { fails and client_at(old @members, leader) == client }
  }

  leader = @leader_at(client)
  match command {
    :say(words) => {
      line = "<{@members[leader].name}> {words}"
      @rations.spend_on_talk(@person(leader).ration, line.size + 1, Clock.monotonic())
      @announce(line, :chatter)
    }
    :start(leaders) => @start(leaders else max(@members.size, blocs.min_leaders))
    :board => @tell(leader, view.board(@names(), @game else fail Refusal.not_started, leader))
    :why(bloc) => @tell(leader, explain.why(@game else fail Refusal.not_started, bloc))
    :preview(action) => {
      @tell(leader, view.preview(@names(), @game else fail Refusal.not_started, leader, action))
    }
    :play(action) => @play(leader, game => game.play(leader, action))
    :vote(is_for, named) => @play(leader, game => game.vote(leader, is_for, named))
    :offer(bid) => @make_offer(leader, bid)
    :preview_offer(bid) => {
      offer = @offer_from(leader, bid)
      @tell(leader, view.preview_offer(@names(), @game else fail Refusal.not_started, offer))
    }
  }
}

fn Town.make_offer(edit self, payer: Leader, bid: Bid) {
  offer = @offer_from(payer, bid)
  edit game = @game else fail Refusal.not_started
  event = game.make_offer(offer)
  @report([event])
}

fn Town.offer_from(self, payer: Leader, bid: Bid) -> Offer {
  payee = @members.find_where(member => member.name.equals_no_case_ascii(bid.name))
    else fail Refusal.no_such_leader
  Offer { payer, payee, price: bid.price, deed: bid.deed }
}

fn Town.start(edit self, leaders: LeaderCount) {
  // A game that's being played is never started over.
  claim if old @game is not none { fails and self == old self }

  if @game is not none { fail Refusal.already_started }
  if leaders < @members.size { fail Refusal.bad_size }
  for name in computer_names[..leaders - @members.size] { @members.push(Member { name }) }

  game = Game(leaders)
  @announce("\nThe council of {@name} is in session.")
  for leader in @present() { @tell_key(leader) }

  @announce(view.balance(@names(), game.council, game.council))
  @announce("Put try before a move to see what it would do. Type help for examples.")
  @announce("\n{view.round_heading(@names(), game)}")
  @game = game
  @carry_on()
}

// This is the only function that may put a key into words.
fn Town.tell_key(edit self, leader: Leader) {
  // **Keys.** It tells that leader their own key, and nothing to anyone else.
  claim before Key.expose(key) { key == key_of((old @members)[leader]) }
  claim identical(self, Town { ..old self, unsent: @unsent })
  claim every message in @unsent {
    (old @unsent).has(message) or message.client == client_of(@members[leader])
  }

  key = copy @person(leader).key
  @tell(leader, "If you're cut off, come back with: rejoin {@name} {key.expose()}")
}

fn Town.play(edit self, leader: Leader, step: fn(edit Game) -> List<Event> fails Refusal) {
  edit game = @game else fail Refusal.not_started
  voted_on = game.proposal?.majority
  events = step(edit game)
  match voted_on {
    some(majority) => @questions.note_vote(Ballot { voter: @members[leader].name, majority })
    none => @questions.note_turn(@members[leader].name)
  }

  @report(events)
  @carry_on()
}

// ## Keeping the game going

// Has the computers play until a person is needed or the game is over.
fn Town.carry_on(edit self) {
  claim if @game is not none {
    old @game is not none and same_but_for_missed(old @members, @members)
  }

  claim every member in old @members { client_of(member) is none or @members.has(member) }

  // A computer never plays or votes for someone who's connected, or whose place is held.
  claim before Game.play(_, leader, _) { old @game is not none and is_vacant(old @members, leader) }
  claim before Game.vote(_, leader, _) { old @game is not none and is_vacant(old @members, leader) }
  claim before computer.act(_, leader) { old @game is not none and is_vacant(old @members, leader) }

  // **Late votes.** It never proposes on the turn after a vote that people were asked about, nor a
  // majority on which someone who's connected has yet to answer.
  claim before Game.play(game, _, action) {
    if action is :propose(majority) {
      (old @questions).latest_vote_turn != game.turns_taken - 1 and every member in old @members {
        client_of(member) is none or every ballot in (old @questions).unanswered {
          ballot.voter != member.name or ballot.majority != majority
        }
      }
    }
  }

  // **No stalling.** A game that anyone's connected to only waits for such people.
  claim if @game is some(game) and @members.any(member => client_of(member) is not none) {
    not game.is_over()
      and game.awaited().all(
        leader => client_of(@members[leader]) is not none or hold_of(@members[leader]) is not none
      )
  }

  while not @is_deserted() {
    invariant same_but_for_missed(old @members, @members)
      and (@game is none or old @game is not none)
      and @questions == old @questions

    edit game = @game else return
    if game.is_over() { return @finish() }
    leader = game.awaited().first_where(each => not @members[each].is_playing()) else return @ask()

    playing = @members.filter(each => each.is_playing()).map(each => each.name)
    ban = @questions.ban_for(game.turns_taken, playing)
    events = computer.act(edit game, leader, edit @rng, ban) catch _ {
      panic("a computer's play is legal")
    }

    @report(events)
  }
}

fn Town.current_game(self) -> read Game { @game else panic("a game is being played") }

// Each question is asked just once, however often this is called.
fn Town.ask(edit self) {
  // **Accounts.** No prompt gets into one.
  claim @members == old @members

  game = copy @current_game()
  question = Question { turn: game.turns_taken, majority: game.proposal?.majority }
  if @questions.latest == question { return }
  @questions.ask(question, game.awaited().map(leader => @members[leader].name))
  @waiting_since = Clock.monotonic()
  for leader in @present() { @tell(leader, view.prompt(@names(), game, leader)) }
}

fn Town.report(edit self, events: [Event]) {
  claim same_but_for_missed(old @members, @members)

  game = copy @current_game()
  for event in events {
    @announce(view.event(@names(), event))
    if event is :paid(report) {
      for leader in 0..@members.size {
        if @members[leader].person is none { continue }
        @inform(leader, explain.changes_for(leader, report.before, report.after))
      }

      @announce(view.purses(@names(), game))
      if not game.is_over() { @begin_round(view.round_heading(@names(), game)) }
    }
  }
}

fn Town.begin_round(edit self, heading: Str) {
  @rations.begin_round()
  @announce("\n{heading}")
  for edit member in @members {
    if edit member.missed() is some(missed) { missed.begin_round(heading) }
  }
}

// The people stay, so that they can play again.
fn Town.finish(edit self) {
  // **Results.** It's kept under the key of everyone who still has one, and no other.
  claim @ending is some(ending) and every key: Key {
    ending.keys.has(key) == any member in old @members { key_of(member) == key }
  }

  // Everyone who's connected stays, just as they were.
  claim every member in old @members { client_of(member) is none or @members.has(member) }

  outcome = view.result(@names(), @current_game())
  @ending = Ending(
    "Your game in {@name} is over.\n{view.purses(@names(), @current_game())}\n{outcome}",
    @members.filter_map(member => member.person?.key),
    Clock.monotonic(),
  )

  @announce("\n{outcome}")
  @announce("Type start to play again, or leave.")
  @game = none
  @members.retain(member => member.is_connected())
  @questions.end_game(@names())
}

pub fn Town.take_ending(edit self) -> Ending? { @ending.take() }

// ## The clock

// Someone who's alone with the computers keeps nobody waiting, and may think for as long as they
// like.
fn Town.has_clock(self) -> Bool {
  @game is not none and @members.count(member => member.is_playing()) >= 2
}

// When the turn or the vote has to be over.
fn Town.deadline(self) -> MonotonicTime {
  if @is_deserted() or not @has_clock() { return MonotonicTime.distant_future() }
  @waiting_since + if @current_game().proposal is none { turn_time } else { vote_time }
}

// Call this just before someone rejoins. Nobody can gain time that way while there's a clock, but a
// pause doesn't use any up.
fn Town.resume_clock(edit self) {
  if not @has_clock() {
    @waiting_since = Clock.monotonic()
  } else if @is_deserted() {
    @waiting_since += Clock.monotonic() - @deserted_since
  }
}

pub fn Town.is_overdue(self) -> Bool {
  now = Clock.monotonic()
  @is_abandoned() or @deadline() <= now or @members.any(member => member.is_hold_over(now))
}

pub fn Town.call_time(edit self, now: MonotonicTime) {
  // For someone who's connected, or still within their minute, it only passes or votes no.
  claim before Game.play(_, leader, action) {
    action is :pass or is_vacant_by(old @members, leader, now)
  }

  claim before Game.vote(_, leader, is_for) {
    not is_for or is_vacant_by(old @members, leader, now)
  }

  // **Holds.** None ends early, and until it ends, no computer stands in.
  claim before computer.act(_, leader) { is_vacant_by(old @members, leader, now) }
  claim if @game is not none {
    old @game is not none and frees_only_vacant(old @members, @members, now)
  }

  // A hold and the clock may both have run out since the last call, so take them in that order.
  @end_holds(min(now, @deadline()))
  if @deadline() <= now {
    @close_question()
    @end_holds(now)
  }
}

fn Town.end_holds(edit self, now: MonotonicTime) {
  claim before Game.play(_, leader, _) {
    old @game is not none and is_vacant_by(old @members, leader, now)
  }

  claim before Game.vote(_, leader, _) {
    old @game is not none and is_vacant_by(old @members, leader, now)
  }

  claim before computer.act(_, leader) {
    old @game is not none and is_vacant_by(old @members, leader, now)
  }

  claim if @game is not none {
    old @game is not none and frees_only_vacant(old @members, @members, now)
  }

  for leader in 0..@members.size {
    invariant frees_only_vacant(old @members, @members, now)

    if not @members[leader].is_hold_over(now) { continue }
    @members[leader].end_hold()
    @announce("{@members[leader].name} hasn't come back. A computer stands in.", :chatter)
  }

  @carry_on()
}

// A late turn is a pass, and a late vote is a no.
fn Town.close_question(edit self) {
  claim before Game.play(_, leader, action) { action is :pass or is_vacant(old @members, leader) }
  claim before Game.vote(_, leader, is_for) { not is_for or is_vacant(old @members, leader) }
  claim before computer.act(_, leader) { is_vacant(old @members, leader) }
  claim if @game is not none { same_but_for_missed(old @members, @members) }

  @announce("Time's up.")
  for leader in @current_game().awaited() {
    edit game = @game else panic("a game is being played")
    events = {
      match game.proposal?.majority {
        none => game.play(leader, :pass)
        some(majority) => game.vote(leader, false, majority)
      }
    } catch _ {
      panic("the game is waiting for this leader")
    }

    is_settled = game.proposal is none
    @report(events)
    if is_settled { break }
  }

  @carry_on()
}

// ## Messages

pub fn Town.take_messages(edit self) -> List<Message> { replace(edit @unsent, []) }

// For a reply or a prompt, which is no use to someone who's away.
fn Town.tell(edit self, leader: Leader, text: Str, kind: MessageKind = :news) {
  if @members[leader].client() is some(client) { @unsent.push(Message { client, text, kind }) }
}

// For something that has happened, which is kept for someone who's away.
fn Town.inform(edit self, leader: Leader, text: Str, kind: MessageKind = :news) {
  @tell(leader, text, kind)
  if edit @members[leader].missed() is some(missed) { missed.add(text, kind) }
}

fn Town.announce(edit self, text: Str, kind: MessageKind = :news, skipping: Leader? = none) {
  claim same_but_for_missed(old @members, @members)

  // **Accounts.** What's sent to everyone who's there goes once into each account.
  claim every at, had in old @members {
    if skipping == at {
      @members[at] == had
    } else {
      (client_of(had) is none
          or client_of(had) is some(client) and @unsent.has(Message { client, text, kind }))
        and if missed_by(had) is some(was) {
          missed_by(@members[at]) is some(now) and was.grows_to(now, text, kind)
        }
    }
  }

  for leader in 0..@members.size {
    if skipping != leader { @inform(leader, text, kind) }
  }
}

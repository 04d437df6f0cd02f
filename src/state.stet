// The state that all connections share. A change runs on a draft, so if it's refused or panics, the
// state stays as it was and the other connections carry on.
import shared_state { SharedState, Table, Tx, Visitor }
import tasks
import ./clients { ClientId, Source }
import ./ending { Ending }
import ./manual
import ./member { Parting }
import ./outboxes { Outbox, Outboxes }
import ./paused { PausedGame }
import ./protocol { Command, Name }
import ./refusal { Refusal }
import ./town { Town }
import ./town_names

const max_towns_listed = 20

pub shared port Shared = SharedState<State>

pub type State {
  outboxes: Outboxes = Outboxes(),
  towns: Table<Text, Town> = Table(),
  town_of: Table<ClientId, Text> = Table(),  // For each client that's on a council.
  source_of: Table<ClientId, Source> = Table(),
  endings: Table<Text, Ending> = Table(),  // Of each town's latest game. One may outlast its town.
}

fn State.visit_tables(edit self, edit visitor: Visitor) {
  @outboxes.visit(edit visitor)
  @towns.visit(edit visitor)
  @town_of.visit(edit visitor)
  @source_of.visit(edit visitor)
  @endings.visit(edit visitor)
}

pub fn new() -> SharedState<State> { shared_state.new(State {}, State.visit_tables) }

// ## Connections

pub fn State.connect(edit self, edit tx: Tx, source: Source) -> ClientId {
  client = @outboxes.open()
  @source_of.put(client, source)
  @outboxes.tell(edit tx, client, manual.welcome)
  client
}

// It's safe to call this twice, as a cleanup may.
pub fn State.disconnect(edit self, edit tx: Tx, client: ClientId) {
  if @town_of.has(client) { @leave(edit tx, client, :cut_off) }
  @source_of.remove(client)
  @outboxes.close(client)
}

pub fn State.has_output(self, client: ClientId) -> Bool { @outboxes.has_output(client) }

pub fn State.take_output(edit self, client: ClientId) -> Outbox { @outboxes.take_output(client) }

pub fn State.refuse(edit self, edit tx: Tx, client: ClientId, refusal: Refusal) {
  reply = "No: {refusal.message()}"

  // A connection gets one guess at a key.
  if refusal is :bad_key { return @outboxes.dismiss(edit tx, client, reply) }
  @outboxes.tell(edit tx, client, reply)
}

// ## Commands

pub fn State.run(edit self, edit tx: Tx, client: ClientId, command: Command) {
  match command {
    :help => @outboxes.tell(edit tx, client, manual.help)
    :rules => @outboxes.tell(edit tx, client, manual.rules)
    :quit => {
      if @town_of.has(client) { @leave(edit tx, client, :for_now) }
      @outboxes.dismiss(edit tx, client, "Goodbye.")
    }
    :towns => @outboxes.tell(edit tx, client, @list_towns())
    :new(name) => {
      town = @free_town_name()
      @endings.remove(town)
      @towns.put(town, Town(town, seed: u64(Random.below(Int.max_value()))))
      @join(edit tx, client, town, name)
    }
    :join(town, name) => @join(edit tx, client, @find_town(town), name)
    :rejoin(town, key) => @rejoin(edit tx, client, town, key)
    :leave => {
      @check_seated(client)
      @leave(edit tx, client, :for_good)
      @outboxes.tell(edit tx, client, "You've left the council.")
    }
    :in_town(order) => {
      @check_seated(client)
      @change_town(edit tx, @town_of.at(client), town => town.run(client, order))
    }
  }
}

fn State.check_seated(self, client: ClientId) {
  if not @town_of.has(client) { fail Refusal.not_seated }
}

fn State.join(edit self, edit tx: Tx, client: ClientId, town_name: Str, name: Name) {
  if @town_of.has(client) { fail Refusal.already_seated }
  @town_of.put(client, town_name)
  source = @source_of.at(client)
  @change_town(edit tx, town_name, town => town.join(client, source, name))
}

fn State.rejoin(edit self, edit tx: Tx, client: ClientId, typed_town: Str, key: Str) {
  name = town_names.find(typed_town)
  if name is some(known) and @endings.get(known)?.text_for(key, Clock.monotonic()) is some(text) {
    has_place = @towns.get(known)?.has_place_for(key) else false
    is_in_newer_game = has_place and @towns.at(known).has_game()
    if not is_in_newer_game {
      @outboxes.tell(edit tx, client, text)
      if not has_place or @town_of.has(client) { return }
    }
  }

  if @town_of.has(client) { fail Refusal.already_seated }
  if name is some(known) and @is_kept_for_result(known) { fail Refusal.bad_key }
  town_name = @find_town(typed_town)
  @town_of.put(client, town_name)

  source = @source_of.at(client)
  var previous: ClientId? = none
  @change_town(edit tx, town_name, town => previous = town.rejoin(client, source, key))
  if previous is some(replaced) {
    @town_of.remove(replaced)
    @outboxes.dismiss(edit tx, replaced, "You've rejoined on another connection. Goodbye.")
  }
}

fn State.leave(edit self, edit tx: Tx, client: ClientId, parting: Parting) {
  name = copy @town_of.at(client)
  if parting is :for_good and edit @endings.get_to_edit(name) is some(ending) {
    ending.cancel(@towns.at(name).key_of(client))
  }

  @change_town(edit tx, name, town => town.leave(client, parting))
  @town_of.remove(client)
}

// Every change to a town goes through here, so that its messages are sent.
fn State.change_town<E>(edit self, edit tx: Tx, name: Str, change: fn(edit Town) fails E) {
  edit town = @towns.at_to_edit(name)
  change(edit town)
  for message in town.take_messages() {
    @outboxes.tell(edit tx, message.client, message.text, message.kind)
  }

  if town.take_ending() is some(ending) { @endings.put(name, ending) }
  if town.is_abandoned() { @towns.remove(name) }
}

// ## Timers

// Runs until it's canceled. A panic in one town's game doesn't end the server.
pub fn keep_time() {
  while tasks.sleep(1s) is :woke {
    overdue =
      shared_state.read(Shared, state => state.towns.keys_where((_, town) => town.is_overdue()))
    for name in overdue {
      tasks.isolated(
        () => shared_state.change(Shared, (state, tx) => state.call_time(edit tx, name))
      ) catch why {
        Log.line("couldn't call time in {name}: {why}")
      }
    }
  }
}

fn State.call_time(edit self, edit tx: Tx, name: Str) {
  if @towns.has(name) {
    @change_town(edit tx, name, town => town.call_time(Clock.monotonic()))
  }
}

// ## Finding towns

fn State.find_town(self, typed: Str) -> Text {
  if town_names.find(typed) is some(name) and @towns.has(name) { return name }
  fail Refusal.no_such_town
}

fn State.is_kept_for_result(self, name: Str) -> Bool {
  @endings.get(name) is some(ending) and ending.is_kept(Clock.monotonic()) and not @towns.has(name)
}

// If every name is in use, the oldest result gives its name up, or failing that a paused game.
fn State.free_town_name(edit self) -> Text {
  unused = town_names.all.filter(name => not @towns.has(name) and not @is_kept_for_result(name))
  if not unused.is_empty() { return unused[Random.below(unused.size)] }

  finished = @endings.keys_where((name, _) => @is_kept_for_result(name))
  if finished.min_by(name => @endings.at(name).at) is some(oldest) { return oldest }

  // There are more names than connections, so some town is deserted.
  games = @towns.keys_where((_, town) => town.is_deserted()).map(town => PausedGame {
    town,
    sources: @towns.at(town).sources(),
    since: @towns.at(town).deserted_since,
  })

  name = games[paused.first_to_go(games)].town
  @towns.remove(name)
  name
}

fn State.list_towns(self) -> Text {
  open = @towns.keys_where((_, town) => town.is_open()).sorted()
  if open.is_empty() {
    return "No town is waiting for players. Type new NAME to found one."
  }

  var lines = open.first_items(max_towns_listed).map(name => "  {name}: {@towns.at(name).roll()}")
  if open.size > lines.size { lines.push("  and {open.size - lines.size} more") }
  "Type join TOWN NAME to join one of these:\n{lines.join("\n")}"
}

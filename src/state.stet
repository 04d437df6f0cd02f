// The state that all connections share. A change runs on a draft, so if it's refused or panics, the
// state stays as it was and the other connections carry on.
import shared_state { SharedState, Table, Tx, Visitor }
import tasks
import ./clients { ClientId, Source }
import ./ending { Ending }
import ./manual
import ./member { Parting }
import ./outboxes { Outbox, Outboxes }
import ./paused { PausedGame }
import ./protocol { Command, Name }
import ./refusal { Refusal }
import ./town { Town }
import ./town_names

const max_towns_listed = 20

pub shared port Shared = SharedState<State>

pub type State {
  outboxes: Outboxes = Outboxes(),
  towns: Table<Text, Town> = Table(),
  town_of: Table<ClientId, Text> = Table(),  // For each client that's on a council.
  source_of: Table<ClientId, Source> = Table(),
  endings: Table<Text, Ending> = Table(),  // Of each town's latest game. One may outlast its town.
}

fn State.visit_tables(edit self, edit visitor: Visitor) {
  @outboxes.visit(edit visitor)
  @towns.visit(edit visitor)
  @town_of.visit(edit visitor)
  @source_of.visit(edit visitor)
  @endings.visit(edit visitor)
}

pub fn new() -> SharedState<State> { shared_state.new(State {}, State.visit_tables) }

// ## Connections

pub fn State.connect(edit self, edit tx: Tx, source: Source) -> ClientId {
  client = @outboxes.open()
  @source_of.put(client, source)
  @outboxes.tell(edit tx, client, manual.welcome)
  client
}

// It's safe to call this twice, as a cleanup may.
pub fn State.disconnect(edit self, edit tx: Tx, client: ClientId) {
  if @town_of.has(client) { @leave(edit tx, client, :cut_off) }
  @source_of.remove(client)
  @outboxes.close(client)
}

pub fn State.has_output(self, client: ClientId) -> Bool { @outboxes.has_output(client) }

pub fn State.take_output(edit self, client: ClientId) -> Outbox { @outboxes.take_output(client) }

pub fn State.refuse(edit self, edit tx: Tx, client: ClientId, refusal: Refusal) {
  reply = "No: {refusal.message()}"

  // A connection gets one guess at a key.
  if refusal is :bad_key { return @outboxes.dismiss(edit tx, client, reply) }
  @outboxes.tell(edit tx, client, reply)
}

// ## Commands

pub fn State.run(edit self, edit tx: Tx, client: ClientId, command: Command) {
  match command {
    :help => @outboxes.tell(edit tx, client, manual.help)
    :rules => @outboxes.tell(edit tx, client, manual.rules)
    :quit => {
      if @town_of.has(client) { @leave(edit tx, client, :for_now) }
      @outboxes.dismiss(edit tx, client, "Goodbye.")
    }
    :towns => @outboxes.tell(edit tx, client, @list_towns())
    :new(name) => {
      town = @free_town_name()
      @endings.remove(town)
      @towns.put(town, Town(town, seed: u64(Random.below(Int.max_value()))))
      @join(edit tx, client, town, name)
    }
    :join(town, name) => @join(edit tx, client, @find_town(town), name)
    :rejoin(town, key) => @rejoin(edit tx, client, town, key)
    :leave => {
      @check_seated(client)
      @leave(edit tx, client, :for_good)
      @outboxes.tell(edit tx, client, "You've left the council.")
    }
    :in_town(order) => {
      @check_seated(client)
      @change_town(edit tx, @town_of.at(client), town => town.run(client, order))
    }
  }
}

fn State.check_seated(self, client: ClientId) {
  if not @town_of.has(client) { fail Refusal.not_seated }
}

fn State.join(edit self, edit tx: Tx, client: ClientId, town_name: Str, name: Name) {
  if @town_of.has(client) { fail Refusal.already_seated }
  @town_of.put(client, town_name)
  source = @source_of.at(client)
  @change_town(edit tx, town_name, town => town.join(client, source, name))
}

fn State.leave(edit self, edit tx: Tx, client: ClientId, parting: Parting) {
  name = copy @town_of.at(client)
  if parting is :for_good and edit @endings.get_to_edit(name) is some(ending) {
    ending.cancel(@towns.at(name).key_of(client))
  }

  @change_town(edit tx, name, town => town.leave(client, parting))
  @town_of.remove(client)
}

// Every change to a town goes through here, so that its messages are sent.
fn State.change_town<T, E>(
  edit self,
  edit tx: Tx,
  name: Str,
  change: fn(edit Town) -> T fails E,
) -> T {
  edit town = @towns.at_to_edit(name)
  outcome = change(edit town)
  for message in town.take_messages() {
    @outboxes.tell(edit tx, message.client, message.text, message.kind)
  }

  if town.take_ending() is some(ending) { @endings.put(name, ending) }
  if town.is_abandoned() { @towns.remove(name) }
  outcome
}

// ## Rejoining

// Where a key has a place, in the town that it's offered to.
type KeptPlace = no_such_town | nowhere | between_games | in_game

type Answer = result(Text) | place | result_then_place(Text) | refused(Refusal)

// A place in a game is newer than any result. Otherwise a key's result is always given, but a place
// only goes to a connection that isn't on a council. The first row that fits applies.
table answer_to_key(result: Text?, place: KeptPlace, is_seated: Bool) -> Answer {
  _          | :in_game       | false => :place
  _          | :in_game       | true  => :refused(:already_seated)
  some(text) | :between_games | false => :result_then_place(text)
  some(text) | _              | _     => :result(text)
  none       | _              | true  => :refused(:already_seated)
  none       | :between_games | false => :place
  none       | :nowhere       | false => :refused(:bad_key)
  none       | :no_such_town  | false => :refused(:no_such_town)
}

fn State.rejoin(edit self, edit tx: Tx, client: ClientId, typed_town: Str, key: Str) {
  // What isn't a town's name has no result and no place, so it needs no case of its own.
  name = town_names.find(typed_town) else typed_town
  result = @endings.get(name)?.text_for(key, Clock.monotonic())
  match answer_to_key(result, @place_for(name, key), is_seated: @town_of.has(client)) {
    :result(text) => @outboxes.tell(edit tx, client, text)
    :place => @return_to_place(edit tx, client, name, key)
    :result_then_place(text) => {
      @outboxes.tell(edit tx, client, text)
      @return_to_place(edit tx, client, name, key)
    }
    :refused(refusal) => fail refusal
  }
}

// A town that's kept for its result still counts as one here.
fn State.place_for(self, name: Str, key: Str) -> KeptPlace {
  town = @towns.get(name)
    else return if @is_kept_for_result(name) { :nowhere } else { :no_such_town }
  if not town.has_place_for(key) { return :nowhere }
  if town.has_game() { :in_game } else { :between_games }
}

fn State.return_to_place(edit self, edit tx: Tx, client: ClientId, name: Str, key: Str) {
  @town_of.put(client, name)
  source = @source_of.at(client)
  replaced = @change_town(edit tx, name, town => town.rejoin(client, source, key)) else return
  @town_of.remove(replaced)
  @outboxes.dismiss(edit tx, replaced, "You've rejoined on another connection. Goodbye.")
}

// ## Timers

// Runs until it's canceled. A panic in one town's game doesn't end the server.
pub fn keep_time() {
  while tasks.sleep(1s) is :woke {
    overdue =
      shared_state.read(Shared, state => state.towns.keys_where((_, town) => town.is_overdue()))
    for name in overdue {
      tasks.isolated(
        () => shared_state.change(Shared, (state, tx) => state.call_time(edit tx, name))
      ) catch why {
        Log.line("couldn't call time in {name}: {why}")
      }
    }
  }
}

fn State.call_time(edit self, edit tx: Tx, name: Str) {
  if @towns.has(name) {
    @change_town(edit tx, name, town => town.call_time(Clock.monotonic()))
  }
}

// ## Finding towns

fn State.find_town(self, typed: Str) -> Text {
  if town_names.find(typed) is some(name) and @towns.has(name) { return name }
  fail Refusal.no_such_town
}

fn State.is_kept_for_result(self, name: Str) -> Bool {
  @endings.get(name) is some(ending) and ending.is_kept(Clock.monotonic()) and not @towns.has(name)
}

// If every name is in use, the oldest result gives its name up, or failing that a paused game.
fn State.free_town_name(edit self) -> Text {
  unused = town_names.all.filter(name => not @towns.has(name) and not @is_kept_for_result(name))
  if not unused.is_empty() { return unused[Random.below(unused.size)] }

  finished = @endings.keys_where((name, _) => @is_kept_for_result(name))
  if finished.min_by(name => @endings.at(name).at) is some(oldest) { return oldest }

  // There are more names than connections, so some town is deserted.
  games = @towns.keys_where((_, town) => town.is_deserted()).map(town => PausedGame {
    town,
    sources: @towns.at(town).sources(),
    since: @towns.at(town).deserted_since,
  })

  name = games[paused.first_to_go(games)].town
  @towns.remove(name)
  name
}

fn State.list_towns(self) -> Text {
  open = @towns.keys_where((_, town) => town.is_open()).sorted()
  if open.is_empty() {
    return "No town is waiting for players. Type new NAME to found one."
  }

  var lines = open.first_items(max_towns_listed).map(name => "  {name}: {@towns.at(name).roll()}")
  if open.size > lines.size { lines.push("  and {open.size - lines.size} more") }
  "Type join TOWN NAME to join one of these:\n{lines.join("\n")}"
}

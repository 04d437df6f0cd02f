// The state that all connections share. A change runs on a draft, so if it's refused or panics, the
// state stays as it was and the other connections carry on.
import shared_state { SharedState, Table, Tx, Visitor }
import ./manual
import ./outboxes { ClientId, Outbox, Outboxes }
import ./protocol { Command, Name }
import ./refusal { Refusal }
import ./town_names

pub shared port Shared = SharedState<State>

pub type State {
  outboxes: Outboxes = Outboxes(),
  town_of: Table<ClientId, Text> = Table(),  // For each client that's on a council.
}

fn State.visit_tables(edit self, edit visitor: Visitor) {
  @outboxes.visit(edit visitor)
  @town_of.visit(edit visitor)
}

pub fn new() -> SharedState<State> { shared_state.new(State {}, State.visit_tables) }

// ## Connections

pub fn State.connect(edit self, edit tx: Tx) -> ClientId {
  client = @outboxes.open()
  @outboxes.tell(edit tx, client, manual.welcome)
  client
}

// It's safe to call this twice, as a cleanup may.
pub fn State.disconnect(edit self, client: ClientId) {
  @town_of.remove(client)
  @outboxes.close(client)
}

pub fn State.has_output(self, client: ClientId) -> Bool { @outboxes.has_output(client) }

pub fn State.take_output(edit self, client: ClientId) -> Outbox { @outboxes.take_output(client) }

pub fn State.refuse(edit self, edit tx: Tx, client: ClientId, refusal: Refusal) {
  @outboxes.tell(edit tx, client, "No: {refusal.message}")
}

// ## Commands

pub fn State.run(edit self, edit tx: Tx, client: ClientId, command: Command) {
  match command {
    :help => @outboxes.tell(edit tx, client, manual.help)
    :quit => @outboxes.dismiss(edit tx, client, "Goodbye.")
    :new(name) => @found_town(edit tx, client, name)
  }
}

fn State.found_town(edit self, edit tx: Tx, client: ClientId, name: Name) {
  if @town_of.has(client) { fail Refusal.already_seated }
  town = town_names.all[Random.below(town_names.all.size)]
  @town_of.put(client, town)
  @outboxes.tell(edit tx, client, "Welcome to {town}, {name}.")
}

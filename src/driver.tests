// Does to the shared state what a connection would, for tests that need no network.
import shared_state
import ./clients { ClientId, Source }
import ./outboxes { Outbox }
import ./protocol
import ./state { Shared }

// One of three players. With so few, drawn steps often meet.
pub type Who = Int where 0 <= it < 3

pub fn connect(source: Source = 0) -> ClientId {
  shared_state.change(Shared, (state, tx) => state.connect(edit tx, source))
}

pub fn hang_up(id: ClientId) {
  shared_state.change(Shared, (state, tx) => state.disconnect(edit tx, id))
}

// A refusal goes to the sender, as it would to a player.
pub fn send(id: ClientId, line: Str) {
  run_line(id, line) catch refusal {
    shared_state.change(Shared, (state, tx) => state.refuse(edit tx, id, refusal))
  }
}

// This fails if the line is refused.
pub fn run_line(id: ClientId, line: Str) {
  command = protocol.parse(line)
  shared_state.change(Shared, (state, tx) => state.run(edit tx, id, command))
}

pub fn take_outbox(id: ClientId) -> Outbox {
  shared_state.change(Shared, (state, _) => state.take_output(id))
}

pub fn receive(id: ClientId) -> Text { take_outbox(id).text }

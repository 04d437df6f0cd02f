// What a player would have been told since they went, as it's kept for their return.
import ./outboxes { MessageKind, Outbox }

// It fills as an outbox that nobody reads would. So however much the others talk, it fits in a real
// one.
pub type Missed { kept: Outbox = Outbox {} }

pub fn Missed.new() -> Missed { Missed {} }

pub fn Missed.add(edit self, text: Str, kind: MessageKind) { @kept.add(text, kind) }

// Returns none if there's nothing to tell.
pub fn Missed.account(self) -> Text? {
  if @kept.text.is_empty() { return none }
  "While you were away:\n{@kept.text.trim_suffix("\n")}"
}

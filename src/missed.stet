// What a player would have been told since they went, as it's kept for their return.
import ./outboxes { MessageKind, Outbox }

// An account fills as an outbox that nobody reads would. So however much the others talk, it fits
// in a real one. Each round begins its own, so that older talk can't crowd anything out of it.
pub type Missed {
  kept: Outbox = Outbox {},
  from_this_round: Outbox? = none,  // This is none if they went during this round.
}

pub fn Missed.new() -> Missed { Missed {} }

pub fn Missed.add(edit self, text: Str, kind: MessageKind) {
  @kept.add(text, kind)
  if edit @from_this_round is some(latest) { latest.add(text, kind) }
}

// Call this once the heading has been added. It forgets all but the round that has just ended.
pub fn Missed.begin_round(edit self, heading: Str) {
  next = Outbox { text: "Earlier rounds are left out.\n{heading}\n" }
  if replace(edit @from_this_round, next) is some(from_last_round) { @kept = from_last_round }
}

// Returns none if there's nothing to tell.
pub fn Missed.account(self) -> Text? {
  if @kept.text.is_empty() { return none }
  "While you were away:\n{@kept.text.trim_suffix("\n")}"
}

// What a player would have been told since they went, as it's kept for their return.
import ./outboxes { MessageKind, Outbox }

// An account fills as an outbox that nobody reads would. So however much the others talk, it fits
// in a real one. Each round begins its own, so that older talk can't crowd anything out of it.
pub type Missed {
  kept: Outbox = Outbox {},
  from_this_round: Outbox? = none,  // This is none if they went during this round.
}

pub spec fn Missed.is_new(self) -> Bool { @kept.text.is_empty() and @from_this_round is none }

// Whether `after` has this message at the end of all that it keeps, and nothing else that's new.
pub spec fn Missed.grows_to(self, after: Missed, text: Str, kind: MessageKind) -> Bool {
  @kept.grows_to(after.kept, text, kind) and match (@from_this_round, after.from_this_round) {
    (some(was), some(now)) => was.grows_to(now, text, kind)
    (none, none) => true
    else => false
  }
}

pub fn Missed.new() -> Missed { Missed {} }

pub fn Missed.add(edit self, text: Str, kind: MessageKind) {
  claim (old self).grows_to(self, text, kind)

  @kept.add(text, kind)
  if edit @from_this_round is some(latest) { latest.add(text, kind) }
}

// Call this once the heading has been added. It forgets all but the round that has just ended.
pub fn Missed.begin_round(edit self, heading: Str) {
  // The round that has just ended is kept whole, or else all of it that was missed.
  claim @kept == (old @from_this_round else old @kept)
  claim @from_this_round?.text == "Earlier rounds are left out.\n{heading}\n"

  next = Outbox { text: "Earlier rounds are left out.\n{heading}\n" }
  if replace(edit @from_this_round, next) is some(from_last_round) { @kept = from_last_round }
}

// Returns none if there's nothing to tell.
pub fn Missed.account(self) -> Text? {
  claim (result is none) == @kept.text.is_empty()
  claim if result is some(told) and @kept.text.ends_with("\n") {
    "{told}\n" == "While you were away:\n{@kept.text}"
  }

  if @kept.text.is_empty() { return none }
  "While you were away:\n{@kept.text.trim_suffix("\n")}"
}

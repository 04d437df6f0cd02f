// How a game ended, as it's kept for the people who played it, who may not have heard.
import ./keys { Key }

const time_kept = 30m

pub type Ending { text: Text, pub readonly keys: List<Key>, pub readonly at: MonotonicTime }

pub fn Ending.new(text: Str, keys: [Key], at: MonotonicTime) -> Ending { Ending { text, keys, at } }

pub fn Ending.cancel(edit self, key: Key) {
  // **Results.** One player's leaving costs nobody else theirs.
  claim every other: Key {
    @keys.has(other) == (other != key and (old @keys).has(other))
  }

  @keys.retain(own => own != key)
}

pub fn Ending.is_kept(self, now: MonotonicTime) -> Bool {
  not @keys.is_empty() and now - @at < time_kept
}

pub fn Ending.text_for(self, key: Str, now: MonotonicTime) -> Text? {
  // **Results.** Each of its keys gets it for half an hour, and nothing else does.
  claim (result is not none) == (now - @at < 30m and any own in @keys { own.matches(key) })

  if @is_kept(now) and @keys.any(own => own.matches(key)) { @text } else { none }
}

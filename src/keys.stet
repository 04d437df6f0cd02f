// The secret by which a player gets their place back. No other module can read or print one except
// through these methods, and main.stet says who may call them.
import codec
import sha256

pub type Key { text: Text }

pub fn Key.new() -> Key {
  claim any Random.bytes(count) returned bytes { count == 16 and result.text == codec.hex(bytes) }

  Key { text: codec.hex(Random.bytes(16)) }
}

pub fn Key.matches(self, typed: Str) -> Bool {
  claim result == (typed == @text)

  sha256.constant_time_eq(@text, typed)
}

pub fn Key.expose(self) -> Text { @text }

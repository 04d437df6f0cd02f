// Turns a line from a player into a command.
import ./refusal { Refusal }

// Everyone sees a name, so it can't hold anything that could pass for the server's own words.
pub type Name = Text where is_name(it)

pub type Command = help | quit | new(Name)

fn is_name(text: Str) -> Bool {
  1 <= text.size <= 12
    and text[0].is_letter()
    and text.bytes.all(byte => byte.is_letter() or byte.is_digit())
}

// Names keep their capitals. In the rest of a command, case doesn't matter.
pub fn parse(line: Str) -> Command {
  (verb, rest) = line.trim().cut(' ')
  words = (rest else "").words().list()
  match (verb.lower_ascii()[..], words[..]) {
    ("help", []) => :help
    ("quit", []) => :quit
    ("new", [name]) => :new(parse_name(name))
    else => fail Refusal.unknown_command
  }
}

fn parse_name(word: Str) -> Name { Name.of(word) else fail Refusal.bad_name }

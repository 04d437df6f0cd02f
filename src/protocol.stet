// Turns a line from a player into a command.
import ./refusal { Refusal }

// Everyone sees a name, so it can't hold anything that could pass for the server's own words.
pub type Name = Text where is_name(it)

pub type Command =
  | help
  | quit
  | towns
  | new(Name)
  | join(town: Text, name: Name)
  | leave
  | in_town(TownCommand)

// What a player can do once they're on a council.
pub type TownCommand = say(Text)

fn is_name(text: Str) -> Bool {
  1 <= text.size <= 12
    and text[0].is_letter()
    and text.bytes.all(byte => byte.is_letter() or byte.is_digit())
}

// Names and speech keep their capitals. In the rest of a command, case doesn't matter.
pub fn parse(line: Str) -> Command {
  (verb, rest) = line.trim().cut(' ')
  words = (rest else "").words().list()
  match (verb.lower_ascii()[..], words[..]) {
    ("help", []) => :help
    ("quit", []) => :quit
    ("new", [name]) => :new(parse_name(name))
    ("towns", []) => :towns
    ("join", [town, name]) => :join(town, parse_name(name))
    ("leave", []) => :leave
    ("say", _) => :in_town(:say(parse_speech(rest else "")))
    else => fail Refusal.unknown_command
  }
}

fn parse_name(word: Str) -> Name { Name.of(word) else fail Refusal.bad_name }

// With a control character, such as CR, speech could pass for the server's words or someone else's.
fn parse_speech(text: Str) -> Text {
  if text.is_blank() or text.char_list().any(char => char.is_unsafe_to_print()) {
    fail Refusal.bad_speech
  }

  text.trim()
}

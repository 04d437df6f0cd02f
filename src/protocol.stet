// Turns a line from a player into a command.
import ./blocs { Bloc, LeaderCount }
import ./deed { Action, Deed, Price }
import ./refusal { Refusal }

// Everyone sees a name, so it can't hold anything that could pass for the server's own words.
pub type Name = Text where is_name(it)

pub type Command =
  | help
  | rules
  | quit
  | towns
  | new(Name)
  | join(town: Text, name: Name)
  | rejoin(town: Text, key: Text)
  | leave
  | in_town(TownCommand)

// What a player can do once they're on a council.
pub type TownCommand =
  | say(Text)
  | start(LeaderCount?)
  | board
  | why(Bloc)
  | preview(Action)
  | play(Action)
  | vote(is_for: Bool, majority: Int?)
  | offer(Bid)
  | preview_offer(Bid)

// An offer as it was typed, before the town has found the leader that it names.
pub data Bid { name: Text, price: Price, deed: Deed }

fn is_name(text: Str) -> Bool {
  1 <= text.size <= 12
    and text[0].is_letter()
    and text.bytes.all(byte => byte.is_letter() or byte.is_digit())
}

// Names, keys and speech are taken as they're typed. In the rest of a command, case doesn't matter.
pub fn parse(line: Str) -> Command {
  (verb, rest) = line.trim().cut(' ')
  after_verb = rest else ""
  words = after_verb.words().list()
  match (verb.lower_ascii()[..], words[..]) {
    ("help", []) => :help
    ("rules", []) => :rules
    ("quit", []) => :quit
    ("new", [name]) => :new(parse_name(name))
    ("towns", []) => :towns
    ("join", [town, name]) => :join(town, parse_name(name))
    ("rejoin", [town, key]) => :rejoin(town, key)
    ("leave", []) => :leave
    ("say", _) => :in_town(:say(parse_speech(after_verb)))
    ("start", []) => :in_town(:start(none))
    ("start", [count]) =>
      :in_town(:start(LeaderCount.of(parse_number(count)) else fail Refusal.bad_size))
    ("board", []) => :in_town(:board)
    ("why", [bloc]) => :in_town(:why(parse_bloc(bloc)))
    ("why", _) => fail Refusal.bad_letter
    ("try", []) => fail Refusal.bad_action
    ("try", [first, ..]) if first.equals_no_case_ascii("offer") =>
      :in_town(:preview_offer(parse_bid(words[1..])))
    ("try", _) => :in_town(:preview(parse_action(after_verb)))
    ("yes", _) => :in_town(:vote(true, named_majority(words)))
    ("no", _) => :in_town(:vote(false, named_majority(words)))
    ("offer", _) => :in_town(:offer(parse_bid(words)))
    else => :in_town(:play(parse_action(line)))
  }
}

fn parse_action(text: Str) -> Action {
  match text.lower_ascii().words().list() {
    ["move", from, to] => :move_seat(parse_bloc(from), parse_bloc(to))
    ["split", bloc, seats] => :split(parse_bloc(bloc), parse_number(seats))
    ["merge", kept, absorbed] => :merge(parse_bloc(kept), parse_bloc(absorbed))
    ["propose", majority] => :propose(parse_number(majority))
    ["pass"] => :pass
    ["move" | "split" | "merge" | "propose", ..] => fail Refusal.bad_action
    else => fail Refusal.unknown_command
  }
}

fn parse_bid(words: [Str]) -> Bid {
  [name, price, link, ..] = words else fail Refusal.bad_offer
  if not link.equals_no_case_ascii("for") { fail Refusal.bad_offer }
  Bid { name, price: parse_price(price), deed: parse_deed(words[3..].join(" ")) }
}

fn parse_price(word: Str) -> Price {
  Price.of(word.to_int() else fail Refusal.bad_price) else fail Refusal.bad_price
}

fn parse_deed(text: Str) -> Deed {
  match text.lower_ascii().words().list() {
    ["yes", majority] => :vote(true, parse_number(majority))
    ["no", majority] => :vote(false, parse_number(majority))
    else => :turn(parse_action(text) catch :unknown_command | :bad_action { fail Refusal.bad_deed })
  }
}

// A vote that doesn't name one number still goes to the game, which knows what it should have been.
fn named_majority(words: [Str]) -> Int? {
  [word] = words else return none
  word.to_int()
}

fn parse_bloc(word: Str) -> Bloc { blocs.from_letter(word) else fail Refusal.bad_letter }

fn parse_number(word: Str) -> Int { word.to_int() else fail Refusal.bad_number }

fn parse_name(word: Str) -> Name { Name.of(word) else fail Refusal.bad_name }

// With a control character, such as CR, speech could pass for the server's words or someone else's.
fn parse_speech(text: Str) -> Text {
  if text.is_blank() or text.char_list().any(char => char.is_unsafe_to_print()) {
    fail Refusal.bad_speech
  }

  text.trim()
}

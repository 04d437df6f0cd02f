// A town: the people on its council, their game, and what each of them is told.
part town/clock, town/commands, town/messages, town/places, town/play, town/rules

import random
import ./blocs { Leader, LeaderCount }
import ./clients { ClientId, Source }
import ./computer
import ./deed { Offer }
import ./ending { Ending }
import ./explain
import ./game { Event, Game }
import ./keys { Key }
import ./member { Member, Parting, Person }
import ./missed { Missed }
import ./outboxes { MessageKind }
import ./protocol { Bid, Name, TownCommand }
import ./questions { Ballot, Question, Questions }
import ./rations { Rations }
import ./refusal { Refusal }
import ./view

pub type Town {
  name: Text,
  members: List<Member> = [],  // During a game, there's one for each leader.
  game: Game? = none,
  questions: Questions = Questions(),
  waiting_since: MonotonicTime = MonotonicTime.distant_past(),  // For an answer.
  pub readonly deserted_since: MonotonicTime = MonotonicTime.distant_past(),
  rng: random.Rng,
  rations: Rations,
  unsent: List<Message> = [],
  ending: Ending? = none,  // Of a game that has just finished, until it's taken.
} where members.size <= blocs.max_leaders
  // **Places.** During a game, only a key gets anyone a place, and nobody's key is changed for
  // another.
  claim every method except [rejoin] {
    if old @game is not none and @game is not none {
      @members.size == (old @members).size and every at, now in @members {
        (client_of(now) is none or client_of(now) == client_of((old @members)[at]))
          and (key_of(now) is none or key_of(now) == key_of((old @members)[at]))
      }
    }
  }
  // Nobody loses their place or their key, except by leaving.
  claim every method except [leave, rejoin] {
    if old @game is not none and @game is not none {
      @members.size == (old @members).size
        and every at, now in @members { is_same_holder((old @members)[at], now) }
    }
  }
  // **Holds.** Only time or a return ends one.
  claim every method except [leave, rejoin, call_time, end_holds] {
    if old @game is not none and @game is not none { same_but_for_missed(old @members, @members) }
  }

pub fn Town.new(name: Str, seed: u64) -> Town {
  Town { name, rng: random.new(seed), rations: Rations(Clock.monotonic()) }
}

pub fn Town.is_open(self) -> Bool { @game is none and @members.size < blocs.max_leaders }

pub fn Town.has_game(self) -> Bool { @game is not none }

pub fn Town.is_deserted(self) -> Bool { not @members.any(member => member.is_connected()) }

// The addresses of those who can rejoin.
pub fn Town.sources(self) -> Set<Source> {
  Set.of(@members.filter_map(member => member.person?.source))
}

pub fn Town.roll(self) -> Text { @names().join(", ") }

fn Town.names(self) -> List<Text> { @members.map(member => member.name) }

// The members whose players are connected.
fn Town.present(self) -> List<Leader> {
  List.filled_by(@members.size, at => Leader(at)).filter(leader => @members[leader].is_connected())
}

fn Town.leader_at(self, client: ClientId) -> Leader {
  @members.find_where(member => member.client() == client) else panic("the client is in this town")
}

fn Town.person(self, leader: Leader) -> read Person {
  @members[leader].person else panic("this leader is a person")
}

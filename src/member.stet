// Who has a place on a council, and whether they're there.
import ./clients { ClientId, Source }
import ./keys { Key }
import ./missed { Missed }
import ./rations { RationId }

const hold_time = 60s  // How long no computer plays for someone who's been cut off.

// A place without a person is a computer's, either from the start or since its player left for
// good.
pub data Member { name: Text, person: Person? = none }

pub data Person {
  key: Key,
  source: Source,  // Where they last connected from.
  ration: RationId,
  presence: Presence,
}

// Only someone who isn't connected has an account of what they miss, so nothing is told twice.
pub type Presence =
  | connected(ClientId)
  | held(until: MonotonicTime, missed: Missed)  // They were cut off, and the game waits for them.
  | away(Missed)                                // A computer stands in, and they may come back.

// These are `leave`, `quit`, and any other end of a connection.
pub type Parting = for_good | for_now | cut_off

pub fn Presence.client(self) -> ClientId? {
  if self is :connected(client) { client } else { none }
}

pub fn Presence.missed(self) -> edit Missed? {
  match edit self {
    :connected(_) => none
    :held(_, missed) => missed
    :away(missed) => missed
  }
}

pub fn Member.client(self) -> ClientId? { @person?.presence.client() }

pub fn Member.missed(self) -> edit Missed? { (try @person).presence.missed() }

pub fn Member.is_connected(self) -> Bool { @person?.presence is some(:connected(_)) }

// A computer plays for any other member. A hold counts until it's ended, even if that's late.
// Otherwise someone who rejoined in between would find the clock stopped, and restart it.
pub fn Member.is_playing(self) -> Bool { @person?.presence is some(:connected(_) | :held(_, _)) }

pub fn Member.is_hold_over(self, now: MonotonicTime) -> Bool {
  @person?.presence is some(:held(until, _)) and until <= now
}

pub fn Member.go(edit self, parting: Parting) {
  edit person = @person else panic("only a person can go")
  match parting {
    :for_good => @person = none
    :for_now => person.presence = :away(Missed())
    :cut_off => person.presence = :held(Clock.monotonic() + hold_time, Missed())
  }
}

pub fn Member.end_hold(edit self) {
  edit person = @person else panic("only a person's place is held")
  :held(_, missed) = person.presence else panic("the place is held")
  person.presence = :away(missed)
}

// Returns where they were until now.
pub fn Member.come_back(edit self, client: ClientId, source: Source) -> Presence {
  edit person = @person else panic("only a person can come back")
  person.source = source
  replace(edit person.presence, :connected(client))
}

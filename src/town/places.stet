// Taking a place, going, and coming back by a key.
part of town

pub fn Town.join(edit self, client: ClientId, source: Source, name: Name) {
  if @game is not none { fail Refusal.already_started }
  if not @is_open() { fail Refusal.town_is_full }
  if @members.any(member => member.name.equals_no_case_ascii(name)) { fail Refusal.name_is_taken }

  taken = @members.filter_map(member => member.person?.ration)
  ration = @rations.assign(taken, source, Clock.monotonic())
  person = Person { key: Key(), source, ration, presence: :connected(client) }
  @members.push(Member { name, person })

  leader = @leader_at(client)
  @announce_trip(leader, "{name} has joined.")
  @tell(leader, "Welcome to {@name}, {name}. On the council: {@roll()}.")
  @tell(leader, "Others can come with: join {@name} NAME")
  @tell(leader, "Type start when everyone's here. Computers take any empty places.")
}

// During a game, a computer plays on for whoever chose to go, unless nobody's left to watch.
pub fn Town.leave(edit self, client: ClientId, parting: Parting) {
  // **Places.** Nobody else's is touched, and someone who's only cut off keeps their key.
  claim if @game is not none {
    every at, had in old @members {
      @members.get(at) is some(now)
        and (client_of(had) == client or is_same_place(had, now))
        and (parting is :for_good or key_of(now) == key_of(had))
    }
  }

  // **Holds.** Someone who's cut off has a minute, and anyone else who goes has none.
  claim if @game is not none {
    any at, had in old @members {
      client_of(had) == client and client_of(@members[at]) is none and match hold_of(@members[at]) {
        some(until) => parting is :cut_off
          and any Clock.monotonic() returned now { until == now + 60s }
        none => parting is not :cut_off
      }
    }
  }

  // **Accounts.** Whoever may come back has one, and it's empty until play goes on without them.
  claim before Town.carry_on(town) {
    any at, had in old @members {
      client_of(had) == client and match missed_by(town.members[at]) {
        some(missed) => parting is not :for_good and missed.is_new()
        none => parting is :for_good
      }
    }
  }

  claim before computer.act(_, leader) {
    hold_at(old @members, leader) is none
      and if client_at(old @members, leader) is some(owner) {
        owner == client and parting is not :cut_off
      }
  }

  leader = @leader_at(client)
  name = @members[leader].name
  if @game is none {
    @announce_trip(leader, "{name} has left.")
    _ = @members.remove(leader)
    return
  }

  @members[leader].go(parting)
  match parting {
    :for_good => @announce("{name} has left. A computer takes over.")
    :for_now => @announce_trip(leader, "{name} has gone offline. A computer stands in.")
    :cut_off => @announce_trip(
      leader,
      "{name} has gone offline. No computer will play for them for a minute.",
    )
  }

  if @is_deserted() { @deserted_since = Clock.monotonic() }
  @carry_on()
}

// Returns the client that had this place until now, since a dead connection can take a while to
// end.
pub fn Town.rejoin(edit self, client: ClientId, source: Source, key: Str) -> ClientId? {
  // **Places.** A key always works, and is good for its own place alone.
  claim succeeds == any member in old @members { key_of(member) is some(own) and own.matches(key) }
  claim if succeeds {
    any member in @members { client_of(member) == client }
  }

  claim if fails { @members == old @members }
  claim if @game is not none {
    @members.size == (old @members).size and every at, had in old @members {
      is_same_place(had, @members[at])
        or (key_of(had) is some(own)
          and own.matches(key)
          and is_back(had, @members[at], client, source))
    }
  }

  // **Accounts.** The place's own goes to the new connection before anything else does.
  claim before Town.inform(town) {
    any at, had in old @members {
      key_of(had) is some(own)
        and own.matches(key)
        and client_of(town.members[at]) == client
        and if missed_by(had)?.account() returns some(text) {
          town.unsent.get((old @unsent).size) == Message { client, text, kind: :news }
        }
    }
  }

  // **Holds.** One player's return lets no computer in for another.
  claim before computer.act(_, leader) { is_vacant(old @members, leader) }

  leader = @leader_with(key) else fail Refusal.bad_key
  @resume_clock()
  was = @members[leader].come_back(client, source)
  if was.missed()?.account() is some(account) { @tell(leader, account) }

  // This marks the end of their account, so they get it however long that is.
  name = @members[leader].name
  @inform(leader, "{name} is back.")
  @announce_trip(leader, "{name} is back.")
  if @game is some(game) { @tell(leader, view.board(@names(), game, leader)) }
  @carry_on()
  was.client()
}

// ## Keys

pub fn Town.has_place_for(self, key: Str) -> Bool { @leader_with(key) is not none }

pub fn Town.key_of(self, client: ClientId) -> Key { @person(@leader_at(client)).key }

fn Town.leader_with(self, key: Str) -> Leader? {
  try @members.find_where(member => member.person is some(person) and person.key.matches(key))
}

// This is the only function that may put a key into words.
fn Town.tell_key(edit self, leader: Leader) {
  // **Keys.** It tells that leader their own key, and nothing to anyone else.
  claim before Key.expose(key) { key == key_of((old @members)[leader]) }
  claim identical(self, Town { ..old self, unsent: @unsent })
  claim every message in @unsent {
    (old @unsent).has(message) or message.client == client_of(@members[leader])
  }

  key = copy @person(leader).key
  @tell(leader, "If you're cut off, come back with: rejoin {@name} {key.expose()}")
}

// The terms that the claims about a town use. None of it runs, and it calls none of the code that
// it checks.
part of town

spec fn key_of(member: Member) -> Key? { member.person?.key }

spec fn client_of(member: Member) -> ClientId? {
  if member.person?.presence is some(:connected(client)) { client } else { none }
}

spec fn hold_of(member: Member) -> MonotonicTime? {
  if member.person?.presence is some(:held(until, _)) { until } else { none }
}

spec fn missed_by(member: Member) -> Missed? {
  if member.person?.presence is some(:held(_, missed) | :away(missed)) { missed } else { none }
}

spec fn client_at(members: [Member], leader: Leader) -> ClientId? {
  if members.get(leader) is some(member) { client_of(member) } else { none }
}

spec fn hold_at(members: [Member], leader: Leader) -> MonotonicTime? {
  if members.get(leader) is some(member) { hold_of(member) } else { none }
}

// Whether a computer may play for this leader.
spec fn is_vacant(members: [Member], leader: Leader) -> Bool {
  client_at(members, leader) is none and hold_at(members, leader) is none
}

// The same, once any hold that's over by that time has been ended.
spec fn is_vacant_by(members: [Member], leader: Int, now: MonotonicTime) -> Bool {
  if members.get(leader) is some(member) {
    client_of(member) is none and if hold_of(member) is some(until) { until <= now }
  }
}

// Only their hold, and what's in their account, may differ.
spec fn is_same_holder(was: Member, now: Member) -> Bool {
  now.name == was.name and client_of(now) == client_of(was) and match (was.person, now.person) {
    (some(before), some(after)) => after == Person { ..before, presence: after.presence }
    (none, none) => true
    else => false
  }
}

// Only what's in their account may differ.
spec fn is_same_place(was: Member, now: Member) -> Bool {
  is_same_holder(was, now) and hold_of(now) == hold_of(was)
}

// Whether `now` is the same person, on this connection.
spec fn is_back(was: Member, now: Member, client: ClientId, source: Source) -> Bool {
  now.name == was.name
    and was.person is some(person)
    and now.person == Person { ..person, source, presence: :connected(client) }
}

spec fn same_but_for_missed(was: [Member], now: [Member]) -> Bool {
  now.size == was.size and every at, member in now { is_same_place(was[at], member) }
}

spec fn frees_only_vacant(was: [Member], after: [Member], now: MonotonicTime) -> Bool {
  after.size == was.size and every at, member in after {
    is_same_place(was[at], member)
      or (is_vacant_by(was, at, now)
        and is_same_holder(was[at], member)
        and hold_of(member) is none)
  }
}

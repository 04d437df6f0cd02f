// What each member is told, whether now or in their account.
part of town

pub data Message { client: ClientId, text: Text, kind: MessageKind }

pub fn Town.take_messages(edit self) -> List<Message> { replace(edit @unsent, []) }

// For a reply or a prompt, which is no use to someone who's away.
fn Town.tell(edit self, leader: Leader, text: Str, kind: MessageKind = :news) {
  if @members[leader].client() is some(client) { @unsent.push(Message { client, text, kind }) }
}

// For something that has happened, which is kept for someone who's away.
fn Town.inform(edit self, leader: Leader, text: Str, kind: MessageKind = :news) {
  @tell(leader, text, kind)
  if edit @members[leader].missed() is some(missed) { missed.add(text, kind) }
}

fn Town.announce(edit self, text: Str, kind: MessageKind = :news, skipping: Leader? = none) {
  claim same_but_for_missed(old @members, @members)

  // **Accounts.** What's sent to everyone who's there goes once into each account.
  claim every at, had in old @members {
    if skipping == at {
      @members[at] == had
    } else {
      (client_of(had) is none
          or client_of(had) is some(client) and @unsent.has(Message { client, text, kind }))
        and if missed_by(had) is some(was) {
          missed_by(@members[at]) is some(now) and was.grows_to(now, text, kind)
        }
    }
  }

  for leader in 0..@members.size {
    if skipping != leader { @inform(leader, text, kind) }
  }
}

// Tells the others that someone has come or gone, as far as that person's ration allows.
fn Town.announce_trip(edit self, traveler: Leader, text: Str) {
  claim same_but_for_missed(old @members, @members)
  claim @members.get(traveler) == (old @members).get(traveler)

  match @rations.spend_on_trip(@person(traveler).ration, Clock.monotonic()) {
    :told => @announce(text, :chatter, skipping: traveler)
    :left_out(to_warn) => for leader in 0..@members.size {
      if leader != traveler
          and @members[leader].person?.ration is some(ration)
          and to_warn.has(ration) {
        @inform(leader, "Some comings and goings are left out.", :chatter)
      }
    }
  }
}

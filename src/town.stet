// A town: the people on its council, and what each of them is told.
import ./blocs { Leader }
import ./outboxes { ClientId }
import ./protocol { Name, TownCommand }
import ./refusal { Refusal }

pub data Message { client: ClientId, text: Text }

data Member { name: Text, client: ClientId }

pub type Town {
  name: Text,
  members: List<Member> = [],  // In the order that they joined.
  unsent: List<Message> = [],
} where members.size <= blocs.max_leaders

pub fn Town.new(name: Str) -> Town { Town { name } }

pub fn Town.has_room(self) -> Bool { @members.size < blocs.max_leaders }

pub fn Town.is_deserted(self) -> Bool { @members.is_empty() }

pub fn Town.roll(self) -> Text { @names().join(", ") }

fn Town.names(self) -> List<Text> { @members.map(member => member.name) }

fn Town.leader_at(self, client: ClientId) -> Leader {
  @members.find_where(member => member.client == client) else panic("the client is in this town")
}

// ## Coming and going

pub fn Town.join(edit self, client: ClientId, name: Name) {
  if not @has_room() { fail Refusal.town_is_full }
  if @members.any(member => member.name.equals_no_case_ascii(name)) { fail Refusal.name_is_taken }

  @announce("{name} has joined.")
  @members.push(Member { name, client })
  @tell(@leader_at(client), "Welcome to {@name}, {name}. On the council: {@roll()}.")
  @tell(@leader_at(client), "Others can come with: join {@name} NAME")
}

pub fn Town.leave(edit self, client: ClientId) {
  member = @members.remove(@leader_at(client))
  @announce("{member.name} has left.")
}

// ## Commands

pub fn Town.run(edit self, client: ClientId, command: TownCommand) {
  leader = @leader_at(client)
  match command {
    :say(words) => @announce("<{@members[leader].name}> {words}")
  }
}

// ## Messages

pub fn Town.take_messages(edit self) -> List<Message> { replace(edit @unsent, []) }

fn Town.tell(edit self, leader: Leader, text: Str) {
  @unsent.push(Message { client: @members[leader].client, text })
}

fn Town.announce(edit self, text: Str) {
  for leader in 0..@members.size { @tell(leader, text) }
}

// What each client has yet to be sent. Only a client's own task writes to its socket, so its
// replies and its news stay in order, and a slow reader delays nobody else.
import shared_state { Table, Tx, Visitor }
import tasks
import ./clients { ClientId }

const max_outbox_size = 64 << 10  // A client that falls further behind than this is disconnected.
const max_size_for_chatter = 16 << 10  // The rest of an outbox is kept for the game.
const behind_notice = "You're behind, so some talk and comings and goings are left out.\n"
const output_added = tasks.Notify.new()

// A game soon has to wait for each player, so there's only so much news. Chatter is whatever others
// can repeat at will, and a player who's behind may miss it.
pub type MessageKind = news | chatter

// If `is_last` is set, the connection ends once the text has been sent.
pub data Outbox { text: Text = "", is_last: Bool = false, has_skipped_chatter: Bool = false }

// Whether `after` is this outbox with a message at its end. Only chatter may be left out, and only
// from 16 KB on. After that, no amount of it adds more than one notice.
pub spec fn Outbox.grows_to(self, after: Outbox, text: Str, kind: MessageKind) -> Bool {
  if kind is :news or @text.size < 16 * 1024 {
    return after.text.bytes == @text.bytes + text.bytes + ['\n']
      and after.has_skipped_chatter == @has_skipped_chatter
  }

  after.has_skipped_chatter
    and after.text.bytes
      == @text.bytes + if @has_skipped_chatter { [] } else { behind_notice.bytes }
}

// A player who's behind goes without chatter, so that nobody else can fill their outbox.
pub fn Outbox.add(edit self, text: Str, kind: MessageKind) {
  claim (old self).grows_to(self, text, kind)

  if kind is :news or @text.size < max_size_for_chatter { return @text.add("{text}\n") }
  if @has_skipped_chatter { return }
  @has_skipped_chatter = true
  @text.add(behind_notice)
}

pub type Outboxes { table: Table<ClientId, Outbox> = Table(), next_id: ClientId = 0 }

pub fn Outboxes.new() -> Outboxes { Outboxes {} }

pub fn Outboxes.visit(edit self, edit visitor: Visitor) { @table.visit(edit visitor) }

// What a client's task waits on.
pub fn signal(client: ClientId) -> tasks.Notify { output_added.derive(client) }

pub fn Outboxes.open(edit self) -> ClientId {
  client = @next_id
  @next_id += 1
  @table.put(client, Outbox {})
  client
}

pub fn Outboxes.close(edit self, client: ClientId) { @table.remove(client) }

pub fn Outboxes.has_output(self, client: ClientId) -> Bool { @table.at(client).text != "" }

pub fn Outboxes.take_output(edit self, client: ClientId) -> Outbox {
  replace(edit @table.at_to_edit(client), Outbox {})
}

// `text` is one or more lines, without the last one's ending.
pub fn Outboxes.tell(
  edit self,
  edit tx: Tx,
  client: ClientId,
  text: Str,
  kind: MessageKind = :news,
) {
  // Chatter is left out long before this, so it never costs anyone their connection.
  if kind is :news and @table.at(client).text.size + text.size > max_outbox_size {
    return @dismiss(edit tx, client, "You've fallen too far behind. Goodbye.")
  }

  @add(edit tx, client, text, kind, is_last: false)
}

// Tells a client one last thing, and then ends its connection.
pub fn Outboxes.dismiss(edit self, edit tx: Tx, client: ClientId, text: Str) {
  @add(edit tx, client, text, :news, is_last: true)
}

fn Outboxes.add(
  edit self,
  edit tx: Tx,
  client: ClientId,
  text: Str,
  kind: MessageKind,
  is_last: Bool,
) {
  edit outbox = @table.at_to_edit(client)
  if outbox.is_last { return }
  outbox.add(text, kind)
  outbox.is_last = is_last
  tx.wake_all(signal(client))
}

test "a client that doesn't read is dismissed, and its outbox stops growing" {
  var outboxes = Outboxes(), tx = Tx.for_test()
  client = outboxes.open()
  for _ in 0..100 { outboxes.tell(edit tx, client, "x".repeat(1023)) }

  outbox = outboxes.take_output(client)
  expect outbox.is_last
  expect outbox.text
    == "{"x".repeat(1023)}\n".repeat(64) + "You've fallen too far behind. Goodbye.\n"
}

test "a client that's behind is told once that chatter is left out, and misses nothing else" {
  var outboxes = Outboxes(), tx = Tx.for_test()
  client = outboxes.open()
  for _ in 0..2 {
    for _ in 0..100 { outboxes.tell(edit tx, client, "x".repeat(1023), :chatter) }

    outboxes.tell(edit tx, client, "Your turn.")
    outboxes.tell(edit tx, client, "x", :chatter)
    expect outboxes.take_output(client).text
      == "{"x".repeat(1023)}\n".repeat(16)
        + "You're behind, so some talk and comings and goings are left out.\nYour turn.\n"
  }
}

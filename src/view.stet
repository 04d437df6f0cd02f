// Puts a game into words and tables. `names` has each leader's name. No text ends with a newline.
import unicode
import ./blocs { Bloc, Leader }
import ./council { Council }
import ./deed { Action, Deed, Offer }
import ./game { Event, Game, Report }

pub fn event(names: [Text], happened: Event) -> Text {
  match happened {
    :moved_seat(leader, from, to) =>
      "{names[leader]} moves a seat from {title(from)} to {title(to)}."
    :split(leader, bloc, breakaway, seats) => {
      "{names[leader]} splits {seats.with_noun("seat", "seats")} from {title(bloc)} to form {title(breakaway)}."
    }
    :merged(leader, kept, absorbed) =>
      "{names[leader]} merges {title(absorbed)} into {title(kept)}."
    :proposed(leader, majority) => "{names[leader]} proposes a majority of {majority}."
    :passed(leader) => "{names[leader]} passes."
    :voted(leader, is_for) => "{names[leader]} votes {if is_for { "yes" } else { "no" }}."
    :carried(majority) => "Carried. The majority is now {majority}."
    :defeated(majority) => "Defeated. The majority won't be {majority}."
    :paid(report) => round_report(names, report)
    :offered(offer) => offer_line(names, offer)
    :earned(offer) => "{names[offer.payer]} pays {names[offer.payee]} {terms(offer)}."
    :lapsed(offer) =>
      "{names[offer.payer]}'s offer to {names[offer.payee]} of {terms(offer)} has lapsed."
  }
}

fn offer_line(names: [Text], offer: Offer) -> Text {
  "{names[offer.payer]} offers {names[offer.payee]} {terms(offer)}."
}

fn terms(offer: Offer) -> Text { "{in_coins(offer.price)} for {as_typed(offer.deed)}" }

fn in_coins(count: Size) -> Text { count.with_noun("coin", "coins") }

fn as_typed(deed: Deed) -> Text {
  match deed {
    :turn(:move_seat(from, to)) => "move {blocs.letter(from)} {blocs.letter(to)}"
    :turn(:split(bloc, seats)) => "split {blocs.letter(bloc)} {seats}"
    :turn(:merge(kept, absorbed)) => "merge {blocs.letter(kept)} {blocs.letter(absorbed)}"
    :turn(:propose(majority)) => "propose {majority}"
    :turn(:pass) => "pass"
    :vote(is_for, majority) => "{if is_for { "yes" } else { "no" }} {majority}"
  }
}

pub fn round_heading(names: [Text], game: Game) -> Text {
  order = game.order().map(leader => names[leader]).join(", ")
  round = "Round {game.finances.rounds_paid + 1} of {game.rounds()}"
  "== {round}, for {game.finances.treasury()} coins. Order: {order} =="
}

// Everything that a player needs to pick up the game.
pub fn board(names: [Text], game: Game, leader: Leader) -> Text {
  [
    round_heading(names, game),
    balance(names, game.council, game.council),
    purses(names, game),
    open_offers(names, game),
    "You may still offer {in_coins(game.finances.may_still_offer(leader))}.",
    status(names, game, leader),
  ].join("\n")
}

fn open_offers(names: [Text], game: Game) -> Text {
  if game.finances.offers.is_empty() { return "No offers are open." }
  "Open offers:{game.finances.offers.map(offer => "\n  {offer_line(names, offer)}").join("")}"
}

// What a leader is told when a turn or a vote begins. The mover sees the council too, unless the
// round has only just begun with it.
pub fn prompt(names: [Text], game: Game, leader: Leader) -> Text {
  if game.proposal is none and game.mover() == leader and game.order()[0] != leader {
    return "{balance(names, game.council, game.council)}\n{status(names, game, leader)}"
  }

  status(names, game, leader)
}

// What the game is waiting for. If that's this leader, the last line begins with >, and comes after
// any offers that their answer could earn.
fn status(names: [Text], game: Game, leader: Leader) -> Text {
  if not game.awaited().has(leader) { return waiting_line(names, game) }
  offers =
    game.earnable_offers(leader).map(offer => "{names[offer.payer]} will pay you {terms(offer)}.\n")
  "{offers.join("")}{question(names, game, leader)}"
}

fn question(names: [Text], game: Game, leader: Leader) -> Text {
  if game.proposal is some(open) {
    change = effect(leader, game.council, game.if_carried(open))
    return "> A majority of {open.majority} would {change}. Vote yes {open.majority} or no {open.majority}."
  }

  limit = if game.may_take_seat(leader) { "" } else { " You can't take a rival's seat this turn." }
  "> Your turn, {names[leader]}: move, split, merge, propose or pass.{limit}"
}

// What an action would do, if the leader took it now.
pub fn preview(names: [Text], game: Game, leader: Leader, action: Action) -> Text {
  after = game.preview(leader, action)
  "{balance(names, game.council, after)}\nThat would {effect(leader, game.council, after)}."
}

// What an offer's deed would do to its payer. This is refused just when the offer would be.
pub fn preview_offer(names: [Text], game: Game, offer: Offer) -> Text {
  var trial = copy game
  _ = trial.make_offer(offer)
  after = trial.preview_deed(offer)
  cause = if offer.deed is :vote(_, majority) { "A majority of {majority}" } else { "That" }
  "{balance(names, game.council, after)}\n{cause} would {effect(offer.payer, game.council, after)}."
}

fn effect(leader: Leader, before: Council, after: Council) -> Text {
  (was, now) = (share(before, leader), share(after, leader))
  if was == now { "leave your power at {now}" } else { "take your power from {was} to {now}" }
}

fn waiting_line(names: [Text], game: Game) -> Text {
  awaited = in_words(game.awaited().map(leader => names[leader]))
  open = game.proposal else return "Waiting for {awaited} to move."
  "Waiting for {awaited} to vote on a majority of {open.majority}."
}

pub fn purses(names: [Text], game: Game) -> Text {
  richest_first = game.order().sorted_by(leader => (-game.finances.purses[leader], leader))
  "Coins: {richest_first.map(leader => "{names[leader]} {game.finances.purses[leader]}").join(", ")}."
}

pub fn result(names: [Text], game: Game) -> Text {
  winners = game.winners().map(leader => names[leader])
  verb = if winners.size == 1 { "wins" } else { "share the win" }
  "== The council rises. {in_words(winners)} {verb}! =="
}

// The balance of power in `after`, with whatever differs from `before` in brackets.
pub fn balance(names: [Text], before: Council, after: Council) -> Text {
  "{majority_line(before, after)}\n{format_rows(balance_rows(names, before, after, none))}"
}

// A leader's share of all power.
fn share(council: Council, leader: Leader) -> Text {
  powers = council.powers()
  percent(blocs.total_for(leader, powers), powers.sum())
}

pub fn title(bloc: Bloc) -> Text { "{blocs.letter(bloc)} ({blocs.name(bloc)})" }

fn round_report(names: [Text], report: Report) -> Text {
  Report { round, before, after, treasury, payout } = report
  [
    "\n== Payout for round {round} ==",
    majority_line(before, after),
    format_rows(balance_rows(names, before, after, payout.coins)),
    "Of {treasury} coins, {payout.coins.sum()} are paid out and {payout.remainder} carried forward.",
  ].join("\n")
}

fn majority_line(before: Council, after: Council) -> Text {
  was = if before.majority == after.majority { "" } else { " (was {before.majority})" }
  "A vote needs {after.majority}{was} of the {after.total_seats()} seats."
}

fn balance_rows(
  names: [Text],
  before: Council,
  after: Council,
  coins: [Size]?,
) -> List<List<Text>> {
  (was, now) = (before.powers(), after.powers())
  pay_heading = if coins is none { "" } else { "Pay" }
  var rows: List<List<Text>> = [["Bloc", "Leader", "Seats", "", "Tips", "Power", "", pay_heading]]
  for bloc in 0..after.seats.size {
    if not before.has(bloc) and not after.has(bloc) { continue }
    power = percent(now[bloc], now.sum())
    rows.push([
      "{blocs.letter(bloc)} {blocs.name(bloc)}",
      names[blocs.leader_of(bloc)],
      "{after.seats[bloc]}",
      if_changed("{before.seats[bloc]}", "{after.seats[bloc]}"),
      "{now[bloc]}",
      power,
      if_changed(percent(was[bloc], was.sum()), power),
      if coins is some(paid) { "{paid[bloc]}" } else { "" },
    ])
  }

  rows
}

// Leaves out the columns that are empty.
fn format_rows(rows: [List<Text>]) -> Text {
  alignments: List<unicode.Align> = [:left, :left, :right, :left, :right, :right, :left, :right]
  columns = List.filled_by(alignments.size, at => at).filter(at => rows.any(row => row[at] != ""))
  table = unicode.format_table(
    rows.map(row => columns.map(at => row[at])),
    columns.map(at => alignments[at]),
  )
  table.lines().map(line => "  {line.trim_end()}").join("\n")
}

// As in "Ann, Bob and Cat".
fn in_words(names: [Text]) -> Text {
  if names.size <= 1 { return names.join("") }
  "{names[..names.size - 1].join(", ")} and {names[names.size - 1]}"
}

fn if_changed(was: Str, now: Str) -> Text {
  if was == now { "" } else { "(was {was})" }
}

// Only a bloc with no power at all is shown as "none".
fn percent(part: Size, whole: Size) -> Text {
  if part == 0 { "none" } else { "{(100.0 * F64(part) / F64(whole)).to_fixed(1)}%" }
}

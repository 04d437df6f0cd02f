// Tells players why power lies where it does, by way of example coalitions.
import ./blocs { Bloc, Leader }
import ./council { Council }
import ./examples { Coalition }
import ./game { Game }
import ./refusal { Refusal }
import ./view

const max_examples = 3

// Explains each gain and loss of a leader's own blocs.
pub fn changes_for(leader: Leader, before: Council, after: Council) -> Text {
  // None of the leader's three blocs is left out.
  claim every bloc: Bloc {
    if bloc / 3 == leader and change(before, after, bloc) returns some(text) {
      result.contains(text)
    }
  }

  changes = blocs.led_by(leader).filter_map(bloc => change(before, after, bloc))
  if changes.is_empty() { "No change in your share of power." } else { changes.join("\n") }
}

// What a bloc tips now, and what happened to it in the last round that was paid.
pub fn why(game: Game, bloc: Bloc) -> Text {
  // Any bloc's gain or loss can be asked about.
  claim if game.last_report is some(report)
      and change(report.before, report.after, bloc) returns some(text) {
    succeeds and result.contains(text)
  }

  if game.last_report is some(report)
      and (report.before.has(bloc) or report.after.has(bloc))
      and change(report.before, report.after, bloc) is some(text) {
    return "{standing(game.council, bloc)}\nIn round {report.round}, {text}"
  }

  if not game.council.has(bloc) { fail Refusal.no_such_bloc }
  standing(game.council, bloc)
}

fn standing(council: Council, bloc: Bloc) -> Text {
  if not council.has(bloc) { return "{view.title(bloc)} is no longer on the council." }
  tipped = examples.tipped_by(council, bloc)
  if tipped.is_empty() {
    return "{view.title(bloc)} tips no coalition, so it earns nothing. Each one either reaches "
      + "{council.majority} without it, or falls short with it."
  }

  such_as = if tipped.size > max_examples { ", such as" } else { "" }
  lines =
    tipped.first_items(max_examples).map(partners => "\n  {arithmetic(council, bloc, partners)}")
  "{view.title(bloc)} tips {tipped.size.with_noun("coalition", "coalitions")}{such_as}:{lines.join("")}"
}

fn change(before: Council, after: Council, bloc: Bloc) -> Text? {
  claim (result is none) == (examples.share_change(before, after, bloc) == 0)

  example = try examples.explain(before, after, bloc)
  verb = if examples.trend(before, after, bloc) == :up { "gained" } else { "lost" }
  whose = if example.bloc == bloc {
    "it"
  } else {
    "its share moved because {blocs.letter(example.bloc)}"
  }

  tips = if example.trend is :up { "now tips" } else { "no longer tips" }
  what = if example.partners.blocs().is_empty() {
    "a vote alone"
  } else {
    letters(example.partners)
  }

  [
    "{view.title(bloc)} {verb} power. For example, {whose} {tips} {what}:",
    "  was: {arithmetic(before, example.bloc, example.partners)}",
    "  now: {arithmetic(after, example.bloc, example.partners)}",
  ].join("\n")
}

// The sum that shows whether a bloc tips these partners.
fn arithmetic(council: Council, bloc: Bloc, partners: Coalition) -> Text {
  letter = blocs.letter(bloc)
  if not council.has(bloc) { return "there's no bloc {letter}" }
  seats = partners.seats(council) else {
    absent = partners.blocs().filter(each => not council.has(each)).map(each => blocs.letter(each))
    return "there's no bloc {absent.join(" or ")}"
  }

  if seats >= council.majority {
    return "{letters(partners)} = {seats}, which reaches {council.majority} without {letter}"
  }

  total = seats + council.seats[bloc]
  verdict = if total >= council.majority { "reaches" } else { "falls short of" }
  sum = if seats == 0 {
    "{letter} alone = {total}"
  } else {
    "{letters(partners)} = {seats}, and with {letter} = {total}"
  }

  "{sum}, which {verdict} {council.majority}"
}

fn letters(coalition: Coalition) -> Text {
  coalition.blocs().map(bloc => blocs.letter(bloc)).join("+")
}

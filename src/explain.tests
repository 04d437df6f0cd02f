import ./samples

const a = 0
const b = 1
const d = 3

// Has 10, 8 and 9 seats and a majority of 19, after one round.
fn game_with_a_worthless_bloc() -> Game {
  var game = Game(3)
  _ = game.play(0, :move_seat(d, a))
  _ = game.play(1, :propose(19))
  _ = game.vote(0, true, 19)
  _ = game.play(2, :pass)
  game
}

test "why shows what a bloc tips now, and how that changed" {
  expect why(Game(3), a) == """
    A (Anglers) tips 2 coalitions:
      D = 9, and with A = 18, which reaches 14
      G = 9, and with A = 18, which reaches 14
    """
  expect why(game_with_a_worthless_bloc(), d) == """
    D (Dog Walkers) tips no coalition, so it earns nothing. Each one either reaches 19 without it, or falls short with it.
    In round 1, D (Dog Walkers) lost power. For example, it no longer tips A:
      was: A = 9, and with D = 18, which reaches 14
      now: A = 10, and with D = 18, which falls short of 19
    """
  expect why(Game(5), a).starts_with("A (Anglers) tips 6 coalitions, such as:")
  expect why(each(Game(3), game_with_a_worthless_bloc()), each(b, 14)) fails :no_such_bloc
}

test "why tells of the last round as it ended, whatever has happened since" {
  var game = game_with_a_worthless_bloc()
  _ = game.play(1, :move_seat(a, d))
  expect why(game, d) == """
    D (Dog Walkers) tips 1 coalition:
      A+G = 18, and with D = 27, which reaches 19
    In round 1, D (Dog Walkers) lost power. For example, it no longer tips A:
      was: A = 9, and with D = 18, which reaches 14
      now: A = 10, and with D = 18, which falls short of 19
    """
}

test "why explains the loss of a bloc that has been merged away" {
  var game = Game(3)
  _ = game.play(0, :split(a, 4))
  _ = game.play(1, :split(d, 4))
  for leader in [2, 1, 2] { _ = game.play(leader, :pass) }

  _ = game.play(0, :merge(a, b))
  expect why(game, b) == """
    B (Bellringers) is no longer on the council.
    In round 2, B (Bellringers) lost power. For example, it no longer tips A+D:
      was: A+D = 10, and with B = 14, which reaches 14
      now: there's no bloc B
    """
}

test "a gain is explained by a coalition that used to win without the bloc" {
  expect changes_for(0, Council(3), game_with_a_worthless_bloc().council) == """
    A (Anglers) gained power. For example, it now tips D+G:
      was: D+G = 18, which reaches 14 without A
      now: D+G = 17, and with A = 27, which reaches 19
    """
  expect changes_for(0, Council(3), Council(3)) == "No change in your share of power."
}

test "a bloc that wins a majority of its own is told so" {
  var council = Council(3)
  for _ in 0..5 { council.move_seat(0, d, a) }

  expect changes_for(0, Council(3), council) == """
    A (Anglers) gained power. For example, it now tips a vote alone:
      was: A alone = 9, which falls short of 14
      now: A alone = 14, which reaches 14
    """
}

test "a merger is explained for both blocs" {
  var after = Council(3)
  after.set_majority(19)
  var before = copy after
  _ = before.split(0, a, 2)

  expect changes_for(0, before, after) == """
    A (Anglers) gained power. For example, its share moved because D no longer tips B+G:
      was: B+G = 11, and with D = 20, which reaches 19
      now: there's no bloc B
    B (Bellringers) lost power. For example, it no longer tips D+G:
      was: D+G = 18, and with B = 20, which reaches 19
      now: there's no bloc B
    """
}

// ## Reading the words back
// These check what a player reads against the seats, with no help from the code that wrote it.

fn bloc_at(letter: Str) -> Int {
  expect letter.size == 1
  Int(letter[0]) - Int('A')
}

// Checks one line of arithmetic, and returns whether it shows that `subject` tips `partners`.
fn shows_tipping(line: Str, council: Council, subject: Str, partners: [Text]) -> Bool {
  (own, majority) = (council.seats[bloc_at(subject)], council.majority)
  absent = partners.filter(letter => council.seats[bloc_at(letter)] == 0)
  if own == 0 or not absent.is_empty() {
    expect line == "there's no bloc {if own == 0 { copy subject } else { absent.join(" or ") }}"
    return false
  }

  seats = partners.sum(letter => council.seats[bloc_at(letter)])
  sum = "{partners.join("+")} = {seats}"
  expect not partners.has(subject) and Set.of(partners).size == partners.size
  if seats >= majority {
    expect line == "{sum}, which reaches {majority} without {subject}"
    return false
  }

  start = if partners.is_empty() { "{subject} alone" } else { "{sum}, and with {subject}" }
  verdict = if seats + own >= majority { "reaches" } else { "falls short of" }
  expect line == "{start} = {seats + own}, which {verdict} {majority}"
  seats + own >= majority
}

fn letters_in(coalition: Str) -> List<Text> { coalition.split('+').map(letter => copy letter) }

// Checks the three lines that explain a bloc's gain or loss.
fn expect_true_story(lines: [Str], before: Council, after: Council, bloc: Bloc, has_gained: Bool) {
  letter = "ABCDEFGHIJKLMNO"[bloc..bloc + 1]
  (headline, example) = lines[0].cut_text(" power. For example, ")
  expect headline.starts_with("{letter} (")
    and headline.ends_with(if has_gained { ") gained" } else { ") lost" })

  words = (example else "").trim_prefix("its share moved because ").trim_suffix(":").words().list()
  subject = if words[0] == "it" { letter } else { words[0] }
  tips_now = words[1..3] == ["now", "tips"]
  expect tips_now or words[1..4] == ["no", "longer", "tips"]
  expect has_gained == ((subject == letter) == tips_now)

  last = words[words.size - 1]
  partners = if last == "alone" { [] } else { letters_in(last) }
  expect shows_tipping(lines[1].trim_prefix("  was: "), before, subject, partners) != tips_now
  expect shows_tipping(lines[2].trim_prefix("  now: "), after, subject, partners) == tips_now
}

test "each leader is told of all their gains and losses, and every word is true" (seed: u32) {
  (before, after) = samples.councils(each(3, 4, 5), seed)
  (was, now) = (before.powers(), after.powers())
  for leader in 0..after.leaders {
    text = changes_for(leader, before, after)
    lines = text.lines()
    var checked = 0
    for bloc in 3 * leader..3 * leader + 3 {
      gain = now[bloc] * was.sum() - was[bloc] * now.sum()
      if gain == 0 { continue }
      expect lines.size >= checked + 3
      expect_true_story(lines[checked..checked + 3], before, after, bloc, gain > 0)
      checked += 3
    }

    expect if checked == 0 {
      text == "No change in your share of power."
    } else {
      lines.size == checked
    }
  }
}

test "why counts a bloc's coalitions, and shows up to three different ones" (seed: u32) {
  (_, council) = samples.councils(each(3, 4, 5), seed)
  for bloc in council.blocs() {
    (text, count) = (standing(council, bloc), council.powers()[bloc])
    lines = text.lines()
    expect lines[0].contains(
      if count == 0 { ") tips no coalition" } else { ") tips {count.with_commas()} coalition" }
    )
    expect Set.of(lines[1..].map(line => copy line)).size == min(count, 3)
    for line in lines[1..] {
      partners = if line.contains("alone") { [] } else { letters_in(line.trim().cut(' ').0) }
      expect shows_tipping(line.trim(), council, text[..1], partners)
    }
  }
}

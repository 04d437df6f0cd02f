expect parse("  NEW   Ann ") == :new("Ann")
expect parse("new") fails :unknown_command
expect parse("dance") fails :unknown_command

expect parse("Move d A") == :in_town(:play(:move_seat(3, 0)))
expect parse("split o 4") == :in_town(:play(:split(14, 4)))
expect parse("merge B A") == :in_town(:play(:merge(1, 0)))
expect parse("propose 16") == :in_town(:play(:propose(16)))
expect parse("try merge B A") == :in_town(:preview(:merge(1, 0)))
expect parse("split A") fails :bad_action
expect parse("move A P") fails :bad_letter
expect parse("propose 99999999999999999999") fails :bad_number
expect parse("start 6") fails :bad_size

expect parse("YES  15") == :in_town(:vote(true, 15))
expect parse("no 20") == :in_town(:vote(false, 20))

expect parse("OFFER bob  100 For Move d a")
  == :in_town(:offer(Bid { name: "bob", price: 100, deed: :turn(:move_seat(3, 0)) }))

expect parse("offer Bot-Edna 1 for NO 19")
  == :in_town(:offer(Bid { name: "Bot-Edna", price: 1, deed: :vote(false, 19) }))

expect parse("try Offer Bob 5 for pass")
  == :in_town(:preview_offer(Bid { name: "Bob", price: 5, deed: :turn(:pass) }))

test "an offer has a name, a price and one whole deed" {
  expect parse("offer {each("", "Bob", "Bob 5", "Bob 5 pass", "5 for pass")}") fails :bad_offer
  expect parse(
    "offer Bob {each("0", "-5", "1.5", "all", "99999999999999999999")} for pass"
  ) fails :bad_price
  expect parse(
    "offer Bob 5 for {each("", "yes", "no 19 19", "split D", "pass now", "quit")}"
  ) fails :bad_deed
}

test "a vote names one whole number, or else no majority at all" {
  rest = each("", "many", "15 15", "15.0", "99999999999999999999")
  expect parse("yes {rest}") == :in_town(:vote(true, none))
  expect parse("no {rest}") == :in_town(:vote(false, none))
}

test "a name is short and plain" {
  expect parse("new abcdefghijk2") == :new("abcdefghijk2")
  expect parse("new {each("abcdefghijklm", "2nd", "ann:", "é", "a\u{1b}[2J")}") fails :bad_name
}

test "speech can't hold control characters" {
  expect parse("say  Ça va,  Bob?") == :in_town(:say("Ça va,  Bob?"))
  expect parse("say {each("", "a\rNo: b", "\u{1b}[2J", "\u{9b}2J", "\u{202e}a")}") fails :bad_speech
}

test "no line makes the parser panic" (line: Text) {
  _ = parse(line) catch _ { return }
}

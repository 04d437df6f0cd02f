expect parse("  NEW   Ann ") == :new("Ann")
expect parse("new") fails :unknown_command
expect parse("dance") fails :unknown_command

test "a name is short and plain" {
  expect parse("new abcdefghijk2") == :new("abcdefghijk2")
  expect parse("new {each("abcdefghijklm", "2nd", "ann:", "é", "a\u{1b}[2J")}") fails :bad_name
}

test "speech can't hold control characters" {
  expect parse("say  Ça va,  Bob?") == :in_town(:say("Ça va,  Bob?"))
  expect parse("say {each("", "a\rNo: b", "\u{1b}[2J", "\u{9b}2J", "\u{202e}a")}") fails :bad_speech
}

test "no line makes the parser panic" (line: Text) {
  _ = parse(line) catch _ { return }
}

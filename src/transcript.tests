// Finds things in what a player has been told.
pub fn text_between(text: Str, before: Str, after: Str) -> Text? {
  copy (try text.cut_text(before).1).cut_text(after).0
}

pub fn town_joined(told: Str) -> Text {
  text_between(told, "Welcome to ", ",") else panic("there's no welcome")
}

pub fn find_rejoin_line(told: Str) -> Text? { text_between(told, "come back with: ", "\n") }

pub fn rejoin_line(told: Str) -> Text { find_rejoin_line(told) else panic("there's no key") }

pub fn town_in(rejoin: Str) -> Text { rejoin.words().get(1) else panic("there's no town") }

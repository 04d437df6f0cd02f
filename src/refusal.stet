// Why a command was turned down. A refused command changes nothing.
pub table Refusal | message: Str {
  unknown_command | "that isn't a command. Type help for the list."
  bad_name        | "a name is 1 to 12 letters or digits, and begins with a letter."
  already_seated  | "you're already on a council."
}

// Why a command was turned down. A refused command changes nothing.
pub type Refusal =
  | unknown_command
  | bad_name
  | already_seated
  | no_such_bloc
  | same_bloc
  | not_your_bloc
  | neither_is_yours
  | last_seat
  | bad_split
  | too_many_blocs
  | bad_majority
  | same_majority
  | not_your_turn
  | took_last_turn
  | vote_is_open
  | no_vote
  | wrong_majority(open: Size)
  | not_seated
  | no_such_town
  | town_is_full
  | name_is_taken
  | bad_speech
  | too_much_talk(seconds: Int)
  | bad_number
  | bad_size
  | not_started
  | already_started
  | bad_letter
  | bad_action
  | bad_key
  | too_long
  | offer_to_self
  | offer_is_open
  | too_few_coins(left: Size)
  | over_limit(left: Size)
  | bad_deed
  | not_their_bloc
  | neither_is_theirs
  | they_lead_three
  | they_took_seat
  | bad_offer
  | bad_price
  | no_such_leader

pub table Refusal.message(self) -> Text {
  :unknown_command      => "that isn't a command. Type help for the list."
  :bad_name             => "a name is 1 to 12 letters or digits, and begins with a letter."
  :already_seated       => "you're already on a council."
  :no_such_bloc         => "there's no such bloc on the council."
  :same_bloc            => "name two different blocs."
  :not_your_bloc        => "you don't lead that bloc."
  :neither_is_yours     => "one of the two blocs has to be yours."
  :last_seat            => "a bloc's last seat can't be moved."
  :bad_split            => "each half of a split needs at least one seat."
  :too_many_blocs       => "you can lead three blocs at most."
  :bad_majority         => "a majority is over half of the seats, and at most three quarters."
  :same_majority        => "that's the majority already."
  :not_your_turn        => "it isn't your turn."
  :took_last_turn       => "you took a rival's seat on your last turn, so you can't on this one."
  :vote_is_open         => "the council is voting. Wait for the result."
  :no_vote              => "there's no proposal that's waiting for your vote."
  :wrong_majority(open) => "the proposal is a majority of {open}. Type yes {open} or no {open}."
  :not_seated           => "you aren't on a council. Type new NAME, or towns."
  :no_such_town         => "there's no such town. Type towns for the list."
  :town_is_full         => "that council is full."
  :name_is_taken        => "someone on that council has that name."
  :bad_speech           => "say needs some words, with no control characters."
  :too_much_talk(wait)  => "that's too much talk, so nobody heard it. Try again in {wait.with_noun("second", "seconds")}."
  :bad_number           => "that isn't a number."
  :bad_size             => "a council has 3 to 5 leaders, counting everyone who's here."
  :not_started          => "no game is being played. Type start when everyone's here."
  :already_started      => "that council's game has already begun."
  :bad_letter           => "name a bloc by its letter, such as A."
  :bad_action           => "write it like one of these: move D A, split A 4, merge A B, propose 16."
  :bad_key              => "no place is being kept under that key. Goodbye."
  :too_long             => "that line is too long."
  :offer_to_self        => "you can't make yourself an offer."
  :offer_is_open        => "you already have an open offer to them, and it can't be changed."
  :too_few_coins(left)  => "you have {left.with_noun("coin", "coins")} to spare, after any open offers."
  :over_limit(left)     => "you may pay or offer 500 coins in a game, and have {left} of that left."
  :bad_deed             => "you can pay for a move, split, merge or pass, or a vote such as yes 19."
  :not_their_bloc       => "they don't lead that bloc."
  :neither_is_theirs    => "one of the two blocs has to be theirs."
  :they_lead_three      => "they can lead three blocs at most."
  :they_took_seat       => "they took a rival's seat on their last turn, so they can't on the next."
  :bad_offer            => "write it like this: offer Bob 100 for move D A."
  :bad_price            => "a price is a whole number from 1 to 500."
  :no_such_leader       => "nobody on the council has that name."
}

// The same reason, when it's a rival's turn that wouldn't be legal.
pub fn Refusal.about_rival(self) -> Refusal {
  match self {
    :not_your_bloc => :not_their_bloc
    :neither_is_yours => :neither_is_theirs
    :too_many_blocs => :they_lead_three
    :took_last_turn => :they_took_seat
    else => self
  }
}

// What a leader can do in a game, and what a rival can offer them for it.
import ./blocs { Bloc, Leader }

pub type Action =
  | move_seat(from: Bloc, to: Bloc)
  | split(bloc: Bloc, seats: Int)
  | merge(kept: Bloc, absorbed: Bloc)
  | propose(majority: Int)
  | pass

pub type Deed = turn(Action) | vote(is_for: Bool, majority: Int)

pub type Price = Size where it >= 1

pub data Offer { payer: Leader, payee: Leader, price: Price, deed: Deed }

pub fn Offer.is_earned_by(self, leader: Leader, deed: Deed) -> Bool {
  @payee == leader and @deed == deed
}

// Councils for other tests to try, and ways to get a game to where a test needs it.
import random
import ./blocs { Leader, LeaderCount }
import ./council { Council }
import ./deed { Deed, Offer }
import ./game { Game }

pub fn pass_turns(edit game: Game, turns: Int) {
  for _ in 0..turns { _ = game.play(game.mover(), :pass) }
}

pub fn make_offer(edit game: Game, payer: Leader, payee: Leader, price: Int, deed: Deed) -> Offer {
  offer = Offer { payer, payee, price, deed }
  event = game.make_offer(offer)
  expect event == :offered(offer)
  offer
}

// Returns a council from partway through a game, and the same one about a round later. Between
// them, the seeds use every letter.
pub fn councils(leaders: LeaderCount, seed: u32) -> (Council, Council) {
  var council = Council(leaders), rng = random.new(u64(seed))
  for _ in 0..rng.below(8 * leaders) { change(edit council, edit rng) }

  before = copy council
  for _ in 0..rng.between(1, 2 * leaders) { change(edit council, edit rng) }

  (before, council)
}

// Does nothing if the change that it draws isn't legal.
fn change(edit council: Council, edit rng: random.Rng) {
  seated = council.blocs()
  (own, other) = (seated[rng.below(seated.size)], seated[rng.below(seated.size)])
  leader = own / 3
  {
    match rng.below(6) {
      0 | 1 => council.move_seat(leader, other, own)
      2 | 3 => _ = council.split(leader, own, rng.between(1, 5))
      4 => council.merge(leader, own, 3 * leader + rng.below(3))
      else => council.set_majority(rng.between(council.min_majority(), council.max_majority()))
    }
  } catch _ {}
}

test "the first few samples use every letter" {
  var used = Set<Int>()
  for seed in 0..10 {
    for bloc in councils(5, u32(seed)).1.blocs() { _ = used.add(bloc) }
  }

  expect used.size == 15
}

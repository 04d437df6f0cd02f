// A computer player. It looks one move ahead, and overlooks some moves so that it can be beaten.
// It takes offers, and makes none.
import random
import ./finances { grant }
import ./blocs { Leader }
import ./council { Council }
import ./deed { Action, Deed }
import ./game { Event, Game }

const chance_to_notice = 0.7

// What a computer may not propose.
pub type Ban = every_proposal | majorities(List<Size>)

fn Ban.covers(self, majority: Size) -> Bool {
  match self {
    :every_proposal => true
    :majorities(banned) => banned.has(majority)
  }
}

// Takes a turn or casts a vote, whichever the game is waiting for from this leader.
pub fn act(edit game: Game, leader: Leader, edit rng: random.Rng, ban: Ban) -> List<Event> {
  if game.proposal is some(open) {
    is_for = would_vote_for(game, leader, game.if_carried(open))
    return game.vote(leader, is_for, open.majority)
  }

  game.play(leader, choose(game, leader, edit rng, ban))
}

fn choose(game: Game, leader: Leader, edit rng: random.Rng, ban: Ban) -> Action {
  claim if result is :propose(majority) {
    ban is :majorities(banned) and banned.all(each => each != majority)
  }

  offered = game.earnable_offers(leader)
    .filter_map(offer => if offer.deed is :turn(action) { action } else { none })
  var actions = candidates(game.council)
  for action in offered { actions.push_unique(action) }

  rng.shuffle(edit actions)

  var best = Action.pass, best_worth = Worth { numerator: 0, denominator: 1 }
  for action in actions {
    if not offered.has(action) and not rng.chance(chance_to_notice) { continue }
    after = game.preview(leader, action) catch _ { continue }  // It isn't legal.
    if action is :propose(majority) {
      if ban.covers(majority) or not would_be_carried(game, leader, after) { continue }
    }

    value = worth(game, leader, :turn(action), after)
    if value.exceeds(best_worth) { (best, best_worth) = (action, value) }
  }

  if worth(game, leader, :turn(:pass), game.council).exceeds(best_worth) { :pass } else { best }
}

// Every action that may be legal, but only one way of writing each split or merge. The game's own
// rules decide which are.
fn candidates(council: Council) -> List<Action> {
  var actions = List<Action>()
  for from in council.blocs() {
    for to in council.blocs() {
      actions.push(:move_seat(from, to))
      if from < to { actions.push(:merge(from, to)) }
    }

    for seats in 1..=council.seats[from] / 2 { actions.push(:split(from, seats)) }
  }

  for majority in council.min_majority()..=council.max_majority() {
    actions.push(:propose(majority))
  }

  actions
}

// Supposes that the others vote as a computer would.
fn would_be_carried(game: Game, proposer: Leader, after: Council) -> Bool {
  var ayes = 0
  for leader in 0..game.council.leaders {
    if leader == proposer or would_vote_for(game, leader, after) {
      ayes += game.council.seats_of(leader)
    }
  }

  ayes >= game.council.majority
}

// It votes as if its vote decided whether the council becomes `after`.
fn would_vote_for(game: Game, leader: Leader, after: Council) -> Bool {
  yes = worth(game, leader, :vote(true, after.majority), after)
  no = worth(game, leader, :vote(false, after.majority), game.council)
  not no.exceeds(yes)
}

// A number of coins, as a fraction so that a tie is exact.
data Worth { numerator: Size, denominator: Size }

fn Worth.exceeds(self, other: Worth) -> Bool {
  @numerator * other.denominator > other.numerator * @denominator
}

// The leader's share of one round's grant on the council after a deed, plus the offers that it
// earns.
fn worth(game: Game, leader: Leader, deed: Deed, after: Council) -> Worth {
  powers = after.powers()
  offered = game.finances.offers.sum(offer => if offer.is_earned_by(leader, deed) {
    offer.price
  } else {
    0
  })

  Worth {
    numerator: grant * blocs.total_for(leader, powers) + offered * powers.sum(),
    denominator: powers.sum(),
  }
}

// A computer player. It looks one move ahead, and overlooks some moves so that it can be beaten.
import random
import ./blocs { Leader }
import ./council { Council }
import ./deed { Action }
import ./game { Event, Game }

const chance_to_notice = 0.7

// Takes a turn or casts a vote, whichever the game is waiting for from this leader.
pub fn act(
  edit game: Game,
  leader: Leader,
  edit rng: random.Rng,
  may_propose: Bool = true,
) -> List<Event> {
  if game.proposal is some(open) {
    is_for = is_content(leader, game.council, game.if_carried(open))
    return game.vote(leader, is_for, open.majority)
  }

  game.play(leader, choose(game, leader, edit rng, may_propose))
}

fn choose(game: Game, leader: Leader, edit rng: random.Rng, may_propose: Bool) -> Action {
  var actions = candidates(game.council)
  rng.shuffle(edit actions)

  var best = Action.pass, best_share = 0.0
  for action in actions {
    if not rng.chance(chance_to_notice) { continue }
    after = game.preview(leader, action) catch _ { continue }  // It isn't legal.
    if action is :propose(_) and not (may_propose and would_be_carried(game.council, after)) {
      continue
    }

    if share(after, leader) > best_share { (best, best_share) = (action, share(after, leader)) }
  }

  if best_share >= share(game.council, leader) { best } else { :pass }
}

// Every action that may be legal. The game's own rules decide which are.
fn candidates(council: Council) -> List<Action> {
  var actions = List<Action>()
  for from in council.blocs() {
    for to in council.blocs() {
      actions.push(:move_seat(from, to))
      if from < to { actions.push(:merge(from, to)) }
    }

    for seats in 1..=council.seats[from] / 2 { actions.push(:split(from, seats)) }
  }

  for majority in council.min_majority()..=council.max_majority() {
    actions.push(:propose(majority))
  }

  actions
}

// Supposes that the others vote as a computer would.
fn would_be_carried(before: Council, after: Council) -> Bool {
  var ayes = 0
  for leader in 0..before.leaders {
    if is_content(leader, before, after) { ayes += before.seats_of(leader) }
  }

  ayes >= before.majority
}

fn is_content(leader: Leader, before: Council, after: Council) -> Bool {
  share(after, leader) >= share(before, leader)
}

fn share(council: Council, leader: Leader) -> F64 {
  powers = council.powers()
  F64(blocs.total_for(leader, powers)) / F64(powers.sum())
}

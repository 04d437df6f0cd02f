// Plays whole games with offers drawn at random, beside a plain ledger that's written from the
// rules in NOTES.md. Half of the turns and votes are a computer's.
import random
import ./blocs { Leader }
import ./computer
import ./council { Council }
import ./deed { Action, Deed, Offer }
import ./game { Event, Game }

data Ledger { coins: List<Int>, paid: List<Int>, open: List<Offer> = [] }

fn Ledger.room(self, payer: Leader) -> Int {
  promised = @open.filter(offer => offer.payer == payer).sum(offer => offer.price)
  min(@coins[payer], 500 - @paid[payer]) - promised
}

fn Ledger.accepts(self, game: Game, offer: Offer) -> Bool {
  seats = game.council.total_seats()
  is_deed_allowed = match offer.deed {
    :turn(action) => action is not :propose(_) and is_legal(game, offer.payee, action)
    :vote(_, majority) =>
      majority != game.council.majority and seats < 2 * majority and 4 * majority <= 3 * seats
  }

  is_deed_allowed
    and offer.payer != offer.payee
    and offer.price <= @room(offer.payer)
    and not @open.any(other => (other.payer, other.payee) == (offer.payer, offer.payee))
}

fn is_legal(game: Game, leader: Leader, action: Action) -> Bool {
  _ = game.preview(leader, action) catch _ { return false }
  true
}

// Returns what everyone should be told about offers.
fn Ledger.settle(edit self, leader: Leader, deed: Deed, is_game_over: Bool) -> List<Event> {
  var told = List<Event>()
  for offer in replace(edit @open, []) {
    if offer.payee == leader and offer.deed == deed {
      @coins[offer.payer] -= offer.price
      @paid[offer.payer] += offer.price
      @coins[leader] += offer.price
      told.push(:earned(offer))
    } else if is_game_over or (offer.payee == leader and deed is :turn(_)) {
      told.push(:lapsed(offer))
    } else {
      @open.push(offer)
    }
  }

  told
}

// It may not be legal. There are few enough that a random turn often matches a random offer.
fn any_action(council: Council, leader: Leader, edit rng: random.Rng) -> Action {
  (own, rival) = (3 * leader, 3 * rng.below(council.leaders))
  match rng.below(7) {
    0 => :move_seat(own, rival)
    1 => :move_seat(rival, own)
    2 => :split(own, rng.between(1, 8))
    3 => if rng.chance(0.5) { :merge(own, own + 1) } else { :merge(own + 1, own) }
    4 | 5 => :propose(any_majority(council, edit rng))
    else => :pass
  }
}

fn any_majority(council: Council, edit rng: random.Rng) -> Int {
  [council.min_majority(), council.max_majority(), council.max_majority() + 1][rng.below(3)]
}

fn Ledger.draw_offer(edit self, edit game: Game, edit rng: random.Rng) {
  (payer, payee) = (rng.below(@coins.size), rng.below(@coins.size))
  price = [rng.between(1, 30), rng.between(1, 30), @room(payer), @room(payer) + 1][rng.below(4)]
  if price == 0 { return }
  deed: Deed = if rng.chance(0.5) {
    :turn(any_action(game.council, payee, edit rng))
  } else {
    :vote(rng.chance(0.5), any_majority(game.council, edit rng))
  }

  offer = Offer { payer, payee, price, deed }
  is_accepted = @accepts(game, offer)
  before = copy game
  _ = game.make_offer(offer) catch _ {
    expect not is_accepted and game == before
    return
  }

  expect is_accepted
  @open.push(offer)
}

fn deed_in(event: Event, before: Game) -> Deed {
  match event {
    :moved_seat(_, from, to) => :turn(:move_seat(from, to))
    :split(_, bloc, _, seats) => :turn(:split(bloc, seats))
    :merged(_, kept, absorbed) => :turn(:merge(kept, absorbed))
    :proposed(_, majority) => :turn(:propose(majority))
    :passed(_) => :turn(:pass)
    :voted(_, is_for) => :vote(is_for, before.proposal?.majority else panic("a vote is open"))
    else => panic("the deed is told first")
  }
}

fn Ledger.worth(self, game: Game, leader: Leader, deed: Deed) -> F64 {
  after = match deed {
    :turn(action) => game.preview(leader, action)
    :vote(true, majority) => game.preview(leader, :propose(majority))
    :vote(false, _) => game.council
  }

  powers = after.powers()
  offered =
    @open.filter(offer => (offer.payee, offer.deed) == (leader, deed)).sum(offer => offer.price)
  1000.0 * F64(powers[3 * leader..3 * leader + 3].sum()) / F64(powers.sum()) + F64(offered)
}

// Nothing that a computer is sure to notice is worth more than what it chose.
fn Ledger.check_choice(self, game: Game, leader: Leader, chosen: Deed) {
  rounding = 1e-9  // Two worths that really differ are further apart than this.
  value = @worth(game, leader, chosen)
  if chosen is :vote(is_for, majority) {
    margin = value - @worth(game, leader, :vote(not is_for, majority))
    expect margin > if is_for { -rounding } else { rounding }
    return
  }

  expect value > @worth(game, leader, :turn(:pass)) - rounding
  for offer in @open {
    if offer.payee == leader and offer.deed is :turn(action) and is_legal(game, leader, action) {
      expect value > @worth(game, leader, offer.deed) - rounding
    }
  }
}

test "offers are accepted, paid, lapsed and told of as a plain ledger says" (seed: u32) {
  leaders = each(3, 4, 5)
  var game = Game(leaders), rng = random.new(u64(seed))
  var ledger = Ledger { coins: List.filled(leaders, 0), paid: List.filled(leaders, 0) }
  while rng.choice(game.awaited()) is some(leader) {
    for _ in 0..4 { ledger.draw_offer(edit game, edit rng) }

    before = copy game
    is_computer = rng.chance(0.5)
    events = if is_computer {
      computer.act(edit game, leader, edit rng, computer.no_ban)
    } else if game.proposal is some(open) {
      game.vote(leader, rng.chance(0.6), open.majority)
    } else {
      game.play(leader, any_action(game.council, leader, edit rng)) catch _ { continue }
    }

    deed = deed_in(events[0], before)
    if is_computer { ledger.check_choice(before, leader, deed) }
    told = ledger.settle(leader, deed, game.is_over())
    expect told.all(event => events.has(event))
    expect told.size == events.count(event => event is :earned(_) | :lapsed(_))

    // A payout comes after all of those.
    if events.last() is some(:paid(report)) {
      for bloc, coins in report.payout.coins { ledger.coins[bloc / 3] += coins }
    }

    expect game.finances.offers == ledger.open
    for each, coins in ledger.coins {
      expect game.finances.purses[each] == coins and ledger.paid[each] <= 500
      expect game.finances.may_still_offer(each) == ledger.room(each)
    }
  }
}

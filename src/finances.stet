// The town's money: what's in each leader's purse, what they've offered each other, and what's
// carried forward in the treasury.
import ./blocs { Leader, LeaderCount }
import ./council { Council }
import ./deed { Deed, Offer }
import ./refusal { Refusal }
import ./treasury { Payout }

pub const grant = 1000      // What the treasury receives each round.
const spending_limit = 500  // For a whole game, so that a loser can't just hand over their purse.

pub type Finances {
  pub readonly purses: List<Size>,        // For each leader.
  pub readonly spent: List<Size>,         // What each has paid to rivals.
  pub readonly offers: List<Offer> = [],  // The open ones, oldest first.
  pub readonly carried: Size = 0,
  pub readonly rounds_paid: Size = 0,
}
  // Every coin that was ever granted is with a leader or still in the treasury.
  claim @purses.sum() + @carried == @rounds_paid * grant
  claim @spent.size == @purses.size
  // **Cover.** Every open offer could be paid at once, without taking a purse below zero or
  // anyone's payments over 500.
  claim every leader, purse in @purses {
    owed(@offers, leader) <= purse and @spent[leader] + owed(@offers, leader) <= 500
  }
  // **Limit.** Whatever leaves a purse counts toward that 500 for good, and was on offer.
  claim every method {
    @purses.size == (old @purses).size and every leader, had in old @purses {
      max(had - @purses[leader], 0)
        <= @spent[leader] - (old @spent)[leader]
        <= owed(old @offers, leader)
    }
  }
  // An offer is between two leaders of this game.
  claim every offer in @offers {
    offer.payer != offer.payee and offer.payer < @purses.size and offer.payee < @purses.size
  }

// What a leader would pay if all of these offers were earned.
pub spec fn owed(offers: [Offer], leader: Int) -> Int {
  offers.sum(offer => if offer.payer == leader { offer.price } else { 0 })
}

// What a leader would be paid if all of these offers were earned.
pub spec fn due(offers: [Offer], leader: Int) -> Int {
  offers.sum(offer => if offer.payee == leader { offer.price } else { 0 })
}

pub fn Finances.new(leaders: LeaderCount) -> Finances {
  Finances { purses: List.filled(leaders, 0), spent: List.filled(leaders, 0) }
}

// What the next payout will share out.
pub fn Finances.treasury(self) -> Size { @carried + grant }

// Whether `after` is these finances with one more round paid. Each leader gets what their own blocs
// earned, and nothing else.
pub spec fn Finances.is_credited_to(self, after: Finances, payout: Payout) -> Bool {
  after.carried == payout.remainder
    and after.rounds_paid == @rounds_paid + 1
    and after.purses.size == @purses.size
    and payout.coins.size == 3 * @purses.size
    and every leader, had in @purses {
      after.purses[leader] == had + payout.coins[3 * leader..3 * leader + 3].sum()
    }
}

pub fn Finances.pay_round(edit self, council: Council) -> Payout {
  require @purses.size == council.leaders
  claim result.is_share_out(old @carried + grant, council.seats, council.majority)
  claim (old self).is_credited_to(self, result)
  claim @spent == old @spent and @offers == old @offers

  payout = treasury.share_out(@treasury(), council.seats, council.majority)
  var purses = copy @purses
  for leader in 0..council.leaders {
    invariant purses.sum() == @purses.sum() + payout.coins[..3 * leader].sum()
    invariant every each in 0..council.leaders {
      purses[each]
        == @purses[each]
          + if each < leader { payout.coins[3 * each..3 * each + 3].sum() } else { 0 }
    }

    purses[leader] += blocs.total_for(leader, payout.coins)
  }

  self = Finances { ..self, purses, carried: payout.remainder, rounds_paid: @rounds_paid + 1 }
  payout
}

// ## Offers

pub spec fn Finances.room(self, leader: Leader) -> Int {
  min(@purses[leader], 500 - @spent[leader]) - owed(@offers, leader)
}

pub spec fn Finances.may_promise(self, offer: Offer) -> Bool {
  offer.payer != offer.payee
    and offer.price <= @room(offer.payer)
    and every open in @offers { open.payer != offer.payer or open.payee != offer.payee }
}

// The open offers to this leader that name this very deed.
pub spec fn Finances.naming(self, leader: Leader, deed: Deed) -> [Offer] {
  @offers.filter(offer => offer.payee == leader and offer.deed == deed)
}

fn Finances.promised_by(self, leader: Leader) -> Size {
  @offers.sum(offer => if offer.payer == leader { offer.price } else { 0 })
}

fn Finances.unpromised(self, leader: Leader) -> Size { @purses[leader] - @promised_by(leader) }

fn Finances.allowance(self, leader: Leader) -> Size {
  spending_limit - @spent[leader] - @promised_by(leader)
}

// The highest price that a leader could offer now.
pub fn Finances.may_still_offer(self, leader: Leader) -> Size {
  claim result == @room(leader)

  min(@unpromised(leader), @allowance(leader))
}

// The coins stay in the payer's purse until they're earned.
pub fn Finances.promise(edit self, offer: Offer) {
  require offer.payer < @purses.size and offer.payee < @purses.size
  claim succeeds == (old self).may_promise(offer)
  claim @offers == if succeeds { old @offers + [offer] } else { old @offers }
  claim identical(self, Finances { ..old self, offers: @offers })

  Offer { payer, payee, price, .. } = offer
  if payer == payee { fail Refusal.offer_to_self }
  if @offers.any(open => open.payer == payer and open.payee == payee) { fail Refusal.offer_is_open }
  if price > @may_still_offer(payer) {
    if @allowance(payer) < @unpromised(payer) { fail Refusal.over_limit(@allowance(payer)) }
    fail Refusal.too_few_coins(@unpromised(payer))
  }

  @offers.push(offer)
}

// Pays the offers that a leader's deed earns, and returns them.
pub fn Finances.pay_for(edit self, leader: Leader, deed: Deed) -> List<Offer> {
  claim result == (old self).naming(leader, deed)
  claim @offers == (old @offers).filter(offer => not (offer.payee == leader and offer.deed == deed))
  claim @purses.size == (old @purses).size and every each, had in old @purses {
    @purses[each] == had - owed(result, each) + due(result, each)
      and @spent[each] == (old @spent)[each] + owed(result, each)
  }

  claim @carried == old @carried and @rounds_paid == old @rounds_paid

  earned = @offers.filter(offer => offer.is_earned_by(leader, deed))
  for at, offer in earned {
    invariant @purses.size == (old @purses).size
      and @spent.size == @purses.size
      and @purses.sum() == (old @purses).sum()
    invariant every each, had in old @purses {
      @purses[each] == had - owed(earned[..at], each) + due(earned[..at], each)
        and @spent[each] == (old @spent)[each] + owed(earned[..at], each)
    }

    @purses[offer.payer] -= offer.price
    @spent[offer.payer] += offer.price
    @purses[leader] += offer.price
  }

  @offers.retain(offer => not offer.is_earned_by(leader, deed))
  prove every each in 0..@purses.size {
    owed(@offers, each) == owed(old @offers, each) - owed(earned, each)
  } by {
    filter_sum(
      old @offers,
      offer => offer.is_earned_by(leader, deed),
      offer => if offer.payer == each { offer.price } else { 0 },
    )
  }

  earned
}

// Ends the offers to a leader without paying them, and returns them.
pub fn Finances.lapse_offers_to(edit self, leader: Leader) -> List<Offer> {
  lapsed = @offers.filter(offer => offer.payee == leader)
  @offers.retain(offer => offer.payee != leader)
  lapsed
}

pub fn Finances.lapse_all_offers(edit self) -> List<Offer> { replace(edit @offers, []) }

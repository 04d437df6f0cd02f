// The town's money: what's in each leader's purse, what they've offered each other, and what's
// carried forward in the treasury.
import ./blocs { Leader, LeaderCount }
import ./council { Council }
import ./deed { Deed, Offer }
import ./refusal { Refusal }
import ./treasury { Payout }

pub const grant = 1000      // What the treasury receives each round.
const spending_limit = 500  // For a whole game, so that a loser can't just hand over their purse.

pub type Accounts {
  pub readonly purses: List<Size>,        // For each leader.
  pub readonly spent: List<Size>,         // What each has paid to rivals.
  pub readonly offers: List<Offer> = [],  // The open ones, oldest first.
  pub readonly carried: Size = 0,
  pub readonly rounds_paid: Size = 0,
}
  // Every coin that was ever granted is with a leader or still in the treasury.
  claim @purses.sum() + @carried == @rounds_paid * grant

pub fn Accounts.new(leaders: LeaderCount) -> Accounts {
  Accounts { purses: List.filled(leaders, 0), spent: List.filled(leaders, 0) }
}

// What the next payout will share out.
pub fn Accounts.treasury(self) -> Size { @carried + grant }

// Whether `after` is these accounts with one more round paid. Each leader gets what their own blocs
// earned, and nothing else.
pub spec fn Accounts.is_credited_to(self, after: Accounts, payout: Payout) -> Bool {
  after.carried == payout.remainder
    and after.rounds_paid == @rounds_paid + 1
    and after.purses.size == @purses.size
    and payout.coins.size == 3 * @purses.size
    and every leader, had in @purses {
      after.purses[leader] == had + payout.coins[3 * leader..3 * leader + 3].sum()
    }
}

pub fn Accounts.pay_round(edit self, council: Council) -> Payout {
  require @purses.size == council.leaders
  claim result.is_share_out(old @carried + grant, council.seats, council.majority)
  claim (old self).is_credited_to(self, result)

  payout = treasury.share_out(@treasury(), council.seats, council.majority)
  var purses = copy @purses
  for leader in 0..council.leaders {
    invariant purses.sum() == @purses.sum() + payout.coins[..3 * leader].sum()
    invariant every each in 0..council.leaders {
      purses[each]
        == @purses[each]
          + if each < leader { payout.coins[3 * each..3 * each + 3].sum() } else { 0 }
    }

    purses[leader] += blocs.total_for(leader, payout.coins)
  }

  self = Accounts { ..self, purses, carried: payout.remainder, rounds_paid: @rounds_paid + 1 }
  payout
}

// ## Offers

fn Accounts.promised_by(self, leader: Leader) -> Size {
  @offers.sum(offer => if offer.payer == leader { offer.price } else { 0 })
}

fn Accounts.unpromised(self, leader: Leader) -> Size { @purses[leader] - @promised_by(leader) }

fn Accounts.allowance(self, leader: Leader) -> Size {
  spending_limit - @spent[leader] - @promised_by(leader)
}

// The highest price that a leader could offer now.
pub fn Accounts.may_still_offer(self, leader: Leader) -> Size {
  min(@unpromised(leader), @allowance(leader))
}

// The coins stay in the payer's purse until they're earned.
pub fn Accounts.promise(edit self, offer: Offer) {
  require offer.payer < @purses.size and offer.payee < @purses.size

  Offer { payer, payee, price, .. } = offer
  if payer == payee { fail Refusal.offer_to_self }
  if @offers.any(open => open.payer == payer and open.payee == payee) { fail Refusal.offer_is_open }
  if price > @may_still_offer(payer) {
    if @allowance(payer) < @unpromised(payer) { fail Refusal.over_limit(@allowance(payer)) }
    fail Refusal.too_few_coins(@unpromised(payer))
  }

  @offers.push(offer)
}

// Pays the offers that a leader's deed earns, and returns them.
pub fn Accounts.pay_for(edit self, leader: Leader, deed: Deed) -> List<Offer> {
  earned = @offers.filter(offer => offer.is_earned_by(leader, deed))
  for offer in earned {
    @purses[offer.payer] -= offer.price
    @spent[offer.payer] += offer.price
    @purses[leader] += offer.price
  }

  @offers.retain(offer => not offer.is_earned_by(leader, deed))
  earned
}

// Ends the offers to a leader without paying them, and returns them.
pub fn Accounts.lapse_offers_to(edit self, leader: Leader) -> List<Offer> {
  lapsed = @offers.filter(offer => offer.payee == leader)
  @offers.retain(offer => offer.payee != leader)
  lapsed
}

pub fn Accounts.lapse_all_offers(edit self) -> List<Offer> { replace(edit @offers, []) }

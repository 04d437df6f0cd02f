// The town's money: what's in each leader's purse, and what's carried forward in the treasury.
import ./blocs { LeaderCount }
import ./council { Council }
import ./treasury { Payout }

pub const grant = 1000  // What the treasury receives each round.

pub type Accounts {
  pub readonly purses: List<Size>,  // For each leader.
  pub readonly carried: Size = 0,
  pub readonly rounds_paid: Size = 0,
}
  // Every coin that was ever granted is with a leader or still in the treasury.
  claim @purses.sum() + @carried == @rounds_paid * grant

pub fn Accounts.new(leaders: LeaderCount) -> Accounts {
  Accounts { purses: List.filled(leaders, 0) }
}

// What the next payout will share out.
pub fn Accounts.treasury(self) -> Size { @carried + grant }

// Whether `after` is these accounts with one more round paid. Each leader gets what their own blocs
// earned, and nothing else.
pub spec fn Accounts.is_credited_to(self, after: Accounts, payout: Payout) -> Bool {
  after.carried == payout.remainder
    and after.rounds_paid == @rounds_paid + 1
    and after.purses.size == @purses.size
    and payout.coins.size == 3 * @purses.size
    and every leader, had in @purses {
      after.purses[leader] == had + payout.coins[3 * leader..3 * leader + 3].sum()
    }
}

pub fn Accounts.pay_round(edit self, council: Council) -> Payout {
  require @purses.size == council.leaders
  claim result.is_share_out(old @carried + grant, council.seats, council.majority)
  claim (old self).is_credited_to(self, result)

  payout = treasury.share_out(@treasury(), council.seats, council.majority)
  var purses = copy @purses
  for leader in 0..council.leaders {
    invariant purses.sum() == @purses.sum() + payout.coins[..3 * leader].sum()
    invariant every each in 0..council.leaders {
      purses[each]
        == @purses[each]
          + if each < leader { payout.coins[3 * each..3 * each + 3].sum() } else { 0 }
    }

    purses[leader] += blocs.total_for(leader, payout.coins)
  }

  self = Accounts { purses, carried: payout.remainder, rounds_paid: @rounds_paid + 1 }
  payout
}

test "odd coins are carried forward until they can be shared" {
  var accounts = Accounts(3)
  _ = accounts.pay_round(Council(3))
  _ = accounts.pay_round(Council(3))
  expect (accounts.purses, accounts.treasury()) == ([666, 666, 666], 1002)

  _ = accounts.pay_round(Council(3))
  expect (accounts.purses, accounts.carried) == ([1000, 1000, 1000], 0)
}

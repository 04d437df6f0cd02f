// Shares out the treasury in proportion to power.
import ./power

// Each list has an item for each bloc.
pub data Payout { powers: List<Size>, coins: List<Size>, remainder: Size }

// Whether each bloc is paid its share of this treasury by its power on this council.
pub spec fn Payout.is_share_out(self, treasury: Int, seats: [Size], majority: Int) -> Bool {
  @powers.size == seats.size
    and @coins.size == seats.size
    and @powers.sum() > 0
    and @coins.sum() + @remainder == treasury
    and every bloc in 0..seats.size {
      @powers[bloc] == power.power_of(seats, majority, bloc)
        and @coins[bloc] == treasury * @powers[bloc] / @powers.sum()
    }
}

// Pays each bloc its share, rounded down. What's left is carried forward, since giving an odd coin
// to any one bloc would favor it over its equals.
pub fn share_out(treasury: Size, seats: [Size], majority: Size) -> Payout {
  require 0 < majority <= seats.sum()
  claim result.is_share_out(treasury, seats, majority)

  // **Exact sums.** No coin is made or lost, and only the odd coins are held back.
  claim result.coins.sum() + result.remainder == treasury
  claim result.remainder < seats.size

  // **No power, no pay.**
  claim every bloc in 0..seats.size {
    if power.power_of(seats, majority, bloc) == 0 { result.coins[bloc] == 0 }
  }

  // **Fair pay.** No bloc earns less than one that's no bigger, so equal blocs earn the same.
  claim every a in 0..seats.size {
    every b in 0..seats.size {
      if seats[a] <= seats[b] { result.coins[a] <= result.coins[b] }
    }
  }

  powers = power.count(seats, majority)
  coins = divide(treasury, powers)
  remainder = treasury - coins.sum()
  Payout { powers, coins, remainder }
}

fn divide(treasury: Size, weights: [Size]) -> List<Size> {
  proved require weights.sum() > 0
  claim result.size == weights.size
  claim every at in 0..weights.size { result[at] == treasury * weights[at] / weights.sum() }
  claim treasury - weights.size < result.sum() <= treasury

  whole = weights.sum()
  var shares = List<Size>()
  for at, weight in weights {
    // Rounding has cost each share so far less than one coin.
    invariant 0 <= treasury * weights[..at].sum() - shares.sum() * whole <= at * (whole - 1)

    shares.push(treasury * weight / whole)
  }

  shares
}

// What a turn or a vote has to do, in the terms that the claims in game.stet use. None of it runs.
part of game

// Three leaders play 6 rounds, four play 8 and five play 10.
spec fn last_turn(leaders: Int) -> Int { 2 * leaders * leaders }

// Whoever began one round goes last in the next.
spec fn Game.is_turn_of(self, leader: Int) -> Bool {
  leaders = @council.leaders
  @turns_taken < last_turn(leaders)
    and leader == (@turns_taken / leaders + @turns_taken % leaders) % leaders
}

spec fn is_from_rival(leader: Int, action: Action) -> Bool {
  action is :move_seat(from, _) and from / 3 != leader
}

spec fn Game.allows(self, leader: Int, action: Action) -> Bool {
  @proposal is none and @is_turn_of(leader) and @would_allow(leader, action)
}

// Whether an action would be legal if it were this leader's turn.
spec fn Game.would_allow(self, leader: Int, action: Action) -> Bool {
  match action {
    :move_seat(from, to) => @council.may_move_seat(leader, from, to)
      and not (is_from_rival(leader, action) and @has_just_taken[leader])
    :split(bloc, seats) => @council.may_split(leader, bloc, seats)
    :merge(kept, absorbed) => @council.may_merge(leader, kept, absorbed)
    :propose(majority) => @council.may_have_majority(majority)
    :pass => true
  }
}

spec fn Game.allows_vote(self, leader: Leader) -> Bool {
  @proposal is some(open) and leader < @council.leaders and open.awaits(leader)
}

spec fn Game.allows_offer(self, offer: Offer) -> Bool {
  @turns_taken < last_turn(@council.leaders) and @finances.may_promise(offer) and match offer.deed {
    :turn(action) => action is not :propose(_) and @would_allow(offer.payee, action)
    :vote(_, majority) => @council.may_have_majority(majority)
  }
}

// Whether `after` is this game once the leader has taken an action that it allows.
spec fn Game.is_played_to(self, after: Game, leader: Leader, action: Action) -> Bool {
  took_seat = is_from_rival(leader, action)
  if after.has_just_taken != @has_just_taken.with_item_at(leader, took_seat) { return false }

  (was, now) = (@council, after.council)
  is_done = match action {
    :move_seat(from, to) => was.transfers(now, 1, from, to)
    :split(bloc, seats) => was.transfers(now, seats, bloc, was.spare_bloc(leader))
    :merge(kept, absorbed) => was.transfers(now, was.seats[absorbed], absorbed, kept)
    :propose(majority) => return @settles_to(after, majority, [leader], [])
    :pass => now == was
  }

  is_done and @ends_turn(after)
}

spec fn is_undecided(open: Proposal, council: Council) -> Bool {
  seats_cast(council, open.ayes)
    < council.majority
    <= council.seats.sum() - seats_cast(council, open.noes)
}

// Whether `after` is this game once these votes on a new majority have been counted. The proposal
// is carried, or defeated, or else left open.
spec fn Game.settles_to(self, after: Game, majority: Int, ayes: [Leader], noes: [Leader]) -> Bool {
  if after.council.seats != @council.seats { return false }
  if seats_cast(@council, ayes) >= @council.majority {
    return after.council.majority == majority and @ends_turn(after)
  }

  if after.council.majority != @council.majority { return false }
  if @council.seats.sum() - seats_cast(@council, noes) < @council.majority {
    return @ends_turn(after)
  }

  after.proposal is some(open)
    and open.majority == majority
    and open.ayes == ayes
    and open.noes == noes
    and after.turns_taken == @turns_taken
    and @pays_nothing(after)
}

spec fn Game.ends_turn(self, after: Game) -> Bool {
  after.proposal is none
    and after.turns_taken == @turns_taken + 1
    and if after.turns_taken % @council.leaders == 0 {
      @pays_round(after)
    } else {
      @pays_nothing(after)
    }
}

// The treasury is left alone.
spec fn Game.pays_nothing(self, after: Game) -> Bool {
  after.finances.carried == @finances.carried
    and after.finances.rounds_paid == @finances.rounds_paid
    and after.last_report == @last_report
}

// A round is paid on the council as it stands in `after`, which has the last turn's change.
spec fn Game.pays_round(self, after: Game) -> Bool {
  report = after.last_report else return false
  report.after == after.council
    and (if @last_report is some(previous) { report.before == previous.after })
    and report.round == after.finances.rounds_paid
    and report.treasury == @finances.carried + 1000
    and report.payout.is_share_out(report.treasury, after.council.seats, after.council.majority)
    and after.finances.carried == report.payout.remainder
    and after.finances.rounds_paid == @finances.rounds_paid + 1
}

// Whether `after` has the purses and the open offers that follow from a leader's deed. One that's
// paid is closed, and a turn closes all of the offers to that leader.
spec fn Game.pays_for(self, after: Game, leader: Leader, deed: Deed) -> Bool {
  kept = match deed {
    :turn(_) => @finances.offers.filter(offer => offer.payee != leader)
    :vote(_, _) =>
      @finances.offers.filter(offer => not (offer.payee == leader and offer.deed == deed))
  }

  @moves_coins(after, @finances.naming(leader, deed), kept)
}

// Each purse changes by just the offers that were earned, and any payout. The offers that are
// `kept` stay open, unless the game is over.
spec fn Game.moves_coins(self, after: Game, earned: [Offer], kept: [Offer]) -> Bool {
  (was, now) = (@finances, after.finances)
  now.offers == (if after.turns_taken < last_turn(@council.leaders) { kept } else { [] })
    and now.purses.size == was.purses.size
    and every leader, had in was.purses {
      now.purses[leader]
          == had - owed(earned, leader) + due(earned, leader) + @payout_to(after, leader)
        and now.spent[leader] == was.spent[leader] + owed(earned, leader)
    }
}

// What a leader's own blocs earned, if a round has been paid by `after`.
spec fn Game.payout_to(self, after: Game, leader: Int) -> Int {
  if after.finances.rounds_paid == @finances.rounds_paid { return 0 }
  report = after.last_report else return 0
  coins = report.payout.coins
  (coins.get(3 * leader) else 0)
    + (coins.get(3 * leader + 1) else 0)
    + (coins.get(3 * leader + 2) else 0)
}

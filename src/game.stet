// One game, as a series of turns and rounds. It knows nothing of names, clocks or connections.
part game_rules, proofs/game

import ./finances { Finances, due, owed }
import ./blocs { Bloc, Leader, LeaderCount }
import ./council { Council, seats_held }
import ./deed { Action, Deed, Offer }
import ./proposal { Proposal, seats_cast }
import ./refusal { Refusal }
import ./treasury { Payout }

const min_rounds = 6

// How a round changed the council, and what was paid at its end.
pub data Report { round: Size, before: Council, after: Council, treasury: Size, payout: Payout }

pub type Event =
  | moved_seat(leader: Leader, from: Bloc, to: Bloc)
  | split(leader: Leader, bloc: Bloc, breakaway: Bloc, seats: Size)
  | merged(leader: Leader, kept: Bloc, absorbed: Bloc)
  | proposed(leader: Leader, majority: Size)
  | passed(leader: Leader)
  | voted(leader: Leader, is_for: Bool)
  | carried(majority: Size)
  | defeated(majority: Size)
  | paid(Report)
  | offered(Offer)
  | earned(Offer)
  | lapsed(Offer)

pub type Game {
  pub readonly council: Council,
  pub readonly finances: Finances,
  pub readonly proposal: Proposal? = none,  // The mover's turn lasts until this is decided.
  pub readonly last_report: Report? = none,
  pub readonly turns_taken: Size = 0,
  has_just_taken: List<Bool>,  // For each leader, whether their last turn took a rival's seat.
}
  // **Seats.** Nothing that happens in a game changes the total number of seats.
  claim every method { @council.seats.sum() == (old @council).seats.sum() }
  // Only a turn or a vote changes the council.
  claim every method except [play, vote, count_votes] { @council == old @council }
  // The treasury is paid out once for each round.
  claim @finances.rounds_paid == @turns_taken / @council.leaders
  // Each list has an item for each leader.
  claim @finances.purses.size == @council.leaders and @has_just_taken.size == @council.leaders
  // Only a turn or a vote moves any coins.
  claim every method except [play, vote, settle_offers, count_votes, end_turn] {
    @finances.purses == (old @finances).purses and @finances.spent == (old @finances).spent
  }
  // No offer outlasts the game.
  claim if @turns_taken >= last_turn(@council.leaders) { @finances.offers.is_empty() }
  // An open proposal is one that could be carried, and that someone has yet to vote on.
  claim if @proposal is some(open) {
    @council.may_have_majority(open.majority)
      and is_undecided(open, @council)
      and @turns_taken < last_turn(@council.leaders)
  }

pub fn Game.new(leaders: LeaderCount) -> Game {
  Game {
    council: Council(leaders),
    finances: Finances(leaders),
    has_just_taken: List.filled(leaders, false),
  }
}

// The last turn of a round is the best one, so everyone gets it equally often.
pub fn Game.rounds(self) -> Size { min_rounds.round_up(@council.leaders) }

pub fn Game.is_over(self) -> Bool {
  claim result == (@turns_taken >= last_turn(@council.leaders))

  @finances.rounds_paid >= @rounds()
}

// This round's order of play. Whoever began the round before goes last.
pub fn Game.order(self) -> List<Leader> {
  // Everyone has one turn in each round.
  claim result.size == @council.leaders
  claim every leader: Leader { result.has(leader) == (leader < @council.leaders) }

  List.filled_by(@council.leaders, at => (@finances.rounds_paid + at) % @council.leaders)
}

pub fn Game.mover(self) -> Leader { @order()[@turns_taken % @council.leaders] }

// The leaders that the game is waiting for.
pub fn Game.awaited(self) -> List<Leader> {
  // **No dead end.** Until the game is over, somebody can pass or vote, and these are the ones.
  claim result.is_empty() == @is_over()
  claim every leader: Leader {
    result.has(leader) == (@allows(leader, :pass) or @allows_vote(leader))
  }

  if @is_over() { return [] }
  open = @proposal else return [@mover()]
  proof proposal.each_seat_is_cast_once(open, @council)
  @order().filter(leader => open.awaits(leader))
}

pub fn Game.may_take_seat(self, leader: Leader) -> Bool { not @has_just_taken[leader] }

// The leaders with the most coins.
pub fn Game.winners(self) -> List<Leader> {
  claim every leader: Leader {
    result.has(leader)
      == (leader < @council.leaders
        and every coins in @finances.purses { coins <= @finances.purses[leader] })
  }

  purses = @finances.purses
  @order().sorted().filter(leader => purses.all(coins => coins <= purses[leader]))
}

// The council as it would be if the leader took this action now, and any proposal was carried.
pub fn Game.preview(self, leader: Leader, action: Action) -> Council {
  var council = copy @council
  _ = @apply(edit council, leader, action)
  if action is :propose(majority) { council.set_majority(majority) }
  council
}

// The council as it would be if the open proposal was carried.
pub fn Game.if_carried(self, open: Proposal) -> Council {
  var council = copy @council
  council.set_majority(open.majority) catch _ { panic("it was checked when it was proposed") }
  council
}

// The council after an offer's turn, or under the majority in its vote. This fails if the deed
// isn't one that can be offered for.
pub fn Game.preview_deed(self, offer: Offer) -> Council {
  match offer.deed {
    :turn(:propose(_)) => fail Refusal.bad_deed
    :turn(action) => @preview(offer.payee, action) catch refusal { fail refusal.about_rival() }
    :vote(_, majority) => @preview(offer.payee, :propose(majority))
  }
}

// An offer may be made at any point, and uses no turn.
pub fn Game.make_offer(edit self, offer: Offer) -> Event {
  require offer.payer < @council.leaders and offer.payee < @council.leaders

  // An offer is accepted just when the rules allow it, and changes nothing but the open offers.
  claim succeeds == (old self).allows_offer(offer)
  claim @finances.offers == (old @finances).offers + if succeeds { [offer] } else { [] }
  claim identical(self, Game { ..old self, finances: @finances })
  claim if fails { self == old self }

  if @is_over() { fail Refusal.not_started }
  _ = @preview_deed(offer)
  @finances.promise(offer)
  :offered(offer)
}

// The open offers that a leader could earn by their vote on the open proposal, or else by a turn
// now.
pub fn Game.earnable_offers(self, leader: Leader) -> List<Offer> {
  @finances.offers.filter(
    offer => offer.payee == leader and match offer.deed {
      :turn(action) => @proposal is none and @is_legal(leader, action)
      :vote(_, majority) => @proposal?.majority == majority
    }
  )
}

fn Game.is_legal(self, leader: Leader, action: Action) -> Bool {
  _ = @preview(leader, action) catch _ { return false }
  true
}

// Takes a leader's turn, and returns what happened.
pub fn Game.play(edit self, leader: Leader, action: Action) -> List<Event> {
  // A legal turn is always accepted, and makes just the change that was asked for.
  claim succeeds == (old self).allows(leader, action)
  claim if succeeds { (old self).is_played_to(self, leader, action) }

  // **Offers.** It earns those that name it, and the leader's others lapse.
  claim if succeeds { (old self).pays_for(self, leader, :turn(action)) }

  // **Majority.** No turn changes it, unless the mover's own seats carry their proposal.
  claim @council.majority == old @council.majority
    or (action is :propose(_) and seats_held((old @council).seats, leader) >= old @council.majority)

  // No rival loses more than one seat to a turn.
  claim every each in 0..@council.leaders {
    if each != leader {
      seats_held(@council.seats, each) >= seats_held((old @council).seats, each) - 1
    }
  }

  // **Turns.** Only the leader whose turn it is can act, and a refused action costs nothing.
  claim if succeeds { leader == old @mover() and not old @is_over() }
  claim if fails { self == old self }

  if @is_over() or leader != @mover() { fail Refusal.not_your_turn }
  if @proposal is not none { fail Refusal.vote_is_open }
  var council = copy @council
  var events: List<Event> = [@apply(edit council, leader, action)]
  @council = council
  @has_just_taken[leader] = takes_seat(leader, action)
  @settle_offers(edit events, leader, :turn(action))
  if action is :propose(majority) {
    @count_votes(edit events, Proposal(majority, leader))
  } else {
    @end_turn(edit events)
  }

  events
}

// Casts all of a leader's seats for or against the open proposal, and returns what happened.
pub fn Game.vote(edit self, leader: Leader, is_for: Bool, named: Int?) -> List<Event> {
  // **Named majority.** A vote never counts on, or brings in, any but the one that it names.
  claim if succeeds { old @proposal is some(open) and named == open.majority }
  claim @council.majority == old @council.majority or named == @council.majority

  // Everyone who has yet to vote may do so, and it's counted for the side that they chose.
  claim succeeds == ((old self).allows_vote(leader) and named == (old @proposal)?.majority)
  claim if fails and (old self).allows_vote(leader) and old @proposal is some(open) {
    fails Refusal.wrong_majority(open.majority)
  }

  claim if succeeds and old @proposal is some(open) {
    (old self).settles_to(
      self,
      open.majority,
      if is_for { open.ayes + [leader] } else { open.ayes },
      if is_for { open.noes } else { open.noes + [leader] },
    )
  }

  // **Offers.** It earns those that name it, however the proposal fares.
  claim if succeeds and old @proposal is some(open) {
    (old self).pays_for(self, leader, :vote(is_for, open.majority))
  }

  // **Majority.** It only changes when this yes brings the ayes up to the majority in force.
  claim @council.majority == old @council.majority
    or (is_for
      and old @proposal is some(open)
      and seats_cast(old @council, open.ayes + [leader]) >= old @council.majority)
  claim @has_just_taken == old @has_just_taken
  claim if fails { self == old self }

  var open = copy @proposal else fail Refusal.no_vote
  if leader >= @council.leaders { fail Refusal.no_vote }
  open.record(leader, is_for)
  if named != open.majority { fail Refusal.wrong_majority(open.majority) }
  var events: List<Event> = [:voted(leader, is_for)]
  @settle_offers(edit events, leader, :vote(is_for, open.majority))
  @count_votes(edit events, open)
  events
}

// A deed earns the offers that name it, and a turn ends that leader's others.
fn Game.settle_offers(edit self, edit events: List<Event>, leader: Leader, deed: Deed) {
  claim (old self).pays_for(self, leader, deed) and (old self).pays_nothing(self)
  claim identical(self, Game { ..old self, finances: @finances })

  proof paid_then_lapsed(@finances.offers, leader, deed)
  for offer in @finances.pay_for(leader, deed) { events.push(:earned(offer)) }

  if deed is :turn(_) {
    for offer in @finances.lapse_offers_to(leader) { events.push(:lapsed(offer)) }
  }
}

// A proposal uses up the mover's turn, whichever way it goes.
fn Game.count_votes(edit self, edit events: List<Event>, open: Proposal) {
  proved require @council.may_have_majority(open.majority)
    and @turns_taken < last_turn(@council.leaders)
  claim (old self).settles_to(self, open.majority, open.ayes, open.noes)
  claim (old self).moves_coins(self, [], (old @finances).offers)
  claim @has_just_taken == old @has_just_taken

  match open.outcome(@council) {
    :undecided => {
      @proposal = open
      return
    }
    :carried => {
      @council = @if_carried(open)
      events.push(:carried(open.majority))
    }
    :defeated => events.push(:defeated(open.majority))
  }

  @proposal = none
  @end_turn(edit events)
}

fn takes_seat(leader: Leader, action: Action) -> Bool {
  action is :move_seat(from, to)
    and blocs.leader_of(from) != leader
    and blocs.leader_of(to) == leader
}

fn Game.apply(self, edit council: Council, leader: Leader, action: Action) -> Event {
  match action {
    :move_seat(from, to) => {
      council.move_seat(leader, from, to)
      if takes_seat(leader, action) and not @may_take_seat(leader) { fail Refusal.took_last_turn }
      :moved_seat(leader, from, to)
    }
    :split(bloc, seats) => :split(leader, bloc, council.split(leader, bloc, seats), seats)
    :merge(kept, absorbed) => {
      council.merge(leader, kept, absorbed)
      :merged(leader, kept, absorbed)
    }
    :propose(majority) => {
      council.check_new_majority(majority)
      :proposed(leader, majority)
    }
    :pass => :passed(leader)
  }
}

fn Game.end_turn(edit self, edit events: List<Event>) {
  proved require @proposal is none
  claim (old self).ends_turn(self) and (old self).moves_coins(self, [], (old @finances).offers)
  claim @council == old @council and @has_just_taken == old @has_just_taken

  if @turns_taken + 1 == @rounds() * @council.leaders {
    for offer in @finances.lapse_all_offers() { events.push(:lapsed(offer)) }
  }

  if (@turns_taken + 1) % @council.leaders == 0 {
    treasury = @finances.treasury()
    payout = @finances.pay_round(@council)
    report = Report {
      round: @finances.rounds_paid,
      before: @last_report?.after else Council(@council.leaders),
      after: @council,
      treasury,
      payout,
    }

    @last_report = report
    events.push(:paid(report))
  }

  @turns_taken += 1
}

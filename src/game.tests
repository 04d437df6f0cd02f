import random
import ./samples { make_offer, pass_turns }

const a = 0
const b = 1
const d = 3
const g = 6

test "only the mover may act, and a refused action doesn't use the turn" {
  var game = Game(3)
  expect game.play(1, :pass) fails :not_your_turn
  expect game.play(0, :split(a, 9)) fails :bad_split
  expect game.play(0, :split(a, 4)) == [:split(0, a, b, 4)]
  expect game.play(0, :merge(a, b)) fails :not_your_turn
}

test "the treasury is paid out when everyone has had a turn" {
  var game = Game(3)
  _ = game.play(0, :split(a, 4))
  pass_turns(edit game, 1)
  expect game.finances.purses == [0, 0, 0]

  // With 5, 4, 9 and 9 seats, the bloc of 4 is never needed to reach 14.
  [:passed(2), :paid(report)] = game.play(2, :pass) else panic("the round didn't end")
  expect report.before == Council(3) and report.after == game.council
  expect report.payout.coins == [333, 0, 0, 333, 0, 0, 333, 0, 0]
  expect game.finances.purses == [333, 333, 333]

  pass_turns(edit game, 3)
  expect game.last_report?.before == report.after
  expect game.last_report?.treasury == 1001
}

test "nobody takes a rival's seat on two turns running" {
  var game = Game(3)
  _ = game.play(0, :move_seat(d, a))
  pass_turns(edit game, 4)
  expect game.play(0, :move_seat(g, a)) fails :took_last_turn
  expect game.preview(0, :move_seat(g, a)) fails :took_last_turn

  _ = game.play(0, :move_seat(a, g))
  pass_turns(edit game, 1)
  expect game.play(0, :move_seat(g, a)) == [:moved_seat(0, g, a)]
}

test "everyone has the last turn equally often, and then the game is over" {
  (leaders, rounds) = each((3, 6), (4, 8), (5, 10))
  var game = Game(leaders), last_turns = List.filled(leaders, 0)
  for _ in 0..rounds {
    pass_turns(edit game, leaders - 1)
    last_turns[game.mover()] += 1
    pass_turns(edit game, 1)
  }

  expect last_turns == List.filled(leaders, 2)
  expect game.is_over() and game.winners().size == leaders
  expect game.play(each(0..3), :pass) fails :not_your_turn
}

test "a proposal is carried as soon as it has the majority in force" {
  var game = Game(3)
  expect game.play(0, :propose(20)) == [:proposed(0, 20)]
  expect game.awaited() == [1, 2] and game.council.majority == 14
  expect game.play(0, :pass) fails :vote_is_open
  expect game.vote(0, true, 20) fails :no_vote

  expect game.vote(2, true, 20) == [:voted(2, true), :carried(20)]
  expect game.awaited() == [1] and game.council.majority == 20
  expect game.vote(1, false, 20) fails :no_vote
}

test "a defeated proposal changes nothing, and uses the turn" {
  var game = Game(3)
  _ = game.play(0, :propose(20))
  expect game.vote(1, false, 20) == [:voted(1, false)]
  expect game.vote(1, true, 20) fails :no_vote
  expect game.vote(2, false, 20) == [:voted(2, false), :defeated(20)]
  expect game.awaited() == [1] and game.council == Council(3)
}

test "exactly the majority is enough, and one seat less isn't" {
  majority = each(18, 19)
  var game = Game(3)
  _ = game.play(0, :propose(majority))
  _ = game.vote(1, true, majority)
  _ = game.play(1, :propose(14))
  if majority == 18 {
    expect game.vote(0, false, 14) == [:voted(0, false)]
    expect game.vote(2, true, 14) == [:voted(2, true), :carried(14)]
  } else {
    expect game.vote(0, true, 14) == [:voted(0, true)]
    expect game.vote(2, false, 14) == [:voted(2, false), :defeated(14)]
  }
}

test "two noes don't defeat a proposal that three other leaders can carry" {
  var game = Game(5)
  _ = game.play(0, :propose(30))
  expect game.vote(1, false, 30) == [:voted(1, false)]
  expect game.vote(2, false, 30) == [:voted(2, false)]
  expect game.vote(3, true, 30) == [:voted(3, true)]

  (is_for, outcome) = each((true, Event.carried(30)), (false, Event.defeated(30)))
  expect game.vote(4, is_for, 30) == [:voted(4, is_for), outcome]
}

test "it's the seats that are counted, so two of four leaders can outvote the others" {
  var game = Game(4)
  _ = game.play(0, :move_seat(d, a))
  pass_turns(edit game, 2)
  _ = game.play(3, :propose(25))
  expect game.vote(1, false, 25) == [:voted(1, false)]
  expect game.vote(2, false, 25) == [:voted(2, false)]
  expect game.vote(0, true, 25)[..2] == [:voted(0, true), :carried(25)]
}

test "a round's last proposal is decided before the payout" {
  var game = Game(3)
  pass_turns(edit game, 2)
  _ = game.play(2, :propose(19))
  expect game.last_report is none
  _ = game.vote(0, true, 19)
  expect game.last_report?.payout.powers == [1, 0, 0, 1, 0, 0, 1, 0, 0]
}

// Three leaders' blocs, and numbers that are often legal.
type AnyBloc = Int where 0 <= it < 9
type Number = Int where 0 <= it <= 21

type Step =
  | move_seat(AnyBloc, AnyBloc)
  | split(AnyBloc, Number)
  | merge(AnyBloc, AnyBloc)
  | propose(Number)
  | pass
  | vote(Leader, Bool)

fn Game.take_step(edit self, step: Step) -> List<Event> {
  match step {
    :move_seat(from, to) => @play(@mover(), :move_seat(from, to))
    :split(bloc, seats) => @play(@mover(), :split(bloc, seats))
    :merge(kept, absorbed) => @play(@mover(), :merge(kept, absorbed))
    :propose(majority) => @play(@mover(), :propose(majority))
    :pass => @play(@mover(), :pass)
    :vote(leader, is_for) => @vote(leader, is_for, @proposal?.majority)
  }
}

test "whatever is tried, the totals hold and the game can go on" (steps: List<Step>) {
  var game = Game(3)
  for step in steps {
    before = copy game
    _ = game.take_step(step) catch _ { expect game == before }

    expect game.council.seats.sum() == 27
    expect game.finances.purses.sum() + game.finances.carried == 1000 * (game.turns_taken / 3)
    expect game.awaited().is_empty() == (game.turns_taken == 18)
  }
}

test "a leader who isn't on the council has no vote" {
  var game = Game(3)
  _ = game.play(0, :propose(20))
  expect game.vote(3, true, 20) fails :no_vote
}

// The claims say how the game changes. Players only hear of that through its events, so this keeps
// a council of its own from those alone.
data Listener {
  seats: List<Int>,
  majority: Int,
  proposed: Int? = none,
  turns: Int = 0,
  rounds: Int = 0,
}

fn Listener.hear(edit self, event: Event) {
  match event {
    :moved_seat(_, from, to) => @transfer(1, from, to)
    :split(_, bloc, breakaway, seats) => @transfer(seats, bloc, breakaway)
    :merged(_, kept, absorbed) => @transfer(@seats[absorbed], absorbed, kept)
    :passed(_) => @turns += 1
    :proposed(_, majority) => @proposed = majority
    :voted(_, _) => expect @proposed is not none
    :carried(majority) | :defeated(majority) => {
      expect @proposed.take() == majority
      if event is :carried(_) { @majority = majority }
      @turns += 1
    }
    :paid(report) => {
      @rounds += 1
      expect report.round == @rounds and @is_right_about(report.after)
    }
    :offered(_) | :earned(_) | :lapsed(_) => {}
  }
}

fn Listener.transfer(edit self, seats: Int, from: Bloc, to: Bloc) {
  @seats[from] -= seats
  @seats[to] += seats
  @turns += 1
}

fn Listener.is_right_about(self, council: Council) -> Bool {
  @majority == council.majority and @seats == council.seats.map(seats => Int(seats))
}

// It may not be legal.
fn any_action(council: Council, leader: Leader, edit rng: random.Rng) -> Action {
  (own, other) = (3 * leader + rng.below(3), rng.below(council.seats.size))
  match rng.below(8) {
    0 => :move_seat(own, other)
    1 | 2 => :move_seat(other, own)
    3 | 4 => :split(own, rng.below(6))
    5 => :merge(own, other)
    6 => :propose(rng.below(council.total_seats()))
    else => if rng.chance(0.1) { :pass } else { :merge(own, 3 * leader + rng.below(3)) }
  }
}

fn actor(event: Event) -> Leader? {
  match event {
    :moved_seat(leader, _, _) | :split(leader, _, _, _) | :merged(leader, _, _) => leader
    :proposed(leader, _) | :passed(leader) | :voted(leader, _) => leader
    :carried(_) | :defeated(_) | :paid(_) | :offered(_) | :earned(_) | :lapsed(_) => none
  }
}

test "the events of a whole game tell all that happened, as try foretold it" (seed: u32) {
  leaders = each(3, 4, 5)
  var game = Game(leaders), rng = random.new(u64(seed))
  var listener = Listener {
    seats: game.council.seats.map(seats => Int(seats)),
    majority: game.council.majority,
  }

  while rng.choice(game.awaited()) is some(leader) {
    var events = List<Event>()
    if game.proposal is none {
      action = any_action(game.council, leader, edit rng)
      foretold = game.preview(leader, action) catch _ {
        expect game.play(leader, action) fails _
        continue
      }

      events = game.play(leader, action)
      expect foretold
        == if game.proposal is some(open) { game.if_carried(open) } else { game.council }
    } else {
      is_for = rng.chance(0.6)
      events = game.vote(leader, is_for, game.proposal?.majority)
      expect events[0] == :voted(leader, is_for)
    }

    expect actor(events[0]) == leader
    for event in events {
      listener.hear(event)
      if event is :paid(report) { expect report == game.last_report }
    }

    expect listener.is_right_about(game.council)
    expect (listener.turns, listener.rounds) == (game.turns_taken, game.finances.rounds_paid)
  }

  expect listener.rounds == 2 * leaders
}

// ## Offers

// Round 2 is about to begin, in the order 1, 2, 0, and each leader has 333 coins.
fn second_round() -> Game {
  var game = Game(3)
  pass_turns(edit game, 3)
  game
}

test "only the very deed earns an offer, and a turn ends the others to that leader" {
  var game = second_round()
  (four, five) = (
    make_offer(edit game, 0, 1, 10, :turn(:split(d, 4))),
    make_offer(edit game, 2, 1, 20, :turn(:split(d, 5))),
  )
  to_another = make_offer(edit game, 0, 2, 30, :turn(:pass))
  expect game.play(1, :split(d, 5))[1..] == [:earned(five), :lapsed(four)]
  expect game.finances.purses == [333, 353, 313] and game.finances.offers == [to_another]
}

test "a turn that's offered for has to be legal for that leader now, even during a vote" {
  var game = second_round()
  _ = game.play(1, :move_seat(g, d))
  _ = game.play(2, :propose(19))
  (action, reason) = each(
    (Action.move_seat(a, d), Refusal.they_took_seat),
    (Action.move_seat(a, g), Refusal.neither_is_theirs),
    (Action.split(a, 4), Refusal.not_their_bloc),
    (Action.split(d, 10), Refusal.bad_split),
    (Action.propose(19), Refusal.bad_deed),
  )

  var refusal: Refusal? = none
  _ = make_offer(edit game, 0, 1, 5, :turn(action)) catch why { refusal = why }
  expect refusal == reason
  _ = make_offer(edit game, 0, 1, 5, :turn(:split(d, 9)))
}

test "a vote is paid for as it's cast, even if the proposal is then defeated" {
  var game = Game(4)
  pass_turns(edit game, 4)
  _ = game.play(1, :propose(20))
  (yes, no) = (
    make_offer(edit game, 0, 2, 10, :vote(true, 20)),
    make_offer(edit game, 1, 2, 20, :vote(false, 20)),
  )
  last_no = make_offer(edit game, 1, 3, 40, :vote(false, 20))
  expect game.vote(2, true, 20) == [:voted(2, true), :earned(yes)]
  _ = game.vote(0, false, 20)
  expect game.vote(3, false, 20) == [:voted(3, false), :earned(last_no), :defeated(20)]
  expect game.finances.purses == [240, 210, 260, 290] and game.finances.offers == [no]
}

test "a proposer's own yes earns nothing, and an offer made during the vote outlasts it" {
  var game = second_round()
  early = make_offer(edit game, 0, 1, 10, :vote(true, 19))
  expect game.play(1, :propose(19)) == [:proposed(1, 19), :lapsed(early)]
  late = make_offer(edit game, 0, 1, 10, :vote(true, 19))
  expect game.vote(2, true, 19) == [:voted(2, true), :carried(19)]
  expect game.finances.purses == [333, 333, 333] and game.finances.offers == [late]
}

test "when a vote ends the game, it's paid for first, and the other offers lapse" {
  var game = Game(3)
  pass_turns(edit game, 17)
  _ = game.play(1, :propose(19))
  (cast, uncast) = (
    make_offer(edit game, 1, 0, 1, :vote(true, 19)),
    make_offer(edit game, 1, 2, 2, :vote(true, 19)),
  )
  events = game.vote(0, true, 19)
  expect events[1..4] == [:earned(cast), :carried(19), :lapsed(uncast)] and events[4] is :paid(_)
  expect game.winners() == [0]
  expect make_offer(edit game, 0, 1, 1, :turn(:pass)) fails :not_started
}

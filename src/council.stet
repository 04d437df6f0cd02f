// The council's seats and its majority, and the ways that a leader may change them.
import ./blocs { Bloc, Leader, LeaderCount }
import ./power
import ./refusal { Refusal }

pub const seats_per_leader = 9

pub type Council {
  pub readonly leaders: LeaderCount,
  pub readonly seats: List<Size>,  // For each bloc. One with no seats isn't on the council.
  pub readonly majority: Size,
} where seats.size == leaders * blocs.per_leader
  // **Seats.** The total number of seats never changes.
  claim @seats.sum() == @leaders * seats_per_leader
  claim every method { @leaders == old @leaders }
  // Nobody is ever put off the council.
  claim every leader in 0..@leaders { seats_held(@seats, leader) > 0 }
  // A vote can always be won, and never by both sides.
  claim @seats.sum() < 2 * @majority and 4 * @majority <= 3 * @seats.sum()

pub spec fn seats_held(seats: [Size], leader: Int) -> Int {
  (seats.get(3 * leader) else 0)
    + (seats.get(3 * leader + 1) else 0)
    + (seats.get(3 * leader + 2) else 0)
}

// Everyone begins with one bloc of the same size, and a simple majority wins.
pub fn Council.new(leaders: LeaderCount) -> Council {
  claim result.leaders == leaders and 2 * (result.majority - 1) <= result.seats.sum()
  claim every bloc, seats in result.seats {
    seats == if bloc % 3 == 0 { 9 } else { 0 }
  }

  var seats = List<Size>()
  for done in 0..leaders {
    invariant seats.size == done * blocs.per_leader and seats.sum() == done * seats_per_leader

    seats.push(seats_per_leader)
    seats.push(0)
    seats.push(0)
  }

  Council { leaders, seats, majority: leaders * seats_per_leader / 2 + 1 }
}

pub fn Council.total_seats(self) -> Size { @leaders * seats_per_leader }

pub fn Council.min_majority(self) -> Size { @total_seats() / 2 + 1 }

pub fn Council.max_majority(self) -> Size { @total_seats() * 3 / 4 }

pub fn Council.has(self, bloc: Bloc) -> Bool { bloc < @seats.size and @seats[bloc] > 0 }

// The blocs that have seats, in the order of their letters.
pub fn Council.blocs(self) -> List<Bloc> {
  claim every bloc: Bloc { result.has(bloc) == @is_seated(bloc) }
  claim every i in 0..result.size, j in 0..i { result[j] < result[i] }

  List.filled_by(@seats.size, bloc => Bloc(bloc)).filter(bloc => @has(bloc))
}

pub fn Council.seats_of(self, leader: Leader) -> Size {
  claim result == seats_held(@seats, leader)

  blocs.total_for(leader, @seats)
}

// The number of coalitions that each bloc tips.
pub fn Council.powers(self) -> List<Size> {
  claim result.size == @seats.size
  claim every bloc, tips in result { tips == power.power_of(@seats, @majority, bloc) }

  power.count(@seats, @majority)
}

// ## What's allowed
// Only claims use these. They share no helper with the code, so that one slip can't change both.

pub spec fn Council.is_seated(self, bloc: Int) -> Bool { (@seats.get(bloc) else 0) > 0 }

spec fn Council.is_led_by(self, bloc: Int, leader: Int) -> Bool {
  @is_seated(bloc) and 3 * leader <= bloc < 3 * leader + 3
}

pub spec fn Council.may_move_seat(self, leader: Int, from: Int, to: Int) -> Bool {
  @is_seated(from)
    and @is_seated(to)
    and from != to
    and @seats[from] > 1
    and (@is_led_by(from, leader) or @is_led_by(to, leader))
}

pub spec fn Council.may_split(self, leader: Int, bloc: Int, seats: Int) -> Bool {
  @is_led_by(bloc, leader) and 0 < seats < @seats[bloc] and not @is_seated(@spare_bloc(leader))
}

pub spec fn Council.may_merge(self, leader: Int, kept: Int, absorbed: Int) -> Bool {
  @is_led_by(kept, leader) and @is_led_by(absorbed, leader) and kept != absorbed
}

pub spec fn Council.may_have_majority(self, majority: Int) -> Bool {
  majority != @majority and @seats.sum() < 2 * majority and 4 * majority <= 3 * @seats.sum()
}

// The first of a leader's letters that isn't in use, or their last if all are.
pub spec fn Council.spare_bloc(self, leader: Int) -> Int {
  first = 3 * leader
  if not @is_seated(first) {
    first
  } else if not @is_seated(first + 1) {
    first + 1
  } else {
    first + 2
  }
}

// Whether `after` is this council with some seats moved between two blocs, and nothing else
// changed.
pub spec fn Council.transfers(self, after: Council, seats: Int, from: Int, to: Int) -> Bool {
  after.majority == @majority and after.seats.size == @seats.size and every bloc, had in @seats {
    after.seats[bloc] == had + if bloc == from { -seats } else if bloc == to { seats } else { 0 }
  }
}

// ## Changes

// A leader may move a seat between their own blocs, give one away or take one from a rival.
pub fn Council.move_seat(edit self, leader: Leader, from: Bloc, to: Bloc) {
  claim succeeds == (old self).may_move_seat(leader, from, to)
  claim if succeeds { (old self).transfers(self, 1, from, to) }
  claim if fails { self == old self }

  @check_pair(from, to)
  if blocs.leader_of(from) != leader and blocs.leader_of(to) != leader {
    fail Refusal.neither_is_yours
  }

  if @seats[from] == 1 { fail Refusal.last_seat }
  @seats[from] -= 1
  @seats[to] += 1
}

// Moves some of a bloc's seats to a new bloc with the same leader, and returns the new one.
pub fn Council.split(edit self, leader: Leader, bloc: Bloc, seats: Int) -> Bloc {
  claim succeeds == (old self).may_split(leader, bloc, seats)
  claim if succeeds {
    result == (old self).spare_bloc(leader) and (old self).transfers(self, seats, bloc, result)
  }

  // Nobody gains or loses a seat by it.
  claim every each in 0..@leaders { seats_held(@seats, each) == seats_held(old @seats, each) }
  claim if fails { self == old self }

  if not @has(bloc) { fail Refusal.no_such_bloc }
  if blocs.leader_of(bloc) != leader { fail Refusal.not_your_bloc }
  if not (0 < seats < @seats[bloc]) { fail Refusal.bad_split }
  breakaway =
    blocs.led_by(leader).first_where(each => not @has(each)) else fail Refusal.too_many_blocs
  @seats[bloc] -= seats
  @seats[breakaway] += seats
  breakaway
}

pub fn Council.merge(edit self, leader: Leader, kept: Bloc, absorbed: Bloc) {
  claim succeeds == (old self).may_merge(leader, kept, absorbed)
  claim if succeeds {
    (old self).transfers(self, (old @seats)[absorbed], absorbed, kept)
  }

  // Nobody gains or loses a seat by it.
  claim every each in 0..@leaders { seats_held(@seats, each) == seats_held(old @seats, each) }
  claim if fails { self == old self }

  @check_pair(kept, absorbed)
  if blocs.leader_of(kept) != leader or blocs.leader_of(absorbed) != leader {
    fail Refusal.not_your_bloc
  }

  @seats[kept] += @seats[absorbed]
  @seats[absorbed] = 0
}

pub fn Council.set_majority(edit self, majority: Int) {
  claim succeeds == (old self).may_have_majority(majority)
  claim @seats == old @seats
  claim @majority == if succeeds { majority } else { old @majority }

  @check_new_majority(majority)
  @majority = majority
}

pub fn Council.check_new_majority(self, majority: Int) {
  claim succeeds == @may_have_majority(majority)

  if not (@min_majority() <= majority <= @max_majority()) { fail Refusal.bad_majority }
  if majority == @majority { fail Refusal.same_majority }
}

fn Council.check_pair(self, a: Bloc, b: Bloc) {
  if not @has(a) or not @has(b) { fail Refusal.no_such_bloc }
  if a == b { fail Refusal.same_bloc }
}

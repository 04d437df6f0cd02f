// The time that a turn, a vote, a hold and a paused game are given.
part of town

const turn_time = 2m
const vote_time = 1m
const time_to_return = 30m  // How long a game is kept once everyone has lost their connection.

// Someone who's alone with the computers keeps nobody waiting, and may think for as long as they
// like.
fn Town.has_clock(self) -> Bool {
  @game is not none and @members.count(member => member.is_playing()) >= 2
}

// When the turn or the vote has to be over.
fn Town.deadline(self) -> MonotonicTime {
  if @is_deserted() or not @has_clock() { return MonotonicTime.distant_future() }
  @waiting_since + if @current_game().proposal is none { turn_time } else { vote_time }
}

// Call this just before someone rejoins. Nobody can gain time that way while there's a clock, but a
// pause doesn't use any up.
fn Town.resume_clock(edit self) {
  if not @has_clock() {
    @waiting_since = Clock.monotonic()
  } else if @is_deserted() {
    @waiting_since += Clock.monotonic() - @deserted_since
  }
}

pub fn Town.is_abandoned(self) -> Bool {
  @is_deserted()
    and (@members.all(member => member.person is none)
      or Clock.monotonic() - @deserted_since >= time_to_return)
}

pub fn Town.is_overdue(self) -> Bool {
  now = Clock.monotonic()
  @is_abandoned() or @deadline() <= now or @members.any(member => member.is_hold_over(now))
}

pub fn Town.call_time(edit self, now: MonotonicTime) {
  // For someone who's connected, or still within their minute, it only passes or votes no.
  claim before Game.play(_, leader, action) {
    action is :pass or is_vacant_by(old @members, leader, now)
  }

  claim before Game.vote(_, leader, is_for) {
    not is_for or is_vacant_by(old @members, leader, now)
  }

  // **Holds.** None ends early, and until it ends, no computer stands in.
  claim before computer.act(_, leader) { is_vacant_by(old @members, leader, now) }
  claim if @game is not none {
    old @game is not none and frees_only_vacant(old @members, @members, now)
  }

  // A hold and the clock may both have run out since the last call, so take them in that order.
  @end_holds(min(now, @deadline()))
  if @deadline() <= now {
    @close_question()
    @end_holds(now)
  }
}

fn Town.end_holds(edit self, now: MonotonicTime) {
  claim before Game.play(_, leader, _) {
    old @game is not none and is_vacant_by(old @members, leader, now)
  }

  claim before Game.vote(_, leader, _) {
    old @game is not none and is_vacant_by(old @members, leader, now)
  }

  claim before computer.act(_, leader) {
    old @game is not none and is_vacant_by(old @members, leader, now)
  }

  claim if @game is not none {
    old @game is not none and frees_only_vacant(old @members, @members, now)
  }

  for leader in 0..@members.size {
    invariant frees_only_vacant(old @members, @members, now)

    if not @members[leader].is_hold_over(now) { continue }
    @members[leader].end_hold()
    @announce("{@members[leader].name} hasn't come back. A computer stands in.", :chatter)
  }

  @carry_on()
}

// A late turn is a pass, and a late vote is a no.
fn Town.close_question(edit self) {
  claim before Game.play(_, leader, action) {
    old @game is not none and (action is :pass or is_vacant(old @members, leader))
  }

  claim before Game.vote(_, leader, is_for) {
    old @game is not none and (not is_for or is_vacant(old @members, leader))
  }

  claim before computer.act(_, leader) { old @game is not none and is_vacant(old @members, leader) }
  claim if @game is not none { same_but_for_missed(old @members, @members) }

  @announce("Time's up.")
  for leader in @current_game().awaited() {
    invariant same_but_for_missed(old @members, @members)

    edit game = @game else panic("a game is being played")
    events = {
      match game.proposal?.majority {
        none => game.play(leader, :pass)
        some(majority) => game.vote(leader, false, majority)
      }
    } catch _ {
      panic("the game is waiting for this leader")
    }

    is_settled = game.proposal is none
    @report(events)
    if is_settled { break }
  }

  @carry_on()
}

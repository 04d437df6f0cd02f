// How much chatter each of a town's five places may cause. The server can't see how far behind a
// reader is, since systems buffer megabytes, so it limits what there is to read. Four rivals can
// send someone under 10 KB at once, and then under 100 bytes a second.
import rate_limit { Bucket, BucketLimit }
import ./blocs
import ./clients { Source }
import ./refusal { Refusal }

const talk_limit = BucketLimit { n: 15, per: 1s, burst: 1600 }  // In bytes, as they're shown.
const trip_limit = BucketLimit { n: 1, per: 30s, burst: 10 }    // A trip is a coming or a going.

// A town has a ration for each person that it has room for. One outlasts its holder, so that nobody
// gets a fresh one by leaving and joining again.
pub type RationId = Int where 0 <= it < blocs.max_leaders

data Ration {
  talk: Bucket,
  trips: Bucket,
  last_taken_from: Source? = none,
  is_warned: Bool = false,  // Whether its holder knows that others' trips are being left out.
}

pub type Rations { all: List<Ration> } where all.size == blocs.max_leaders

pub fn Rations.new(now: MonotonicTime) -> Rations {
  full = Ration { talk: Bucket.full(talk_limit, now), trips: Bucket.full(trip_limit, now) }
  Rations { all: List.filled(blocs.max_leaders, full) }
}

fn ids() -> List<RationId> { List.filled_by(blocs.max_leaders, at => RationId(at)) }

// A newcomer gets a ration that their address had before, so that someone who keeps coming back
// uses up just the one. Failing that, they get the one with the most talk left.
pub fn Rations.assign(
  edit self,
  taken: [RationId],
  source: Source,
  now: MonotonicTime,
) -> RationId {
  free = ids().filter(id => not taken.has(id))
  chosen = free.max_by(id => {
    (@all[id].last_taken_from == source, @all[id].talk.remaining(talk_limit, now))
  }) else panic("the town has room")

  @all[chosen].last_taken_from = source
  chosen
}

pub fn Rations.spend_on_talk(edit self, speaker: RationId, bytes: Size, now: MonotonicTime) {
  decision = @all[speaker].talk.try_take_many(talk_limit, now, bytes) catch _ {
    panic("a ration holds the longest line")
  }

  if decision is :wait(delay) { fail Refusal.too_much_talk(delay.ms().ceil_div(1000)) }
}

// What the others hear of a trip. If it's left out, the holders of these rations are told so.
pub type Notice = told | left_out(to_warn: List<RationId>)

// Each of the others is warned just once, until a trip is told or a round begins.
pub fn Rations.spend_on_trip(edit self, traveler: RationId, now: MonotonicTime) -> Notice {
  if @all[traveler].trips.try_take(trip_limit, now) is :allowed {
    @forget_warnings()
    return :told
  }

  to_warn = ids().filter(id => id != traveler and not @all[id].is_warned)

  // The traveler may be new, or have a new connection, so they can't be supposed to know.
  for id in 0..@all.size { @all[id].is_warned = id != traveler }

  :left_out(to_warn)
}

// An account may begin with a new round, and then it has none of the earlier warnings.
pub fn Rations.begin_round(edit self) { @forget_warnings() }

fn Rations.forget_warnings(edit self) {
  for edit ration in @all { ration.is_warned = false }
}

test "the others are warned once, and again after their own trip, a told one or a new round" {
  now = Clock.monotonic()
  var rations = Rations(now)
  for _ in 0..10 {
    for traveler in [0, 1] { expect rations.spend_on_trip(traveler, now) == :told }
  }

  expect rations.spend_on_trip(0, now) == :left_out([1, 2, 3, 4])
  expect rations.spend_on_trip(0, now) == :left_out([])
  expect rations.spend_on_trip(1, now) == :left_out([0])
  expect rations.spend_on_trip(0, now) == :left_out([1])

  if each(false, true) { rations.begin_round() } else { _ = rations.spend_on_trip(2, now) }
  expect rations.spend_on_trip(0, now) == :left_out([1, 2, 3, 4])
}

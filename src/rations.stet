// How much chatter each of a town's five places may cause. The server can't see how far behind a
// reader is, since systems buffer megabytes, so it limits what there is to read. Four rivals can
// send someone under 10 KB at once, and then under 100 bytes a second.
import rate_limit { Bucket, BucketLimit }
import ./blocs
import ./clients { Source }
import ./refusal { Refusal }

const talk_limit = BucketLimit { n: 15, per: 1s, burst: 1600 }  // In bytes, as they're shown.
const trip_limit = BucketLimit { n: 1, per: 30s, burst: 10 }    // Notices of coming or going.

// A town has a ration for each person that it has room for. One outlasts its holder, so that nobody
// gets a fresh one by leaving and joining again.
pub type RationId = Int where 0 <= it < blocs.max_leaders

data Ration { talk: Bucket, trips: Bucket, last_taken_from: Source? = none }

pub type Rations { all: List<Ration> } where all.size == blocs.max_leaders

pub fn Rations.new(now: MonotonicTime) -> Rations {
  full = Ration { talk: Bucket.full(talk_limit, now), trips: Bucket.full(trip_limit, now) }
  Rations { all: List.filled(blocs.max_leaders, full) }
}

fn ids() -> List<RationId> { List.filled_by(blocs.max_leaders, at => RationId(at)) }

// A newcomer gets a ration that their address had before, so that someone who keeps coming back
// uses up just the one. Failing that, they get the one with the most talk left.
pub fn Rations.assign(
  edit self,
  taken: [RationId],
  source: Source,
  now: MonotonicTime,
) -> RationId {
  free = ids().filter(id => not taken.has(id))
  chosen = free.max_by(id => {
    (@all[id].last_taken_from == source, @all[id].talk.remaining(talk_limit, now))
  }) else panic("the town has room")

  @all[chosen].last_taken_from = source
  chosen
}

pub fn Rations.spend_on_talk(edit self, speaker: RationId, bytes: Size, now: MonotonicTime) {
  decision = @all[speaker].talk.try_take_many(talk_limit, now, bytes) catch _ {
    panic("a ration holds the longest line")
  }

  if decision is :wait(delay) { fail Refusal.too_much_talk(delay.ms().ceil_div(1000)) }
}

// Returns false if the notice has to be left out.
pub fn Rations.spend_on_trip(edit self, traveler: RationId, now: MonotonicTime) -> Bool {
  @all[traveler].trips.try_take(trip_limit, now) is :allowed
}

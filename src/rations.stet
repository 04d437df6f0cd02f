// How much chatter each of a town's five places may cause. The server can't see how far behind a
// reader is, since systems buffer megabytes, so it limits what there is to read. Four rivals can
// send someone under 10 KB at once, and then under 100 bytes a second.
import rate_limit { Bucket, BucketLimit }
import ./blocs
import ./clients { Source }
import ./refusal { Refusal }

const talk_limit = BucketLimit { n: 15, per: 1s, burst: 1600 }  // In bytes, as they're shown.
const trip_limit = BucketLimit { n: 1, per: 30s, burst: 10 }    // Notices of coming or going.

// A ration outlasts its holder, so that nobody gets a fresh one by leaving and joining again.
pub type Place = Int where 0 <= it < blocs.max_leaders

data Ration { talk: Bucket, trips: Bucket, last_taken_from: Source? = none }

pub type Rations { places: List<Ration> } where places.size == blocs.max_leaders

pub fn Rations.new(now: MonotonicTime) -> Rations {
  full = Ration { talk: Bucket.full(talk_limit, now), trips: Bucket.full(trip_limit, now) }
  Rations { places: List.filled(blocs.max_leaders, full) }
}

// A newcomer gets a place that their address had before, so that someone who keeps coming back uses
// up just the one. Failing that, they get the one with the most talk left.
pub fn Rations.assign(edit self, taken: [Place], source: Source, now: MonotonicTime) -> Place {
  free = List.filled_by(blocs.max_leaders, at => Place(at)).filter(at => not taken.has(at))
  place = free.max_by(at => {
    (@places[at].last_taken_from == source, @places[at].talk.remaining(talk_limit, now))
  }) else panic("the town has room")

  @places[place].last_taken_from = source
  place
}

pub fn Rations.spend_on_talk(edit self, place: Place, bytes: Size, now: MonotonicTime) {
  decision = @places[place].talk.try_take_many(talk_limit, now, bytes) catch _ {
    panic("a ration holds the longest line")
  }

  if decision is :wait(delay) { fail Refusal.too_much_talk(delay.ms().ceil_div(1000)) }
}

// Returns false if the notice has to be left out.
pub fn Rations.spend_on_trip(edit self, place: Place, now: MonotonicTime) -> Bool {
  @places[place].trips.try_take(trip_limit, now) is :allowed
}

// Where a part has been. A History can only be made from stays that account for every second once.
part rules/history, proofs/journeys, proofs/ordering, proofs/splitting, proofs/trips

import ./calendar { Day, Time, TimeUpToLastDay, day_end, day_start }

// How fast a place activates metal, as a multiple of the rate at sea level. The bound only keeps
// products finite.
pub type Flux = F64 where 0.0 <= it <= 1e100

pub data Place { name: Text, is_underground: Bool, flux: Flux }

// A stay includes the time `from` but not the time `to`. With no `to`, the part is still there.
pub data Stay { place: Place, from: TimeUpToLastDay, to: TimeUpToLastDay? }

// An unbroken time in one place, which lasts until the next trip begins.
pub data Trip { place: Place, from: TimeUpToLastDay }

pub type History { pub readonly trips: List<Trip> }
  claim @trips.size > 0
  claim every j in 0..@trips.size {
    every i in 0..j { @trips[i].from < @trips[j].from }
  }

pub type Flaw =
  | ends_too_soon  // It doesn't end after it starts.
  | overlap        // It starts before the previous stay ends.
  // Time is missing between the previous stay and this one.
  | gap(from: TimeUpToLastDay, to: TimeUpToLastDay)
  | nothing_after(TimeUpToLastDay)  // It's the last stay, but it ends.

// `at` is the position of the stay that has the flaw.
pub data Refusal { at: Size, flaw: Flaw }

pub spec fn is_complete(stays: [Stay]) -> Bool {
  stays[stays.size - 1].to is none and every i in 1..stays.size {
    stays[i - 1].to == stays[i].from and stays[i - 1].from < stays[i].from
  }
}

spec fn covers(stay: Stay, time: Int) -> Bool {
  stay.from <= time and (stay.to is not some(to) or time < to)
}

// The rule for stays in any order: none is empty, and once the first has begun, every second is in
// exactly one.
pub spec fn accounts_for_all_time(stays: [Stay]) -> Bool {
  opaque

  claim if result { stays.size > 0 }

  stays.size > 0
    and (every stay in stays { covers(stay, stay.from) })
    and every time: TimeUpToLastDay { accounts_for(stays, time) }
}

spec fn accounts_for(stays: [Stay], time: Int) -> Bool {
  stays.count(stay => covers(stay, time)) == 1 or every stay in stays { time < stay.from }
}

pub spec fn in_time_order(stays: [Stay]) -> [Stay] { stays.sorted_by(stay => stay.from) }

// This is the history that these stays make, in whatever order they're listed.
pub spec fn History.is_made_from(self, stays: [Stay]) -> Bool {
  opaque

  accounts_for_all_time(stays) and identical(@trips, trips_of(in_time_order(stays)))
}

// A trip begins with each stay that isn't in the same place as the one before.
pub spec fn trips_of(stays: [Stay]) -> [Trip] {
  last = stays.last() else return []
  earlier = stays[..stays.size - 1]
  if earlier.last() is some(previous) and previous.place == last.place { return trips_of(earlier) }
  trips_of(earlier) + [Trip { place: last.place, from: last.from }]
}

// The stays have to be in the order that they start.
fn check_complete(stays: [Stay]) {
  require stays.size > 0
  claim succeeds == is_complete(stays)

  for at, stay in stays {
    if stay.to is some(to) and to <= stay.from { fail Refusal { at, flaw: :ends_too_soon } }
    if at == 0 { continue }
    left = stays[at - 1].to else fail Refusal { at, flaw: :overlap }
    if left > stay.from { fail Refusal { at, flaw: :overlap } }
    if left < stay.from { fail Refusal { at, flaw: :gap(left, stay.from) } }
  }

  at = stays.size - 1
  if stays[at].to is some(left) { fail Refusal { at, flaw: :nothing_after(left) } }
}

// Joins stays that follow each other in one place. Two steps of decay round differently from one,
// so without this, splitting a stay could move a date that's very close to the limit.
pub fn History.of(stays: [Stay]) -> History {
  require stays.size > 0
  claim succeeds == is_complete(stays)
  claim if succeeds { identical(result.trips, trips_of(stays)) }

  check_complete(stays)
  var trips = List<Trip>()
  for at, stay in stays {
    if at == 0 or stays[at - 1].place != stay.place {
      trips.push(Trip { place: stay.place, from: stay.from })
    }
  }

  History { trips }
}

// These trips, and then one for each leg that takes the part to another place.
spec fn with_legs(trips: [Trip], legs: [Trip], departure: Int) -> [Trip] {
  leg = legs.last() else return trips
  earlier = with_legs(trips, legs[..legs.size - 1], departure)
  from = TimeUpToLastDay.of(departure + leg.from) else return earlier
  if earlier.last()?.place == leg.place {
    earlier
  } else {
    earlier + [Trip { place: leg.place, from }]
  }
}

// The history if the part stays where it is until `departure`, and then takes these legs, which are
// timed from then. Returns none if one of them would start past the calendar.
pub fn History.followed_by(self, legs: History, departure: TimeUpToLastDay) -> History? {
  require @current_trip().from < departure, legs.trips[0].from == 0
  claim (result is none) == (departure + legs.current_trip().from > calendar.last_day * 86_400)
  claim if result is some(after) {
    identical(after.trips, with_legs(@trips, legs.trips, departure))
  }

  var trips = @trips
  for at, leg in legs.trips {
    // The next leg starts after every trip so far, so the trips stay in order.
    invariant if at < legs.trips.size {
      trips[trips.size - 1].from < departure + legs.trips[at].from
    }

    from = try TimeUpToLastDay.of(departure + leg.from)
    if trips[trips.size - 1].place != leg.place { trips.push(Trip { place: leg.place, from }) }
  }

  History { trips }
}

pub fn History.current_trip(self) -> read Trip { @trips[@trips.size - 1] }

// The position of the trip that the part is on at this time.
pub fn History.trip_at(self, time: Time) -> Size {
  require time >= @trips[0].from
  claim result < @trips.size and every at, trip in @trips { (trip.from <= time) == (at <= result) }
  claim result + 1 == @trips.count(trip => trip.from <= time)

  @trips.partition_point(trip => trip.from <= time) - 1
}

// Returns none for the last trip, which hasn't ended.
pub fn History.trip_end(self, trip: Size) -> TimeUpToLastDay? { @trips.get(trip + 1)?.from }

// The part doesn't move between these times, though it may at either of them.
pub spec fn History.is_in_one_place(self, from: Int, to: Int) -> Bool {
  @trips[0].from <= from and every trip in @trips { trip.from <= from or to <= trip.from }
}

// A day is judged at the midnights that start and end it, and at each move between them.
pub spec fn History.is_moment_of(self, day: Int, time: Int) -> Bool {
  time == day * 86_400
    or time == (day + 1) * 86_400
    or (day * 86_400 < time < (day + 1) * 86_400 and any trip in @trips { trip.from == time })
}

// The times of the moves between the day's two midnights, earliest first.
pub fn History.moves_during(self, day: Day) -> List<Time> {
  require day_start(day) >= @trips[0].from
  claim every time: Time {
    result.has(time) == (day_start(day) < time < day_end(day) and @is_moment_of(day, time))
  }

  claim result.is_sorted()

  later = @trips[@trip_at(day_start(day)) + 1..]
  List.filled_by(later.partition_point(trip => trip.from < day_end(day)), i => later[i].from)
}

// When the part went underground for the last time, or none if it's above ground now.
pub fn History.last_descent(self) -> TimeUpToLastDay? {
  claim (result is none) == not @trips[@trips.size - 1].place.is_underground

  // Every trip above ground is over by then, and one of them ends just then, if there are any.
  claim if result is some(descent) {
    every i, trip in @trips { trip.place.is_underground or @trips[i + 1].from <= descent }
  }

  claim if result is some(descent) {
    any i, trip in @trips {
      trip.from == descent and (i == 0 or not @trips[i - 1].place.is_underground)
    }
  }

  last_above =
    @trips.find_last_where(trip => not trip.place.is_underground) else return @trips[0].from
  @trip_end(last_above)
}

import ./samples { Journey, day, hours, stay }

test "stays in one place become one trip" {
  history = History.of([stay(:workshop, 0, 5), stay(:workshop, 5, 9), stay(:tunnel, 9, none)])
  expect history.trips.map(trip => trip.from) == [0, 9]
  expect history.trip_end(0) == 9 and history.trip_end(1) is none
}

test "a day's moves are its changes of place between the midnights" {
  history = History.of([
    stay(:workshop, day(-1), 0),
    stay(:cellar, 0, 1),
    stay(:tunnel, 1, hours(12)),
    stay(:tunnel, hours(12), day(1) - 1),
    stay(:cellar, day(1) - 1, day(1)),
    stay(:tunnel, day(1), none),
  ])
  expect history.moves_during(0) == [1, day(1) - 1]
  expect history.moves_during(each(-1, 1, 2)).is_empty()
}

test "overlapping stays are refused" {
  expect History.of([
    stay(:workshop, 0, each(some(6), none)),
    stay(:tunnel, 5, none),
  ]) fails Refusal { at: 1, flaw: :overlap }
  expect History.of([
    stay(:workshop, 0, 5),
    stay(:workshop, 0, 5),
    stay(:tunnel, 5, none),
  ]) fails Refusal { at: 1, flaw: :overlap }
}

test "missing time is refused, even a second" {
  expect History.of([stay(:workshop, 0, 4), stay(:tunnel, 5, none)]) fails Refusal {
    at: 1,
    flaw: :gap(4, 5),
  }

  expect History.of([stay(:tunnel, 0, 4)]) fails Refusal { at: 0, flaw: :nothing_after(4) }
}

test "a stay has to end after it starts" {
  expect History.of([stay(:workshop, 5, each(4, 5)), stay(:tunnel, 5, none)]) fails Refusal {
    at: 0,
    flaw: :ends_too_soon,
  }
}

test "the last descent comes after every trip above ground" {
  down = [stay(:tunnel, 0, 1), stay(:workshop, 1, 2), stay(:cellar, 2, 3), stay(:tunnel, 3, none)]
  expect History.of(down).last_descent() == 2
  expect History.of([stay(:tunnel, 7, none)]).last_descent() == 7
  expect History.of([stay(:tunnel, 0, 1), stay(:workshop, 1, none)]).last_descent() is none
}

test "a journey is accepted, until one stay ends at another time" (journey: Journey, pick: u8) {
  var stays = journey.stays()
  _ = History.of(stays)
  edit changed = stays[Int(pick) % stays.size]
  changed.to = (changed.to else changed.from) + each(-1, 1)
  expect History.of(stays) fails Refusal { .. }
}

test "a journey follows the last stay, and a first leg in the same place only prolongs that" {
  now = History.of([stay(:workshop, 0, none)])
  legs = History.of([stay(:workshop, 0, 5), stay(:aircraft, 5, 9), stay(:tunnel, 9, none)])
  expect now.followed_by(legs, 100)
    == History.of([stay(:workshop, 0, 105), stay(:aircraft, 105, 109), stay(:tunnel, 109, none)])
}

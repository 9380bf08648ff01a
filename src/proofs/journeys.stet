// Why adding a route's joined legs to a history is the same as joining all the stays at once.
part of history

proof fn entering_keeps_trips(stays: [Stay], legs: [Stay], departure: Int, entered: [Stay]) {
  require stays.size > 0, is_entered(stays, legs, departure, entered)
  claim identical(trips_of(entered), with_legs(trips_of(stays), trips_of(legs), departure))

  if legs.size > 0 {
    entering_keeps_trips(stays, legs[..legs.size - 1], departure, entered[..entered.size - 1])
    trips_keep_the_last_place(entered[..entered.size - 1])
  }
}

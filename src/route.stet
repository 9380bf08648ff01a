// A way to take a part from a place above ground to its last place underground.
import ./history { History }

// The legs are timed in seconds since departure. As in any History, those that follow each other in
// one place are joined, so splitting a leg changes nothing.
pub data Route { origin: Text, name: Text, legs: History }
  where legs.trips[0].from == 0 and legs.current_trip().place.is_underground

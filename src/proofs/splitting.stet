// Why splitting a stay changes neither whether the stays account for all time, nor their trips.
part of history

spec fn split_at(stays: [Stay], at: Int, cut: TimeUpToLastDay) -> [Stay] {
  whole = stays.get(at) else return stays
  stays[..at] + [Stay { ..whole, to: cut }, Stay { ..whole, from: cut }] + stays[at + 1..]
}

proof fn splitting_keeps_the_rule(stays: [Stay], at: Int, cut: TimeUpToLastDay, split: [Stay]) {
  require is_split(stays, at, cut, split)
  claim accounts_for_all_time(split) == accounts_for_all_time(stays)
}

proof fn splitting_keeps_permutations(a: [Stay], i: Int, b: [Stay], j: Int, cut: TimeUpToLastDay) {
  require is_permutation(a, b), 0 <= i < a.size, 0 <= j < b.size, identical(a[i], b[j])
  claim is_permutation(split_at(a, i, cut), split_at(b, j, cut))
}

proof fn splitting_keeps_trips(stays: [Stay], at: Int, cut: TimeUpToLastDay, split: [Stay]) {
  require is_split(stays, at, cut, split)
  claim identical(trips_of(split), trips_of(stays))

  if at < stays.size - 1 {
    splitting_keeps_trips(stays[..stays.size - 1], at, cut, split[..split.size - 1])
  }
}

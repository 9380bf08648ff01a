// Why sorting stays, and then checking each against the next, decides the rule for any order.
part of history

pub spec fn is_in_time_order(stays: [Stay]) -> Bool {
  every j in 0..stays.size {
    every i in 0..j { stays[i].from <= stays[j].from }
  }
}

// However the stays were sorted, they're complete just if the rule holds, and then there were no
// ties.
pub proof fn sorting_decides(stays: [Stay], sorted: [Stay]) {
  require stays.size > 0, is_permutation(sorted, stays), is_in_time_order(sorted)
  claim is_complete(sorted) == accounts_for_all_time(stays)
  claim if is_complete(sorted) { identical(in_time_order(stays), sorted) }

  reordering_keeps_the_rule(stays, sorted)
  if is_complete(sorted) {
    prove every time: TimeUpToLastDay { accounts_for(sorted, time) } by {
      every_second_is_in_one_stay(sorted, time)
    }
  } else if accounts_for_all_time(sorted) {
    prove every at in 0..sorted.size { sorted[at].to == sorted.get(at + 1)?.from } by {
      ends_as_the_next_begins(sorted, at)
    }
  }
}

proof fn reordering_keeps_the_rule(stays: [Stay], reordered: [Stay]) {
  require is_permutation(reordered, stays)
  claim accounts_for_all_time(reordered) == accounts_for_all_time(stays)
}

proof fn ends_as_the_next_begins(sorted: [Stay], at: Int) {
  require 0 <= at < sorted.size, is_in_time_order(sorted), accounts_for_all_time(sorted)
  claim sorted[at].to == sorted.get(at + 1)?.from

  // If it ended later, the next one's first second would be in both.
  if at + 1 < sorted.size {
    prove accounts_for(sorted, sorted[at + 1].from)
    two_stays_count_twice(sorted, at, at + 1, sorted[at + 1].from)
  }

  // If it ended sooner, an earlier stay would have to fill the gap, and so would overlap this one.
  if sorted[at].to is some(to) {
    prove accounts_for(sorted, to) and accounts_for(sorted, sorted[at].from)
    if sorted.find_where(stay => covers(stay, to)) is some(filler) and filler < at {
      two_stays_count_twice(sorted, filler, at, sorted[at].from)
    }
  }
}

proof fn two_stays_count_twice(stays: [Stay], i: Int, j: Int, time: Int) {
  require 0 <= i < j < stays.size
  claim if covers(stays[i], time) and covers(stays[j], time) {
    stays.count(stay => covers(stay, time)) >= 2
  }
}

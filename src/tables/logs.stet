// Gathers rows into histories. A route's legs are stays too, which are timed from the departure.
part of tables

// A row of stays.csv or of routes.csv.
trait TimedRow {
  type Key: Key + Copy + Owned

  // The rows that have the same key make one history.
  key(self) -> Self.Key

  // This is none if the row can't be read.
  spec meaning(self, places: Map<Text, Place>) -> Stay?

  read(self, location: Location, places: Map<Text, Place>) -> Stay fails Problem
    claim succeeds == (@meaning(places) is not none)
    claim if succeeds { identical(@meaning(places), result) }

  // How a refusal words the row, and the time that's missing before or after it.
  const noun: Str
  gap_text(from: TimeUpToLastDay, to: TimeUpToLastDay) -> Text
  nothing_after_text(end: TimeUpToLastDay) -> Text
}

data LoggedStay { location: Location, stay: Stay }

// The stays of each key, in the order that the keys are first listed.
type Logs<K> = Map<K, List<LoggedStay>>

spec fn has_every_stay<R: TimedRow>(
  logs: Logs<R.Key>,
  rows: [(Location, R)],
  places: Map<Text, Place>,
) -> Bool {
  every key: R.Key {
    own = rows.filter_map(((_, row)) => if row.key() == key { row.meaning(places) } else { none })
    if logs.get(key) is some(logged) {
      logged.size > 0 and identical(logged.map(entry => entry.stay), own)
    } else {
      own.size == 0
    }
  }
}

fn group_stays<R: TimedRow>(rows: [(Location, R)], places: Map<Text, Place>) -> Logs<R.Key> {
  claim succeeds == every (_, row) in rows { row.meaning(places) is not none }
  claim if succeeds { has_every_stay(result, rows, places) }

  var logs = Logs<R.Key>()
  for (location, row) in rows {
    stay = row.read(location, places)
    logs.get_or_insert(row.key(), []).push(LoggedStay { location, stay })
  }

  logs
}

fn by_start(logged: [LoggedStay]) -> List<LoggedStay> { logged.sorted_by(entry => entry.stay.from) }

// A refusal begins with `label`, which says whose history this is.
fn history_of<R: TimedRow>(label: Str, logged: [LoggedStay]) -> History {
  require logged.size > 0
  spec stays = logged.map(entry => entry.stay)
  claim succeeds == history.accounts_for_all_time(stays)
  claim if succeeds { result.is_made_from(stays) }

  in_order = by_start(logged)
  proof history.sorting_decides(stays, in_order.map(entry => entry.stay))
  History.of(in_order.map(entry => entry.stay)) catch refusal {
    message = match refusal.flaw {
      :ends_too_soon => "the {R.noun} has to end after it starts"
      :overlap => "the {R.noun} overlaps the one on line {in_order[refusal.at - 1].location.line}"
      :gap(from, to) => R.gap_text(from, to)
      :nothing_after(end) => R.nothing_after_text(end)
    }

    fail in_order[refusal.at].location.problem("{label}: {message}")
  }
}

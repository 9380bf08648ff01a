// Places, isotopes, histories and helpers that the tests share.
import ./activity { Activity, Isotope }
import ./calendar { Day, TimeUpToLastDay }
import ./history { History, Place, Stay }
import ./readiness { Limit }

pub table Site | flux: F64 | is_underground: Bool {
  workshop     | 1.0       | false
  aircraft     | 100.0     | false
  cellar       | 0.1       | true
  tunnel       | 0.0       | true
}

pub fn Site.place(self) -> Place {
  Place { name: @name, is_underground: @is_underground, flux: @flux }
}

// At this rate, an isotope saturates at 1,000 µBq/kg in the workshop.
pub fn isotope(name: Str, half_life: activity.HalfLife) -> Isotope {
  Isotope { name, half_life, rate: 86.4 }
}

pub fn mixture() -> List<Isotope> {
  [isotope("quick", 2.0), isotope("medium", 70.0), isotope("slow", 1900.0)]
}

pub fn stay(site: Site, from: TimeUpToLastDay, to: TimeUpToLastDay?) -> Stay {
  Stay { place: site.place(), from, to }
}

pub fn day(number: Int) -> TimeUpToLastDay { number * 86_400 }
pub fn hours(count: Int) -> TimeUpToLastDay { count * 3600 }

// With a half-life of 10 days, this leaves the workshop with 500 µBq/kg.
pub fn ten_days_up(then: Site) -> List<Stay> {
  [stay(:workshop, 0, day(10)), stay(then, day(10), none)]
}

pub fn activity_of(stays: [Stay], isotopes: [Isotope]) -> Activity {
  Activity.of(History.of(stays), isotopes)
}

// The report's ready date, or its "stays under" date if it has a warning. This is a slow model of
// readiness.usable_from, so it mustn't call that.
pub fn reported_usable_day(activity: Activity, limit: Limit) -> Day? {
  verdict = readiness.judge(activity, limit)
  :ready(ready) = verdict else return none
  if readiness.relapse(activity, limit, verdict) is some(over) {
    over.stays_under_from
  } else {
    ready
  }
}

// How many times to double something, for drawing small and large amounts equally often.
pub type Doublings = Int where 0 <= it <= 14

// Up to about 45 days.
pub data Span { minutes: u16, seconds: UnderSixty }
pub type UnderSixty = Int where 0 <= it < 60

pub fn Span.in_seconds(self) -> Int { Int(@minutes) * 60 + @seconds }

pub type Length = Span where it.in_seconds() > 0

// Stays that follow each other from the start of 1970, and then one that hasn't ended.
pub data Journey { earlier: List<(Site, Length)>, now: Site }

pub fn Journey.stays(self) -> List<Stay> {
  var stays = List<Stay>(), from = 0
  for (site, length) in @earlier {
    stays.push(Stay { place: site.place(), from, to: from + length.in_seconds() })
    from += length.in_seconds()
  }

  stays + [Stay { place: @now.place(), from, to: none }]
}

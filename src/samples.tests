// Places, isotopes and histories that the tests share.
import ./activity { Isotope }
import ./calendar { TimeUpToLastDay }
import ./history { Place, Stay }

pub table Site | flux: F64 | is_underground: Bool {
  workshop     | 1.0       | false
  aircraft     | 100.0     | false
  cellar       | 0.1       | true
  tunnel       | 0.0       | true
}

pub fn Site.place(self) -> Place {
  Place { name: @name, is_underground: @is_underground, flux: @flux }
}

// At this rate, an isotope saturates at 1,000 µBq/kg in the workshop.
pub fn isotope(name: Str, half_life: activity.HalfLife) -> Isotope {
  Isotope { name, half_life, rate: 86.4 }
}

pub fn mixture() -> List<Isotope> {
  [isotope("quick", 2.0), isotope("medium", 70.0), isotope("slow", 1900.0)]
}

pub fn stay(site: Site, from: TimeUpToLastDay, to: TimeUpToLastDay?) -> Stay {
  Stay { place: site.place(), from, to }
}

pub fn day(number: Int) -> TimeUpToLastDay { number * 86_400 }
pub fn hours(count: Int) -> TimeUpToLastDay { count * 3600 }

// Up to about 45 days.
pub data Span { minutes: u16, seconds: UnderSixty }
pub type UnderSixty = Int where 0 <= it < 60

pub fn Span.in_seconds(self) -> Int { Int(@minutes) * 60 + @seconds }

pub type Length = Span where it.in_seconds() > 0

// Stays that follow each other from the start of 1970, and then one that hasn't ended.
pub data Journey { earlier: List<(Site, Length)>, now: Site }

pub fn Journey.stays(self) -> List<Stay> {
  var stays = List<Stay>(), from = 0
  for (site, length) in @earlier {
    stays.push(Stay { place: site.place(), from, to: from + length.in_seconds() })
    from += length.in_seconds()
  }

  stays + [Stay { place: @now.place(), from, to: none }]
}

// Places, isotopes and histories that the tests share.
import ./activity { Isotope }
import ./calendar { Minute }
import ./history { Place, Stay }

pub table Site | flux: F64 | is_underground: Bool {
  workshop     | 1.0       | false
  aircraft     | 100.0     | false
  cellar       | 0.1       | true
  tunnel       | 0.0       | true
}

pub fn Site.place(self) -> Place {
  Place { name: @name, is_underground: @is_underground, flux: @flux }
}

// At this rate, an isotope saturates at 1,000 µBq/kg in the workshop.
pub fn isotope(name: Str, half_life: activity.HalfLife) -> Isotope {
  Isotope { name, half_life, rate: 86.4 }
}

pub fn mixture() -> List<Isotope> {
  [isotope("quick", 2.0), isotope("medium", 70.0), isotope("slow", 1900.0)]
}

pub fn stay(site: Site, from: Minute, to: Minute?) -> Stay {
  Stay { place: site.place(), from, to }
}

pub fn day(number: Int) -> Minute { number * 1440 }

// From a minute to about 45 days.
pub type Length = u16 where it > 0

// Stays that follow each other from the start of 1970, and then one that hasn't ended.
pub data Journey { earlier: List<(Site, Length)>, now: Site }

pub fn Journey.stays(self) -> List<Stay> {
  var stays = List<Stay>(), from = 0
  for (site, minutes) in @earlier {
    stays.push(Stay { place: site.place(), from, to: from + minutes })
    from += minutes
  }

  stays + [Stay { place: @now.place(), from, to: none }]
}

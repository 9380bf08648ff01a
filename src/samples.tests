// Places and histories that the tests share.
import ./calendar { Minute }
import ./history { Place, Stay }

pub table Site | flux: F64 | is_underground: Bool {
  workshop     | 1.0       | false
  aircraft     | 100.0     | false
  cellar       | 0.1       | true
  tunnel       | 0.0       | true
}

pub fn Site.place(self) -> Place {
  Place { name: @name, is_underground: @is_underground, flux: @flux }
}

pub fn day(number: Int) -> Minute { number * 1440 }

// From a minute to about 45 days.
pub type Length = u16 where it > 0

// Stays that follow each other from the start of 1970, and then one that hasn't ended.
pub data Journey { earlier: List<(Site, Length)>, now: Site }

pub fn Journey.stays(self) -> List<Stay> {
  var stays = List<Stay>(), from = 0
  for (site, minutes) in @earlier {
    stays.push(Stay { place: site.place(), from, to: from + minutes })
    from += minutes
  }

  stays + [Stay { place: @now.place(), from, to: none }]
}

// Whether each part will be usable by the day that it's needed.
import ./activity { Activity }
import ./calendar { Day }
import ./readiness
import ./tables { Part }

// One way for a part to become usable.
pub data Row {
  usable_from: Day?,  // none if it never is
}

pub data PartPlan {
  name: Text,
  needed_on: Day?,
  rows: List<Row>,  // empty if it's above ground, and no route starts there
}

pub fn PartPlan.of(part: Part, needed_on: Day?) -> PartPlan {
  rows: List<Row> = if part.history.current_trip().place.is_underground {
    [
      Row {
        usable_from: readiness.usable_from(Activity.of(part.history, part.isotopes), part.limit),
      },
    ]
  } else {
    []
  }

  PartPlan { name: part.name, needed_on, rows }
}

pub fn PartPlan.is_in_time(self) -> Bool {
  @needed_on is some(needed) and @rows.any(row => row.usable_from is some(day) and day <= needed)
}

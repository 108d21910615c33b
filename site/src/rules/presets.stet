// Well-known plans to start from. The published ones are for five equally spaced looks and a
// one-sided error rate of 2.5%, as in Jennison and Turnbull's Group Sequential Methods (2000).
// The floors are this page's own, and go to the looks in order from the first.
import ./plan { Floor, Look, Plan, ShortPlan, Threshold }
import ./study { last_week }

pub table Preset | label: Str                    | thresholds: List<Threshold> | floors: List<Floor> {
  naive          | "Five naive peeks"            | [196, 196, 196, 196, 196]   | []
  single         | "No peeking"                  | [196]                       | []
  pocock         | "Pocock"                      | [241, 241, 241, 241, 241]   | []
  obrien_fleming | "O’Brien–Fleming"             | [456, 323, 263, 228, 204]   | []
  haybittle_peto | "Haybittle–Peto"              | [329, 329, 329, 329, 196]   | []
  with_floors    | "O’Brien–Fleming with floors" | [456, 323, 263, 228, 204]   | [-100, 0, 50, 100]
}

pub fn Preset.plan(self) -> ShortPlan {
  var looks = List<Look>()
  for i, threshold in @thresholds {
    looks.push(Look {
      week: last_week * (i + 1) / @thresholds.size,
      threshold,
      floor: @floors.get(i),
    })
  }

  Plan.of(looks) else panic("equally spaced looks are in order, and end with the last week")
}

pub fn preset_of(plan: Plan) -> Preset? { Preset.all.first_where(preset => preset.plan() == plan) }

// A stopping rule: the weeks in which to look at a study, and the score that wins at each.
import ./study { Week, last_week }

pub const lowest_threshold = 100
pub const highest_threshold = 500

// A score, in hundredths.
pub type Threshold = Int where lowest_threshold <= it <= highest_threshold

// A z of 1.96 is the familiar p < 0.05.
pub const usual_threshold: Threshold = 196

pub data Look { week: Week, threshold: Threshold }

pub type Plan { pub readonly looks: List<Look> }
  // There's always a final analysis, and the looks are in order with at most one in a week.
  claim @looks.size >= 1 and @looks[@looks.size - 1].week == last_week
  claim every later in 0..@looks.size {
    every earlier in 0..later { @looks[earlier].week < @looks[later].week }
  }

// Gives none unless the looks are in order and end with the last week.
pub fn Plan.of(looks: [Look]) -> Plan? {
  claim if result is some(plan) { plan.looks == looks }

  final = try looks.last()
  if final.week != last_week { return none }
  for later in 0..looks.size {
    if looks[..later].any(earlier => earlier.week >= looks[later].week) { return none }
  }

  Plan { looks }
}

// Looks every `gap` weeks, counting back from the last, with the same threshold each time.
pub fn Plan.regular(gap: Week, threshold: Threshold) -> Plan {
  var looks = List<Look>()
  for week in 1..=last_week {
    if (last_week - week) % gap == 0 { looks.push(Look { week, threshold }) }
  }

  Plan.of(looks) else panic("these looks are in order, and end with the last week")
}

// How often chapter two's habit looks at a study, and how many useless pills that crowns.
import ./batch { PracticeBatch, batch_size }
import ./estimate { Estimate, win_rate }
import ./outcome { outcome, tally }
import ./plan { Look, Plan, Threshold }
import ./study { Study, Week }

pub table Pace | label: Str         | gap: Week {
  once         | "Once, at the end" | 40
  twice        | "Every 20 weeks"   | 20
  quarterly    | "Every 10 weeks"   | 10
  often        | "Every 5 weeks"    | 5
  weekly       | "Every week"       | 1
}

pub fn Pace.plan(self, threshold: Threshold) -> Plan {
  // The habit looks as often as its row says, and at the threshold that the page names.
  claim every look in result.looks { look.week % @gap == 0 and look.threshold == threshold }
  claim not result.has_floors()
  claim every week: Week {
    if week % @gap == 0 { result.looks.has(Look { week, threshold }) }
  }

  Plan.regular(@gap, threshold)
}

pub fn Pace.false_victories(self, threshold: Threshold, practice: PracticeBatch) -> Estimate {
  claim result.out_of == batch_size
  claim result.count == tally(@plan(threshold), practice.useless).wins()

  win_rate(tally(@plan(threshold), practice.useless))
}

// Each row keeps all the looks of the rows above, so it keeps all of their victories too.
pub proof fn a_faster_pace_keeps_each_victory(
  slow: Pace,
  fast: Pace,
  threshold: Threshold,
  study: Study,
) {
  require Int(slow) <= Int(fast)
  claim if outcome(slow.plan(threshold), study).is_win() {
    outcome(fast.plan(threshold), study).is_win()
  }
}

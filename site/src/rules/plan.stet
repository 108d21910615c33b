// A stopping rule: the weeks in which to look at a study, and the score that wins at each.
import ./study { Week, last_week }

pub const lowest_threshold = 100
pub const highest_threshold = 500

// A score, in hundredths.
pub type Threshold = Int where lowest_threshold <= it <= highest_threshold

// A z of 1.96 is the familiar p < 0.05.
pub const usual_threshold: Threshold = 196

pub data Look { week: Week, threshold: Threshold }

pub type Plan { pub readonly looks: List<Look> }
  // There's always a final analysis, and the looks are in order with at most one in a week.
  claim @looks.size >= 1 and @looks[@looks.size - 1].week == last_week
  claim every later in 0..@looks.size {
    every earlier in 0..later { @looks[earlier].week < @looks[later].week }
  }

// Any more would leave no room to take hold of one on a phone.
pub const most_looks = 10

// A plan that the reader can edit, share and have judged. Chapter two's habits may have more looks.
pub type ShortPlan = Plan where it.looks.size <= most_looks

// Gives none unless the looks are in order and end with the last week.
pub fn Plan.of(looks: [Look]) -> Plan? {
  claim (result is not none)
    == (looks.size >= 1
      and looks[looks.size - 1].week == last_week
      and every i in 1..looks.size { looks[i - 1].week < looks[i].week })
  claim if result is some(plan) { plan.looks == looks }

  final = try looks.last()
  if final.week != last_week { return none }
  for later in 0..looks.size {
    if looks[..later].any(earlier => earlier.week >= looks[later].week) { return none }
  }

  Plan { looks }
}

// Looks every `gap` weeks, counting back from the last, with the same threshold each time.
pub fn Plan.regular(gap: Week, threshold: Threshold) -> Plan {
  claim never panics
  claim every look in result.looks {
    (last_week - look.week) % gap == 0 and look.threshold == threshold
  }

  claim every week: Week {
    if (last_week - week) % gap == 0 { result.looks.has(Look { week, threshold }) }
  }

  var looks = List<Look>()
  for week in 1..=last_week {
    if (last_week - week) % gap == 0 { looks.push(Look { week, threshold }) }
  }

  Plan.of(looks) else panic("these looks are in order, and end with the last week")
}

// The final analysis keeps its week, and any other look stays between its neighbors.
pub fn Plan.move_look(edit self, index: Int, week: Int, threshold: Int) {
  require 0 <= index < @looks.size
  claim @looks.size == old @looks.size
  claim every other in 0..@looks.size { other == index or @looks[other] == old @looks[other] }
  claim @looks[index].threshold == nearest_threshold(threshold)

  // Of the weeks that it could have, it gets the nearest to the one that was asked for.
  claim every other: Week {
    if (old self).fits(index, other) { (@looks[index].week - week).abs() <= (other - week).abs() }
  }

  (earliest, latest) = @room_for(index)
  @looks[index] = Look {
    week: week.clamp(earliest, latest),
    threshold: nearest_threshold(threshold),
  }
}

// Whether the looks would still be in order, and end in the last week, with this one moved there.
spec fn Plan.fits(self, index: Int, week: Week) -> Bool {
  (index < @looks.size - 1 or week == last_week) and every other, look in @looks {
    (other >= index or look.week < week) and (other <= index or look.week > week)
  }
}

// The earliest and latest weeks to which a look can move.
pub fn Plan.room_for(self, index: Int) -> (Week, Week) {
  require 0 <= index < @looks.size

  if index == @looks.size - 1 { return (last_week, last_week) }
  earliest = if index == 0 { 1 } else { @looks[index - 1].week + 1 }
  (earliest, @looks[index + 1].week - 1)
}

// Gives the new look's index, or none if that week already has a look.
pub fn Plan.add_look(edit self, look: Look) -> Int? {
  claim (result is none) == any other in old @looks { other.week == look.week }
  claim if result is some(index) {
    @looks == old @looks[..index] + [look] + old @looks[index..]
  } else {
    identical(self, old self)
  }

  index = try @looks.find_where(other => other.week >= look.week)
  if @looks[index].week == look.week { return none }
  @looks.insert(index, look)
  index
}

// The final analysis can't be removed, so asking for that does nothing.
pub fn Plan.remove_look(edit self, index: Int) {
  claim if 0 <= index < old @looks.size and old @looks[index].week != last_week {
    @looks == old @looks[..index] + old @looks[index + 1..]
  } else {
    identical(self, old self)
  }

  if 0 <= index < @looks.size - 1 { _ = @looks.remove(index) }
}

// A look for the middle of the longest wait, with the threshold of the look that ends that wait.
pub fn Plan.suggested_look(self) -> Look {
  var suggestion = @looks[0], longest = 0, previous = 0
  for look in @looks {
    wait = look.week - previous
    if wait > longest {
      longest = wait
      suggestion = Look { ..look, week: look.week - wait / 2 }
    }

    previous = look.week
  }

  suggestion
}

// Moves every threshold by the same amount, as far as its limits allow.
pub fn Plan.raised_by(self, amount: Int) -> Plan {
  claim result.looks.size == @looks.size
  claim every i, look in @looks {
    result.looks[i] == Look { ..look, threshold: nearest_threshold(look.threshold + amount) }
  }

  Plan {
    looks: @looks.map(look => Look {
      ..look,
      threshold: nearest_threshold(look.threshold + amount),
    }),
  }
}

pub fn nearest_threshold(score: Int) -> Threshold {
  claim every other: Threshold { (result - score).abs() <= (other - score).abs() }

  score.clamp(lowest_threshold, highest_threshold)
}

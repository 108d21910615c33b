// A stopping rule: the weeks in which to look at a study, the score that wins at each, and any
// score below which the study is given up.
import json { Json }
import ./study { Week, last_week }

pub const lowest_threshold = 100
pub const highest_threshold = 500

// A score, in hundredths.
pub type Threshold = Int where lowest_threshold <= it <= highest_threshold

// A z of 1.96 is the familiar p < 0.05.
pub const usual_threshold: Threshold = 196

pub const lowest_floor = -200

// The least distance from a floor up to its look's threshold.
const floor_gap = 50

// A score, in hundredths. A study that's below it is given up, and one that's on it goes on.
pub type Floor = Int where lowest_floor <= it <= highest_threshold - floor_gap

pub data Look { week: Week, threshold: Threshold, floor: Floor? = none }
  where can_have_floor(week, threshold, floor)

fn can_have_floor(week: Week, threshold: Threshold, floor: Floor?) -> Bool {
  level = floor else return true
  week < last_week and level <= highest_floor(threshold)
}

pub fn highest_floor(threshold: Threshold) -> Floor { threshold - floor_gap }

// Gives none if the floor is too low, too near the threshold, or at the final look.
pub fn Look.with_floor(self, floor: Int) -> Look? {
  claim (result is not none) == (@week < last_week and -200 <= floor <= @threshold - 50)
  claim if result is some(look) {
    look.week == @week and look.threshold == @threshold and look.floor == floor
  }

  level = try Floor.of(floor)
  if not can_have_floor(@week, @threshold, level) { return none }
  Look { ..self, floor: level }
}

// A threshold that comes down pushes the floor ahead of it.
fn Look.moved_to(self, week: Week, score: Int) -> Look {
  proved require @floor is none or week < last_week
  claim never panics
  claim result.week == week and result.threshold == nearest_threshold(score)
  claim keeps_its_floor(self, result)

  threshold = nearest_threshold(score)
  Look { week, threshold, floor: @floor.map(floor => nearest_floor(floor, threshold)) }
}

// The floor has come down just as far as the threshold made it, and hasn't come or gone.
spec fn keeps_its_floor(before: Look, after: Look) -> Bool {
  if before.floor is some(floor) {
    after.floor == min(floor, after.threshold - 50)
  } else {
    after.floor is none
  }
}

pub type Plan { pub readonly looks: List<Look> }
  // There's always a final analysis, and the looks are in order with at most one in a week.
  claim @looks.size >= 1 and @looks[@looks.size - 1].week == last_week
  // allow(slow-guard): there are only 40 weeks, so any longer list fails by its 41st look.
  claim every later in 0..@looks.size {
    every earlier in 0..later { @looks[earlier].week < @looks[later].week }
  }

pub Plan is Json

// Any more would leave no room to take hold of one on a phone.
pub const most_looks = 10

// A plan that the reader can edit, share and have judged. Chapter two's habits may have more looks.
pub type ShortPlan = Plan where it.looks.size <= most_looks

// Gives none unless the looks are in order and end with the last week.
pub fn Plan.of(looks: [Look]) -> Plan? {
  claim (result is not none)
    == (looks.size >= 1
      and looks[looks.size - 1].week == last_week
      and every i in 1..looks.size { looks[i - 1].week < looks[i].week })
  claim if result is some(plan) { plan.looks == looks }

  final = try looks.last()
  if final.week != last_week { return none }
  for later in 0..looks.size {
    if looks[..later].any(earlier => earlier.week >= looks[later].week) { return none }
  }

  Plan { looks }
}

// Looks every `gap` weeks, counting back from the last, with the same threshold each time.
pub fn Plan.regular(gap: Week, threshold: Threshold) -> Plan {
  claim never panics
  claim every look in result.looks {
    (last_week - look.week) % gap == 0 and look.threshold == threshold and look.floor is none
  }

  claim every week: Week {
    if (last_week - week) % gap == 0 { result.looks.has(Look { week, threshold }) }
  }

  var looks = List<Look>()
  for week in 1..=last_week {
    invariant every look in looks { look.week < week }
    invariant every i in 1..looks.size { looks[i - 1].week < looks[i].week }
    invariant week <= last_week or (looks.size >= 1 and looks[looks.size - 1].week == last_week)

    if (last_week - week) % gap == 0 { looks.push(Look { week, threshold }) }
  }

  Plan.of(looks) else panic("these looks are in order, and end with the last week")
}

// The final analysis keeps its week, and any other look stays between its neighbors.
pub fn Plan.move_look(edit self, index: Int, week: Int, threshold: Int) {
  require 0 <= index < @looks.size
  claim @looks.size == old @looks.size
  claim every other in 0..@looks.size { other == index or @looks[other] == old @looks[other] }
  claim @looks[index].threshold == nearest_threshold(threshold)
  claim keeps_its_floor(old @looks[index], @looks[index])

  // Of the weeks that it could have, it gets the nearest to the one that was asked for.
  claim every other: Week {
    if (old self).fits(index, other) { (@looks[index].week - week).abs() <= (other - week).abs() }
  }

  (earliest, latest) = @room_for(index)
  @looks[index] = @looks[index].moved_to(week.clamp(earliest, latest), threshold)
}

// Gives a look the nearest floor that it can have, or takes its floor away. The final look can't
// have one, so asking for that does nothing.
pub fn Plan.set_floor(edit self, index: Int, floor: Int?) {
  require 0 <= index < @looks.size
  claim @looks.size == old @looks.size
  claim every other in 0..@looks.size { other == index or @looks[other] == old @looks[other] }
  claim @looks[index].week == old @looks[index].week
  claim @looks[index].threshold == old @looks[index].threshold
  claim if floor is some(wanted) and index < @looks.size - 1 {
    @looks[index].floor == max(-200, min(wanted, @looks[index].threshold - 50))
  } else {
    @looks[index].floor is none
  }

  look = @looks[index]
  if look.week == last_week { return }
  @looks[index] = Look { ..look, floor: floor.map(score => nearest_floor(score, look.threshold)) }
}

// Whether the looks would still be in order, and end in the last week, with this one moved there.
spec fn Plan.fits(self, index: Int, week: Week) -> Bool {
  (index < @looks.size - 1 or week == last_week) and every other, look in @looks {
    (other >= index or look.week < week) and (other <= index or look.week > week)
  }
}

// The earliest and latest weeks to which a look can move.
pub fn Plan.room_for(self, index: Int) -> (Week, Week) {
  require 0 <= index < @looks.size

  if index == @looks.size - 1 { return (last_week, last_week) }
  earliest = if index == 0 { 1 } else { @looks[index - 1].week + 1 }
  (earliest, @looks[index + 1].week - 1)
}

// Gives the new look's index, or none if that week already has a look.
pub fn Plan.add_look(edit self, look: Look) -> Int? {
  claim (result is none) == any other in old @looks { other.week == look.week }
  claim if result is some(index) {
    @looks == old @looks[..index] + [look] + old @looks[index..]
  } else {
    identical(self, old self)
  }

  index = try @looks.find_where(other => other.week >= look.week)
  if @looks[index].week == look.week { return none }
  @looks.insert(index, look)
  index
}

// The final analysis can't be removed, so asking for that does nothing.
pub fn Plan.remove_look(edit self, index: Int) {
  claim if 0 <= index < old @looks.size and old @looks[index].week != last_week {
    @looks == old @looks[..index] + old @looks[index + 1..]
  } else {
    identical(self, old self)
  }

  if 0 <= index < @looks.size - 1 { _ = @looks.remove(index) }
}

// A look for the middle of the longest wait, with the threshold of the look that ends that wait,
// and no floor.
pub fn Plan.suggested_look(self) -> Look {
  var suggestion = @looks[0], longest = 0, previous = 0
  for look in @looks {
    wait = look.week - previous
    if wait > longest {
      longest = wait
      suggestion = Look { week: look.week - wait / 2, threshold: look.threshold }
    }

    previous = look.week
  }

  suggestion
}

// Moves every threshold by the same amount, as far as its limits allow.
pub fn Plan.raised_by(self, amount: Int) -> Plan {
  require amount <= Int.max_value() - highest_threshold
  claim never panics
  claim result.looks.size == @looks.size
  claim every i, look in @looks {
    result.looks[i].week == look.week
      and result.looks[i].threshold == nearest_threshold(look.threshold + amount)
      and keeps_its_floor(look, result.looks[i])
  }

  Plan { looks: @looks.map(look => look.moved_to(look.week, look.threshold + amount)) }
}

pub fn Plan.has_floors(self) -> Bool { @looks.any(look => look.floor is not none) }

// The plan as it runs if a committee overrules every floor.
pub fn Plan.without_floors(self) -> Plan {
  claim result.looks.size == @looks.size
  claim every i, look in @looks {
    result.looks[i] == Look { week: look.week, threshold: look.threshold, floor: none }
  }

  claim if not @has_floors() { identical(result, self) }

  Plan { looks: @looks.map(look => Look { ..look, floor: none }) }
}

// The two plans have the same looks and thresholds, whatever floors each has.
pub spec fn differ_only_in_floors(a: Plan, b: Plan) -> Bool {
  a.looks.size == b.looks.size and every i, look in a.looks {
    b.looks[i].week == look.week and b.looks[i].threshold == look.threshold
  }
}

pub proof fn overruling_makes_them_one(a: Plan, b: Plan) {
  require differ_only_in_floors(a, b)
  claim identical(a.without_floors(), b.without_floors())
}

pub fn nearest_threshold(score: Int) -> Threshold {
  claim every other: Threshold { (result - score).abs() <= (other - score).abs() }

  score.clamp(lowest_threshold, highest_threshold)
}

fn nearest_floor(score: Int, threshold: Threshold) -> Floor {
  score.clamp(lowest_floor, highest_floor(threshold))
}

// However a plan was come by, its floors keep to the limits.
pub proof fn floors_keep_their_limits(plan: Plan) {
  claim every i, look in plan.looks {
    if look.floor is some(floor) {
      i < plan.looks.size - 1 and -200 <= floor <= look.threshold - 50
    }
  }
}

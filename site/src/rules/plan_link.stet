// A plan as part of an address, such as "20-280_40-198" for two looks, or "20-280f-100_40-198" if
// the first has a floor.
import ./plan { Look, Plan, ShortPlan, Threshold }
import ./study { Week }

pub fn write(plan: Plan) -> Text { plan.looks.map(write_look).join("_") }

fn write_look(look: Look) -> Text {
  bare = "{look.week}-{look.threshold}"
  if look.floor is some(floor) { "{bare}f{floor}" } else { bare }
}

pub fn read(text: Str) -> ShortPlan? {
  var looks = List<Look>()
  for part in text.split('_') { looks.push(try read_look(part)) }
  ShortPlan.of(try Plan.of(looks))
}

fn read_look(text: Str) -> Look? {
  (week, some(scores)) = text.cut('-') else return none
  (threshold, floor) = scores.cut('f')
  look = Look {
    week: try Week.of(try week.to_int()),
    threshold: try Threshold.of(try threshold.to_int()),
  }

  if floor is some(digits) { look.with_floor(try digits.to_int()) } else { look }
}

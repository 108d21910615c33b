// A plan as part of an address, such as "20-280_40-198" for two looks.
import ./plan { Look, Plan, ShortPlan, Threshold }
import ./study { Week }

pub fn write(plan: Plan) -> Text {
  plan.looks.map(look => "{look.week}-{look.threshold}").join("_")
}

pub fn read(text: Str) -> ShortPlan? {
  var looks = List<Look>()
  for part in text.split('_') { looks.push(try read_look(part)) }
  ShortPlan.of(try Plan.of(looks))
}

fn read_look(text: Str) -> Look? {
  (week, some(threshold)) = text.cut('-') else return none
  Look { week: try Week.of(try week.to_int()), threshold: try Threshold.of(try threshold.to_int()) }
}

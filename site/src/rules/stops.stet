// The practice batch's stops, look by look, for the table of looks and the wall of dots.
import ./batch { PracticeBatch }
import ./outcome { giving_up_look, outcome, tally, weeks_run, winning_look }
import ./plan { Look, Plan }
import ./study { Study, Week }

// How many useless pills, and how many working ones, stop with a win at a look, and how many of
// each are given up there.
pub data Stops {
  look: Look,
  crowned: Int,
  found: Int,
  useless_given_up: Int,
  working_given_up: Int,
}

pub fn stops_by_look(plan: Plan, practice: PracticeBatch) -> List<Stops> {
  claim result.size == plan.looks.size
  claim every i, look in plan.looks {
    result[i].look == look
      and result[i].crowned == wins_at(look, plan, practice.useless)
      and result[i].found == wins_at(look, plan, practice.working)
      and result[i].useless_given_up == given_up_at(look, plan, practice.useless)
      and result[i].working_given_up == given_up_at(look, plan, practice.working)
  }

  // The table adds up to the same counts as the totals above it.
  claim result.sum(stops => stops.crowned) == tally(plan, practice.useless).wins()
  claim result.sum(stops => stops.found) == tally(plan, practice.working).wins()
  claim result.sum(stops => stops.useless_given_up) == tally(plan, practice.useless).given_up
  claim result.sum(stops => stops.working_given_up) == tally(plan, practice.working).given_up
  claim result[result.size - 1].crowned == tally(plan, practice.useless).final_wins
  claim result[result.size - 1].found == tally(plan, practice.working).final_wins

  proof looks_add_up(plan, practice.useless)
  proof looks_add_up(plan, practice.working)
  proof floors_add_up(plan, practice.useless)
  proof floors_add_up(plan, practice.working)
  plan.looks.map(look => Stops {
    look,
    crowned: practice.useless.count(study => winning_look(plan, study) == look),
    found: practice.working.count(study => winning_look(plan, study) == look),
    useless_given_up: practice.useless.count(study => giving_up_look(plan, study) == look),
    working_given_up: practice.working.count(study => giving_up_look(plan, study) == look),
  })
}

// The useless pills that a look crowns, by their places in the batch.
pub data Crowned { week: Week, indexes: List<Int> }

// Each of these indexes is one red dot on the wall.
pub fn crowned_by_look(plan: Plan, practice: PracticeBatch) -> List<Crowned> {
  claim result.size == plan.looks.size
  claim every i, look in plan.looks {
    result[i].week == look.week
      and result[i].indexes == range_list(0, practice.useless.size)
        .filter(index => winning_look(plan, practice.useless[index]) == look)
  }

  // There are as many dots as false victories, and no study has two.
  claim result.sum(dots => dots.indexes.size) == tally(plan, practice.useless).wins()
  claim every a in result {
    every b in result {
      every index in a.indexes {
        if b.indexes.has(index) { a.week == b.week }
      }
    }
  }

  stops = practice.useless.map(study => winning_look(plan, study))
  crowned = plan.looks.map(look => Crowned { week: look.week, indexes: places_of(look, stops) })

  // Each look has a dot for each of its wins.
  prove every i, look in plan.looks {
    crowned[i].indexes.size == wins_at(look, plan, practice.useless)
  }

  proof looks_add_up(plan, practice.useless)
  crowned
}

// For each useless pill in turn, the week in which it's crowned.
pub fn crowning_weeks(plan: Plan, practice: PracticeBatch) -> List<Week?> {
  claim result.size == practice.useless.size
  claim every i, study in practice.useless {
    result[i] == if outcome(plan, study).is_win() { some(weeks_run(plan, study)) } else { none }
  }

  practice.useless.map(study => winning_look(plan, study)?.week)
}

fn places_of(look: Look, stops: [Look?]) -> List<Int> {
  claim result == range_list(0, stops.size).filter(index => stops[index] == look)
  claim result.size == stops.count(stop => stop == look)

  var places = List<Int>()
  for index, stop in stops {
    if stop == look { places.push(index) }
  }

  places
}

spec fn wins_at(look: Look, plan: Plan, studies: [Study]) -> Int {
  studies.count(study => winning_look(plan, study) == look)
}

spec fn given_up_at(look: Look, plan: Plan, studies: [Study]) -> Int {
  studies.count(study => giving_up_look(plan, study) == look)
}

// No win is left out of the looks' counts, or counted at two of them.
proof fn looks_add_up(plan: Plan, studies: [Study]) {
  claim plan.looks.sum(look => wins_at(look, plan, studies))
    == studies.count(study => outcome(plan, study) == :early_win)
      + studies.count(study => outcome(plan, study) == :final_win)
  claim wins_at(plan.looks[plan.looks.size - 1], plan, studies)
    == studies.count(study => outcome(plan, study) == :final_win)

  if studies.size > 0 {
    looks_add_up(plan, studies[..studies.size - 1])
    last_study_adds_its_win(plan, studies)
  }
}

// A study stops at no more than one look, since no two looks are the same.
proof fn last_study_adds_its_win(plan: Plan, studies: [Study]) {
  require studies.size > 0

  spec earlier = studies[..studies.size - 1]
  spec stop = winning_look(plan, studies[studies.size - 1])
  claim plan.looks.sum(look => wins_at(look, plan, studies))
    == plan.looks.sum(look => wins_at(look, plan, earlier)) + Int(stop is not none)

  // The last study adds one win at the look where it stops, and none at any other.
  prove every look in plan.looks {
    wins_at(look, plan, studies) == wins_at(look, plan, earlier) + Int(stop == look)
  }
}

// Likewise, a study that's given up is counted at just one look.
proof fn floors_add_up(plan: Plan, studies: [Study]) {
  claim plan.looks.sum(look => given_up_at(look, plan, studies))
    == studies.count(study => outcome(plan, study) == :given_up)

  if studies.size > 0 {
    spec earlier = studies[..studies.size - 1]
    spec stop = giving_up_look(plan, studies[studies.size - 1])
    floors_add_up(plan, earlier)
    prove every look in plan.looks {
      given_up_at(look, plan, studies) == given_up_at(look, plan, earlier) + Int(stop == look)
    }

    prove plan.looks.sum(look => given_up_at(look, plan, studies))
      == plan.looks.sum(look => given_up_at(look, plan, earlier)) + Int(stop is not none)
  }
}

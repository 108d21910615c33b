// The things on the board that can be taken hold of: each look's threshold, and any floor.
import ../rules/plan {
  Look, Plan, highest_floor, highest_threshold, lowest_floor, lowest_threshold,
}
import ../rules/study { Score }

// How each kind of handle is known to the page, and told to a screen reader.
pub table Part | id_prefix: Literal | name_suffix: Str | meaning: Str            | help_id: Literal {
  threshold    | "look"             | ""               | "z ≥"                   | "board-help"
  floor        | "floor"            | "’s floor"       | "give up if z is below" | "floor-help"
}

pub data Handhold { index: Int, part: Part }

pub fn threshold_of(index: Int) -> Handhold { Handhold { index, part: :threshold } }

pub fn floor_of(index: Int) -> Handhold { Handhold { index, part: :floor } }

// The id of its handle on the page.
pub fn Handhold.id(self) -> HtmlName { "{@part.id_prefix}-{@index}" }

// `score` can go from `lowest` to `highest`. A look with a floor has two marks, and each one's
// `twin` is the other's score.
pub data Mark {
  key hold: Handhold,
  look: Look,
  score: Score,
  lowest: Score,
  highest: Score,
  twin: Score?,
}

// A look's threshold is followed by its floor, which is the order in which Tab reaches them.
pub fn marks_of(plan: Plan) -> List<Mark> {
  var marks = List<Mark>()
  for index, look in plan.looks {
    marks.push(Mark {
      hold: threshold_of(index),
      look,
      score: look.threshold,
      lowest: lowest_threshold,
      highest: highest_threshold,
      twin: look.floor,
    })

    if look.floor is some(floor) {
      marks.push(Mark {
        hold: floor_of(index),
        look,
        score: floor,
        lowest: lowest_floor,
        highest: highest_floor(look.threshold),
        twin: look.threshold,
      })
    }
  }

  marks
}

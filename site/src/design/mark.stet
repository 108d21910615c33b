// The things on the board that can be taken hold of: each look's threshold, and any floor.
import ../rules/plan { Look, Plan }
import ../rules/study { Score }

pub type Part = threshold | floor

pub data Handhold { index: Int, part: Part }

// The id of its handle on the page.
pub fn Handhold.id(self) -> HtmlName {
  if @part == :floor { "floor-{@index}" } else { "look-{@index}" }
}

// A look with a floor has two marks, and each one's `twin` is the other's score.
pub data Mark { key hold: Handhold, look: Look, score: Score, twin: Score? }

// A look's threshold is followed by its floor, which is the order in which Tab reaches them.
pub fn marks_of(plan: Plan) -> List<Mark> {
  var marks = List<Mark>()
  for index, look in plan.looks {
    marks.push(Mark {
      hold: Handhold { index, part: :threshold },
      look,
      score: look.threshold,
      twin: look.floor,
    })

    if look.floor is some(floor) {
      marks.push(Mark {
        hold: Handhold { index, part: :floor },
        look,
        score: floor,
        twin: look.threshold,
      })
    }
  }

  marks
}

// What the tests of the board, its labels, the pointer and the keys share.
import random
import test_tabs { BrowserTab, css, open_tab }
import ../charts/scale { score_span, top_score }
import ../rules/plan { Look }

pub const naive: List<Text> = ["1.96 wk 8", "1.96 wk 16", "1.96 wk 24", "1.96 wk 32", "1.96 wk 40"]

pub fn open_plan(plan: Str, width: Int) -> BrowserTab {
  tab = open_tab("/?plan={plan}")
  tab.resize(width, 800)
  tab
}

// Where a week and a score are, in pixels from the board's top left corner.
pub fn spot(tab: BrowserTab, week: Int, score: Int) -> (F64, F64) {
  box = tab.bounding_box(css("#board"))
  (box.width * F64(week) / 40.0, box.height * F64(top_score - score) / F64(score_span))
}

// Ten looks, bunched more or less tightly in weeks and in thresholds, at either end of each axis.
pub fn crowded_looks(seed: Int) -> List<Look> {
  var rng = random.new(seed), weeks = List.filled_by(9 + rng.below(20), i => i + 1)
  rng.shuffle(edit weeks)
  spread = [30, 150, 401][seed % 3]
  (weeks[..9].map(week => if seed % 2 == 0 { week } else { 40 - week }).sorted() + [40]).map(
    week => Look {
      week,
      threshold: if seed % 4 < 2 { 100 + rng.below(spread) } else { 500 - rng.below(spread) },
    }
  )
}

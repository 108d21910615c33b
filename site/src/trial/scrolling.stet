// Scrolling runs the trial. The stage stays in view while a tall track slides by behind it, and
// each week has its place on that track.
import page
import ../rules/study { last_week }
import ./desk

const pixels_per_week = 72

// Once the track's end is this near the top of the window, the stage is out of sight.
const least_showing = 80.0

// A trial that was stopped has no weeks left to scroll through, so its track folds away.
pub view Track(children: view()) {
  <div id="track" class="track">
    for week in 1..=last_week {
      <span id="week-{week}" class="mark" style.top="{offset_of(week)}px"></span>
    }
    <div class="pinned">children()</div>
    if not desk.trial.is_stopped { <div style.height="{offset_of(last_week)}px"></div> }
  </div>
}

// Puts the page where scrolling would have left it, after a button has changed the trial.
pub fn keep_up() {
  week = if desk.trial.is_stopped { 1 } else { desk.trial.week }
  Window.scroll_to("week-{week}")
}

task follow_scrolling {
  var previous_place = 1
  loop {
    await Window.wait_for(["scroll"])
    track = page.rect("#track") else continue
    place = week_at(-track.y)
    if track.y + track.height > least_showing {
      desk.advance_to(week_reached(desk.trial.week, previous_place, place))
    }

    previous_place = place
  }
}

fn offset_of(week: Int) -> Int { (week - 1) * pixels_per_week }

fn week_at(offset: F64) -> Int {
  (offset / F64(pixels_per_week) + 1.5).floor().to_int_clamped(1, last_week)
}

// Only the weeks that were scrolled down through count. Otherwise a reader who had skipped the
// trial would end it, unseen, by coming back to it from below.
fn week_reached(seen: Int, from: Int, to: Int) -> Int { max(seen, min(to, seen + to - from)) }

expect week_reached(5, 5, 8) == 8
expect week_reached(8, 3, 6) == 8
expect week_reached(1, 40, 39) == 1
expect week_reached(1, 20, 22) == 3

// Scrolling runs the trial. The stage stays in view while a tall track slides by behind it, and
// each week has its place on that track.
import page
import ../rules/study { Week, last_week }
import ./desk

const pixels_per_week = 72

// How far the page is scrolled, in weeks. It's below 1 above the track, and over 40 past its end.
type Place = Int

// Once the track's end is this near the top of the window, the stage is out of sight.
const least_showing = 80.0

// A trial that was stopped has no weeks left to scroll through, so its track folds away.
pub view Track(children: view()) {
  <div id="track" class="track">
    for week in 1..=last_week {
      <span id="week-{week}" class="mark" style.top="{offset_of(week)}px"></span>
    }
    <div class="pinned">children()</div>
    if not desk.trial.is_stopped() { <div style.height="{offset_of(last_week)}px"></div> }
  </div>
}

// Puts the page where scrolling would have left it, after a button has changed the trial.
pub fn keep_up() {
  week = if desk.trial.is_stopped() { 1 } else { desk.trial.week }
  Window.scroll_to("week-{week}")
}

task follow_scrolling {
  // The first move may be the browser putting a reloaded page back, so it counts as a jump.
  var previous: Place? = none
  loop {
    await Window.wait_for(["scroll"])
    track = page.rect("#track") else continue
    place = place_at(-track.y)
    if previous is some(from) and not is_jump(from, place, Window.size().1) {
      if track.y + track.height > least_showing {
        desk.advance_to(week_reached(desk.trial.week, week_at(from), week_at(place)))
      }
    } else if is_on_track(place) {
      settle_after_jump(track.y)
    }

    previous = place
  }
}

// Gives back the weeks that a jump passed over, so that scrolling can still finish the trial. The
// stage is pinned, so it doesn't move. A page that's still moving is only passing through.
action settle_after_jump(landing: F64) {
  restart if running

  await sleep(200ms)
  if page.rect("#track")?.y == landing and not desk.trial.is_over() { keep_up() }
}

fn offset_of(week: Int) -> Int { (week - 1) * pixels_per_week }

fn place_at(offset: F64) -> Place {
  (offset / F64(pixels_per_week) + 1.5).floor().to_int_clamped(-9999, 9999)
}

fn week_at(place: Place) -> Week { place.clamp(1, last_week) }

fn is_on_track(place: Place) -> Bool { 1 <= place <= last_week }

// A reload, a link or the Tab key can move the page down by more than a window at once. So can the
// scroll bar, but if the stage is in view at both ends then she's watching the trial.
fn is_jump(from: Place, to: Place, window_height: Int) -> Bool {
  (to - from) * pixels_per_week > window_height and not (is_on_track(from) and is_on_track(to))
}

// Only the weeks that were scrolled down through count. Otherwise a reader who had skipped the
// trial would end it, unseen, by coming back to it from below.
fn week_reached(seen: Int, from: Int, to: Int) -> Int { max(seen, min(to, seen + to - from)) }

expect week_reached(5, 5, 8) == 8
expect week_reached(8, 3, 6) == 8
expect week_reached(1, 40, 39) == 1
expect week_reached(1, 20, 22) == 3

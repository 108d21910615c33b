// Scrolling runs the trial. The stage stays in view while a tall track slides by behind it, and
// each week has its place on that track.
import page
import ../rules/study { Week, last_week }
import ./desk

const pixels_per_week = 72

// How far the page is scrolled, in weeks. It's below 1 above the track, and over 40 past its end.
type Place = Int

// A window of a new size reflows what's above the track. That changes `track_top`, which is how far
// down the page the track begins, and so changes the place with no scrolling.
data Position { place: Place, track_top: F64 }

// Where the page was last seen.
var position: Position? = none

// Once the track's end is this near the top of the window, the stage is out of sight.
const least_showing = 80.0

// A trial that was stopped has no weeks left to scroll through, so its track folds away.
pub view Track(children: view()) {
  <div id="track" class="track">
    for week in 1..=last_week {
      <span id="week-{week}" class="mark" style.top="{offset_of(week)}px"></span>
    }
    <div class="pinned">children()</div>
    if not desk.trial.is_stopped() { <div style.height="{offset_of(last_week)}px"></div> }
  </div>
}

// Puts the page where scrolling to the trial's week would have left it.
pub fn keep_up() {
  week = if desk.trial.is_stopped() { 1 } else { desk.trial.week }
  Window.scroll_to("week-{week}")
}

task follow_page {
  loop {
    await Window.wait_for(["scroll", "resize"])
    follow()
  }
}

// Back, Forward and the Tab key move the page by any distance, within a frame of these events.
task watch_for_moves {
  loop {
    await Window.wait_for(["popstate", "focusin"])
    wait_out_move()
  }
}

// While this runs, a move is the browser's and not hers.
action wait_out_move() {
  restart if running

  _ = await Window.next_frame()
  follow()
}

// Runs the trial if it was she who moved the page, and otherwise keeps the page in step with it.
fn follow() {
  track = page.rect("#track") else return
  body = page.rect("body") else return
  now = Position { place: place_at(-track.y), track_top: track.y - body.y }

  // The first move may be the browser putting a reloaded page back, so it counts as a jump.
  before = replace(edit @position, now) else {
    if is_on_track(now.place) { settle_after_jump(track.y) }
    return
  }

  if (now.track_top - before.track_top).abs() >= 1.0 {
    if is_at_trial(before.place) or is_at_trial(now.place) { settle() }
  } else if wait_out_move.running {
    if now.place != before.place and is_at_trial(now.place) { settle() }
  } else if is_jump(before.place, now.place, Window.size().1) {
    if is_on_track(now.place) { settle_after_jump(track.y) }
  } else if track.y + track.height > least_showing {
    desk.advance_to(week_reached(desk.trial.week, week_at(before.place), week_at(now.place)))
  }
}

// Gives back the weeks that a move passed over, so that scrolling can still finish the trial. The
// stage is pinned, so it doesn't move.
fn settle() {
  if not desk.trial.is_over() { keep_up() }
}

// A page that's still moving is only passing through.
action settle_after_jump(landing: F64) {
  restart if running

  await sleep(200ms)
  if page.rect("#track")?.y == landing { settle() }
}

fn offset_of(week: Int) -> Int { (week - 1) * pixels_per_week }

fn place_at(offset: F64) -> Place {
  (offset / F64(pixels_per_week) + 1.5).floor().to_int_clamped(-9999, 9999)
}

fn week_at(place: Place) -> Week { place.clamp(1, last_week) }

fn is_on_track(place: Place) -> Bool { 1 <= place <= last_week }

// Someone who has scrolled a little too far is still reading the stage.
fn is_at_trial(place: Place) -> Bool { 1 <= place <= last_week + 3 }

// A link or a search of the page can move it down by more than a window at once. So can the
// scroll bar, but if the stage is in view at both ends then she's watching the trial.
fn is_jump(from: Place, to: Place, window_height: Int) -> Bool {
  (to - from) * pixels_per_week > window_height and not (is_on_track(from) and is_on_track(to))
}

// Only the weeks that were scrolled down through count. Otherwise a reader who had skipped the
// trial would end it, unseen, by coming back to it from below.
fn week_reached(seen: Int, from: Int, to: Int) -> Int { max(seen, min(to, seen + to - from)) }

expect week_reached(5, 5, 8) == 8
expect week_reached(8, 3, 6) == 8
expect week_reached(1, 40, 39) == 1
expect week_reached(1, 20, 22) == 3

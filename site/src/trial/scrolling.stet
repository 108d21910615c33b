// Scrolling runs the trial. The stage stays in view while a tall track slides by behind it, and
// each week has its place on that track. `follow` says what each kind of move does.
import page
import ../rules/study { Week, last_week }
import ./desk

const pixels_per_week = 72

// How far the page is scrolled, in weeks. It's below 1 above the track, and over 40 past its end.
type Place = Int

// `top` and `bottom` are the track's edges, in pixels from the top of the window. `page_above` is
// the height of all that comes before the track, which only a change of layout alters.
data Position { place: Place, top: F64, bottom: F64, page_above: F64 }

// What moved the page, and from where.
type Move =
  // The first since the page opened, which may be the browser putting a reloaded page back.
  | first
  // A window of a new size has laid the page out again, and so shifted the track.
  | reflow(from: Place)
  // Back, Forward or the Tab key.
  | by_browser(from: Place)
  // A link, or a search of the page.
  | jump
  | scrolling(from: Place)

var last_seen: Position? = none
var is_browser_moving = false

// A trial that was stopped has no weeks left to scroll through, so its track folds away.
pub view Track(children: view()) {
  <div id="track" class="track">
    for week in 1..=last_week {
      <span id="week-{week}" class="mark" style.top="{offset_of(week)}px"></span>
    }
    <div class="pinned">children()</div>
    if not desk.trial.is_stopped() { <div style.height="{offset_of(last_week)}px"></div> }
  </div>
}

// Puts the page where scrolling to the trial's week would have left it.
pub fn keep_up() {
  week = if desk.trial.is_stopped() { 1 } else { desk.trial.week }
  Window.scroll_to("week-{week}")
}

task follow_page {
  loop {
    await Window.wait_for(["scroll", "resize"])
    follow()
  }
}

// Back, Forward and the Tab key move the page by any distance, within a frame of these events.
task watch_browser {
  loop {
    await Window.wait_for(["popstate", "focusin"])
    wait_out_browser()
  }
}

action wait_out_browser() {
  restart if running

  @is_browser_moving = true
  _ = await Window.next_frame()
  follow()
  @is_browser_moving = false
}

// Only her scrolling runs the trial. Any other move runs no week, and if it leaves her at the trial
// then the page goes back to the trial's own week.
fn follow() {
  now = measure() else return
  before = replace(edit @last_seen, now)
  match move_between(before, now, @is_browser_moving, Window.size().1) {
    // A long scroll may end well past the track, and it counts so long as she can see the result.
    :scrolling(from) => if not is_past_stage(now) {
      desk.advance_to(week_reached(desk.trial.week, week_at(from), week_at(now.place)))
    }

    // She didn't ask to move at all, so she's brought back even if it took her away from the trial.
    :reflow(from) => if is_at_trial(from) or is_at_trial(now.place) { settle() }

    // She may have meant to leave, so only where she lands matters. A click moves the focus too,
    // and mustn't move a page that was still.
    :by_browser(from) => if now.place != from and is_at_trial(now.place) { settle() }

    // She may be after something just past the trial, so she's left anywhere but on the track.
    :first | :jump => if is_on_track(now.place) { settle_if_still(now.top) }
  }
}

fn measure() -> Position? {
  (track, body) = (try page.rect("#track"), try page.rect("body"))
  Position {
    place: place_at(-track.y),
    top: track.y,
    bottom: track.y + track.height,
    page_above: track.y - body.y,
  }
}

// The page isn't told what moved it, so a move is her scrolling if nothing else explains it.
fn move_between(
  last: Position?,
  now: Position,
  is_browser_moving: Bool,
  window_height: Int,
) -> Move {
  before = last else return :first
  if (now.page_above - before.page_above).abs() >= 1.0 { return :reflow(before.place) }
  if is_browser_moving { return :by_browser(before.place) }
  if is_jump(before.place, now.place, window_height) { :jump } else { :scrolling(before.place) }
}

// A link or a search of the page can move it down by more than a window at once. So can the
// scroll bar, but if the stage is pinned at both ends then she's watching the trial.
fn is_jump(from: Place, to: Place, window_height: Int) -> Bool {
  (to - from) * pixels_per_week > window_height and not (is_on_track(from) and is_on_track(to))
}

// The stage is pinned, and the place is one of the trial's weeks.
fn is_on_track(place: Place) -> Bool { 1 <= place <= last_week }

// She's on the track, or has scrolled a little too far and is still reading the stage.
fn is_at_trial(place: Place) -> Bool { 1 <= place <= last_week + 3 }

// The stage has all but left the top of the window. This goes by pixels and not by places, since
// the stage's height depends on the window's.
fn is_past_stage(position: Position) -> Bool { position.bottom <= 80.0 }

// Gives back the weeks that a move passed over, so that scrolling can still finish the trial. The
// stage is pinned, so it doesn't move.
fn settle() {
  if not desk.trial.is_over() { keep_up() }
}

// A page that's still moving is only passing through.
action settle_if_still(landing: F64) {
  restart if running

  await sleep(200ms)
  if page.rect("#track")?.y == landing { settle() }
}

fn offset_of(week: Int) -> Int { (week - 1) * pixels_per_week }

fn place_at(offset: F64) -> Place {
  (offset / F64(pixels_per_week) + 1.5).floor().to_int_clamped(-9999, 9999)
}

fn week_at(place: Place) -> Week { place.clamp(1, last_week) }

// Only the weeks that were scrolled down through count. Otherwise a reader who had skipped the
// trial would end it, unseen, by coming back to it from below.
fn week_reached(seen: Int, from: Int, to: Int) -> Int { max(seen, min(to, seen + to - from)) }

expect week_reached(5, 5, 8) == 8
expect week_reached(8, 3, 6) == 8
expect week_reached(1, 40, 39) == 1
expect week_reached(1, 20, 22) == 3

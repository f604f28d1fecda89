// Follows the painter's hand over the sheet, whether that's a pointer or the arrow keys.
import browser
import ./kit
import ./point { Point }
import ./studio

const cells_per_key = 5.0

type Holder = pointer(id: Int) | space_bar

// Where the tool is, if it's over the sheet.
pub var place: Point? = none

// What's holding the tool down. Anything else, such as a palm on the screen, is ignored meanwhile.
var holder: Holder? = none

pub fn pointer_down(event: PointerEvent) {
  if event.button == 0 { press(:pointer(event.id), place_of(event)) }
}

// A browser sends one move a frame, so a quick curve would have corners without those in between.
// Over plain HTTP it doesn't offer them.
pub fn pointer_move(event: PointerEvent) {
  if browser.event_of(event.handle)?.as<browser.PointerEvent>() is some(whole)
      and whole.supports("getCoalescedEvents") {
    for part in whole.get_coalesced_events() {
      (x, y) = (event.x + part.client_x - event.client_x, event.y + part.client_y - event.client_y)
      move(:pointer(event.id), place_of(PointerEvent { ..event, x, y }))
    }
  }

  move(:pointer(event.id), place_of(event))
}

pub fn pointer_up(event: PointerEvent) { release(:pointer(event.id)) }

// A tap ends in a click on whatever is under the finger by then, which mustn't be an answer to the
// question that the tap itself raised.
pub fn touch_end(event: BasicEvent) {
  if studio.is_asking { event.prevent_default() }
}

pub fn pointer_leave() {
  if @holder is none { @place = none }
}

pub fn key_down(event: KeyEvent) {
  if event.ctrl or event.alt or event.meta { return }
  step = if event.shift { 1.0 } else { cells_per_key }
  match event.key {
    " " => if not event.repeat { press(:space_bar, nudged(0.0, 0.0)) }
    "ArrowLeft" => move(:space_bar, nudged(-step, 0.0))
    "ArrowRight" => move(:space_bar, nudged(step, 0.0))
    "ArrowUp" => move(:space_bar, nudged(0.0, -step))
    "ArrowDown" => move(:space_bar, nudged(0.0, step))
    else => return
  }

  event.prevent_default()
}

pub fn release_space_bar() { release(:space_bar) }

// A button that's let go in another window, or another app, is never reported.
task release_when_away {
  loop {
    await Window.wait_for(["blur", "visibilitychange"])
    if @holder is some(holder) { release(holder) }
  }
}

fn press(by: Holder, at: Point) {
  if is_bystander(by) { return }
  @place = at
  if studio.begin_change(:press(kit.grip, at)) { @holder = by }
}

fn move(by: Holder, to: Point) {
  if is_bystander(by) { return }
  @place = to
  if @holder == by { studio.continue_stroke(to) }
}

fn release(by: Holder) {
  if @holder != by { return }
  @holder = none
  studio.end_stroke()
}

fn is_bystander(other: Holder) -> Bool { @holder is not none and @holder != other }

fn place_of(event: PointerEvent) -> Point {
  cells_per_pixel = F64(studio.report.paper.width) / max(event.width, 1.0)
  Point(event.x * cells_per_pixel, event.y * cells_per_pixel)
}

fn nudged(right: F64, down: F64) -> Point {
  paper = studio.report.paper
  from = @place else paper.center()
  Point(
    (from.x + right).clamp(0.0, F64(paper.width)),
    (from.y + down).clamp(0.0, F64(paper.height)),
  )
}

// Follows the painter's pointer over the sheet.
import ./kit
import ./point { Point }
import ./studio

// Where the tool is, if it's over the sheet.
pub var place: Point? = none

// The id of the pointer that's painting. Any other, such as a palm on the screen, is ignored.
var holder: Int? = none

pub fn press(event: PointerEvent) {
  if event.button != 0 or is_bystander(event) { return }
  @holder = event.id
  @place = place_of(event)
  studio.change(:press(kit.grip, place_of(event)))
}

pub fn move(event: PointerEvent) {
  if is_bystander(event) { return }
  @place = place_of(event)
  if @holder is not none { studio.send(:drag(place_of(event))) }
}

pub fn release(event: PointerEvent) {
  if not is_bystander(event) { lift() }
}

pub fn leave() {
  if @holder is none { @place = none }
}

fn lift() {
  if @holder.take() is not none { studio.send(:lift) }
}

// A button that's let go in another window is never reported.
task lift_when_away {
  loop {
    await Window.wait_for(["blur"])
    lift()
  }
}

fn is_bystander(event: PointerEvent) -> Bool { @holder is some(id) and id != event.id }

fn place_of(event: PointerEvent) -> Point {
  cells_per_pixel = F64(studio.report.paper.width) / max(event.width, 1.0)
  Point(event.x * cells_per_pixel, event.y * cells_per_pixel)
}

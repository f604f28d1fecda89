// Decides when the painter's sheet goes in the drawer. That's after each change, once the tool has
// been lifted, and now and then as the sheet dries.
import ./drawer
import ./easel { Easel, Report }
import ./teacher

// How often a sheet that's still drying is put in the drawer.
const keep_every_milliseconds = 5000.0

// Whether the painter has done anything to their sheet since it was last put in the drawer.
pub var is_touched = false

var kept_at = 0.0

pub fn note_touch() { @is_touched = true }

pub fn keep_if_due(easel: Easel, report: Report, now: F64) {
  // During a lesson the report is of the lesson's sheet, and the painter's own stands still.
  is_own_sheet = not teacher.has_the_sheet
  if is_own_sheet and report.is_pressed { return }
  is_due = if @is_touched {
    drawer.take_over()
  } else {
    is_own_sheet and (report.is_still() or now - @kept_at > keep_every_milliseconds)
  }

  if not is_due { return }
  drawer.put_away(easel.packed())
  @kept_at = now
  @is_touched = false
}

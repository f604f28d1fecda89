// Runs the easel. A var can't hold an Easel, so it lives in `run`. The rest of the page queues
// requests, which are carried out at the next frame, and reads the easel's report.
import browser
import widgets/toasts
import ./canvas { Display }
import ./consent
import ./drawer
import ./easel { Command, Easel, Report }
import ./editions
import ./keeper
import ./lesson { Lesson }
import ./pace
import ./paper { Paper }
import ./point { Point }
import ./saving
import ./teacher

type Request =
  | paint(Command)
  | keep_as_it_is
  | undo
  | redo
  | show_lesson(Paper)
  | leave_lesson
  | save

fn Request.touches_own_sheet(self) -> Bool { self is :paint(_) | :keep_as_it_is | :undo | :redo }

pub var report = Report { paper: first_paper() }

// What the page has asked of the easel since the last frame.
var pending: List<Request> = []

// Until the drawer has been read, there's no telling what's in it.
var is_set_up = false

pub live is_asking = offer_to_join.running or offer_to_replace.running

live is_still = @report.is_still() and not teacher.is_painting

// A phone that's held upright gets a narrower sheet, so that the ink isn't too small to see.
fn first_paper() -> Paper {
  wide = Paper { kind: :cotton, seed: 1 + Random.below(9999), width: 540, height: 360 }
  if Window.size().0 < 600 { Paper { ..wide, width: 400, height: 420 } } else { wide }
}

// Begins a step that Undo can take back. That's also how the painter joins a lesson. If it could
// cost them a painting, this asks them instead, drops the command and returns false.
pub fn begin_change(command: Command) -> ignorable Bool {
  if teacher.has_the_sheet {
    editions.refresh()
    if is_painting_at_stake() {
      offer_to_join()
      return false
    }

    join_lesson()
  } else if drawer.look() == :needs_consent {
    offer_to_replace()
    return false
  }

  queue(:paint(:remember))
  queue(:paint(command))
  true
}

pub fn continue_stroke(to: Point) { queue(:paint(:drag(to))) }

pub fn end_stroke() { queue(:paint(:lift)) }

pub fn undo() {
  if teacher.has_the_sheet { leave_lesson() } else { queue(:undo) }
}

pub fn redo() { queue(:redo) }

// New sheet's dialog has already asked about the kept painting. Returns false, and starts nothing,
// if that turns out to be another tab's and the dialog didn't say so.
pub fn start_sheet(paper: Paper) -> Bool {
  if not editions.give_up_kept(was_told: editions.is_replaced) { return false }
  leave_lesson()
  begin_change(:new_sheet(paper))
}

pub fn start_lesson(lesson: Lesson) {
  paper = Paper { ..@report.paper, kind: lesson.kind }
  queue(:show_lesson(paper))
  teacher.start(lesson.script(paper))
}

pub fn leave_lesson() {
  if not teacher.has_the_sheet { return }
  teacher.stop()
  queue(:leave_lesson)
}

pub fn save_picture() { queue(:save) }

// A request for the painter's own sheet is dropped while a lesson is showing, so the rest of a
// stroke that the lesson interrupted doesn't count as joining in.
fn queue(request: Request) {
  if teacher.has_the_sheet and request.touches_own_sheet() { return }
  @pending.push(request)
}

// The report is a frame behind, so it may not show what the painter has only just done.
fn is_painting_at_stake() -> Bool {
  editions.was_ever_replaced
    or @report.has_painting
    or keeper.is_touched
    or @pending.any(request => request.touches_own_sheet())
    or not @is_set_up
}

action offer_to_join() {
  skip if running

  if await consent.ask_to_join() { join_lesson() }
}

action offer_to_replace() {
  skip if running

  if await consent.ask_to_replace() { queue(:keep_as_it_is) }
}

fn join_lesson() {
  teacher.stop()

  // The teacher may be in the middle of a stroke.
  end_stroke()
  queue(:paint(:join))
}

pub fn run(canvas: HTMLCanvasElement) {
  var easel = await set_up()
  var display = Display(canvas)
  var sheet_time = 0.0
  display.show(easel)
  loop {
    was_still = @is_still
    await until not @is_still or not @pending.is_empty() or display.is_stale()

    now = await pace.next_turn(() => not @pending.is_empty()) else sheet_time
    for request in replace(edit @pending, []) { carry_out(edit easel, request) }
    sheet_time = if was_still { now } else { pace.catch_up(edit easel, sheet_time, now) }

    @report = easel.report()
    display.show(easel)
    if keeper.is_touched or not was_still { keeper.keep_if_due(easel, @report, now) }
  }
}

// A painter who has been here before gets their sheet back, and anyone else gets a lesson.
fn set_up() -> Easel {
  var easel = Easel(@report.paper)
  is_back = await drawer.take_out(edit easel)
  @report = easel.report()
  @is_set_up = true
  if not is_back and not Window.matches_media("(prefers-reduced-motion: reduce)") {
    start_lesson(:butterfly)
  }

  easel
}

fn carry_out(edit easel: Easel, request: Request) {
  match request {
    :paint(command) => {
      paint_and_warn_of_wax(edit easel, command)
      keeper.note_touch()
    }
    // The question may have come in the middle of a stroke. That ends here, or keeping would wait.
    :keep_as_it_is => {
      easel.run(:lift)
      keeper.note_touch()
    }
    // Only now is it known whether there's anything to bring back, since the report is a frame
    // behind.
    :undo => if easel.report().can_undo { bring_back(edit easel, :undo) }
    :redo => if easel.report().can_redo { bring_back(edit easel, :redo) }
    :show_lesson(paper) => easel.run(:lesson_sheet(paper))
    // To the easel, the sheet that a lesson set aside is the one that an undo brings back.
    :leave_lesson => easel.run(:undo)
    :save => saving.save(easel.picture(), easel.grain(), easel.report().wet_cells > 0)
  }
}

fn bring_back(edit easel: Easel, command: Command) {
  if drawer.look() == :needs_consent {
    offer_to_replace()
  } else {
    easel.run(command)
    keeper.note_touch()
  }
}

fn paint_and_warn_of_wax(edit easel: Easel, command: Command) {
  is_told = command is not :press(_, _) and easel.has_wax_slid()
  easel.run(command)
  if easel.has_wax_slid() and not is_told { toasts.show("Wax slides off wet paper. Dry it first.") }
}

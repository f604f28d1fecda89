// Runs the easel. A var can't hold an Easel, so it lives in `run`, and the rest of the page sends
// it commands and reads its report.
import browser
import widgets/toasts
import ./canvas { Layers }
import ./consent
import ./drawer
import ./easel { Command, Easel, Report }
import ./editions
import ./keeper
import ./lesson { Lesson }
import ./pace
import ./paper { Paper }
import ./saving
import ./teacher

pub var report = Report { paper: first_paper() }

// What the page has asked of the easel since the last frame.
type Request = run(Command) | undo | redo | save

var pending: List<Request> = []

// Until the drawer has been read, there's no telling what's in it.
var is_set_up = false

pub live is_asking = offer_to_join.running or offer_to_replace.running

live is_still = @report.is_still() and not teacher.is_painting

// A phone that's held upright gets a narrower sheet, so that the ink isn't too small to see.
fn first_paper() -> Paper {
  wide = Paper { kind: :cotton, seed: 1 + Random.below(9999), width: 540, height: 360 }
  if Window.size().0 < 600 { Paper { ..wide, width: 400, height: 420 } } else { wide }
}

// Sends a command for the painter's own sheet. It's dropped while a lesson is showing, so the rest
// of a stroke that the lesson interrupted doesn't count as joining in.
pub fn send(command: Command) {
  if teacher.has_the_sheet { return }
  @pending.push(:run(command))
  keeper.note_touch()
}

// Sends a command that Undo can take back. That's also how the painter joins a lesson. If it
// could cost them a painting, this asks them instead, drops the command and returns false.
pub fn change(command: Command) -> ignorable Bool {
  if teacher.has_the_sheet {
    if is_painting_at_stake() {
      offer_to_join()
      return false
    }

    join_lesson()
  } else if drawer.look() == :needs_consent {
    offer_to_replace()
    return false
  }

  send(:remember)
  send(command)
  true
}

// The report is a frame behind, so it may not show what the painter has only just done.
fn is_painting_at_stake() -> Bool {
  editions.refresh()
  editions.was_ever_replaced
    or @report.has_painting
    or keeper.is_touched
    or @pending.any(request => request is :undo | :redo)
    or not @is_set_up
}

action offer_to_join() {
  skip if running

  if await consent.ask_to_join() { join_lesson() }
}

action offer_to_replace() {
  skip if running

  // This leaves no mark, and has the sheet kept as it is.
  if await consent.ask_to_replace() { send(:lift) }
}

fn join_lesson() {
  teacher.stop()
  send(:lift)
  send(:join)
}

pub fn undo() {
  if teacher.has_the_sheet { leave_lesson() } else { @pending.push(:undo) }
}

pub fn redo() {
  if not teacher.has_the_sheet { @pending.push(:redo) }
}

// New sheet's dialog has already asked about the kept painting. Returns false, and starts nothing,
// if that turns out to be another tab's and the dialog didn't say so.
pub fn start_sheet(paper: Paper) -> Bool {
  if not editions.give_up_kept(was_told: editions.is_replaced) { return false }
  leave_lesson()
  change(:new_sheet(paper))
}

pub fn start_lesson(lesson: Lesson) {
  paper = Paper { ..@report.paper, kind: lesson.kind }
  @pending.push(:run(:lesson_sheet(paper)))
  teacher.start(lesson.script(paper))
}

pub fn leave_lesson() {
  if not teacher.has_the_sheet { return }
  teacher.stop()
  @pending.push(:run(:undo))
}

pub fn save_picture() { @pending.push(:save) }

pub fn run(canvas: HTMLCanvasElement) {
  var easel = await set_up()
  var layers = Layers(canvas)
  var sheet_time = 0.0
  layers.show(easel)
  loop {
    was_still = @is_still
    await until not @is_still or not @pending.is_empty() or layers.is_stale()

    now = await pace.next_turn(() => not @pending.is_empty()) else sheet_time
    for request in replace(edit @pending, []) { answer(edit easel, request) }
    sheet_time = if was_still { now } else { pace.catch_up(edit easel, sheet_time, now) }

    @report = easel.report()
    layers.show(easel)
    if keeper.is_touched or not was_still { keeper.keep_if_due(easel, @report, now) }
  }
}

// A painter who has been here before gets their sheet back, and anyone else gets a lesson.
fn set_up() -> Easel {
  var easel = Easel(@report.paper)
  is_back = await drawer.take_out(edit easel)
  @report = easel.report()
  @is_set_up = true
  if not is_back and not Window.matches_media("(prefers-reduced-motion: reduce)") {
    start_lesson(:butterfly)
  }

  easel
}

fn answer(edit easel: Easel, request: Request) {
  match request {
    :run(command) => obey(edit easel, command)
    // Only now is it known whether there's anything to bring back, since the report is a frame
    // behind.
    :undo => if easel.report().can_undo { bring_back(edit easel, :undo) }
    :redo => if easel.report().can_redo { bring_back(edit easel, :redo) }
    :save => saving.save(easel.picture(), easel.grain(), easel.report().wet_cells > 0)
  }
}

fn bring_back(edit easel: Easel, command: Command) {
  if drawer.look() == :needs_consent {
    offer_to_replace()
  } else {
    easel.run(command)
    keeper.note_touch()
  }
}

fn obey(edit easel: Easel, command: Command) {
  is_told = command is not :press(_, _) and easel.has_wax_slid()
  easel.run(command)
  if easel.has_wax_slid() and not is_told { toasts.show("Wax slides off wet paper. Dry it first.") }
}

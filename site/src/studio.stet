// Runs the easel. A var can't hold an Easel, so it lives in `run`, and the rest of the page sends
// it commands and reads its report.
import browser
import ./canvas { Layers }
import ./easel { Command, Easel, Report }
import ./paper { Paper }

const tick_milliseconds = 10.0

// A hidden tab gets no frames, so a longer gap than this isn't made up for.
const longest_gap_milliseconds = 250.0

// On a slow device the ink slows down, so that the brush can still keep up with the hand.
const time_for_ticks = 8ms

pub var report = Report { paper: Paper { kind: :cotton, seed: 1, width: 540, height: 360 } }

var pending: List<Command> = []

pub fn send(command: Command) { @pending.push(command) }

// Sends a command that Undo can take back.
pub fn change(command: Command) {
  send(:remember)
  send(command)
}

pub fn run(canvas: HTMLCanvasElement) {
  var easel = Easel(@report.paper)
  var layers = Layers(canvas, easel.grain())
  var sheet_time = 0.0
  loop {
    before = replace(edit @report, easel.report())
    if @report.paper != before.paper { layers = Layers(canvas, easel.grain()) }
    layers.show(easel.picture())
    was_still = @report.is_still()
    await until not @report.is_still() or not @pending.is_empty()

    now = await Window.next_frame()
    for command in replace(edit @pending, []) { easel.run(command) }
    sheet_time = if was_still { now } else { catch_up(edit easel, sheet_time, now) }
  }
}

// Runs the ticks that are due between two times, and returns the time that the sheet has got to.
fn catch_up(edit easel: Easel, since: F64, now: F64) -> F64 {
  started = Clock.monotonic()
  var time = max(since, now - longest_gap_milliseconds)
  while time + tick_milliseconds <= now {
    if Clock.monotonic() - started > time_for_ticks { return now }
    easel.run(:tick)
    time += tick_milliseconds
  }

  time
}

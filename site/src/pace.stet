// Keeps the sheet's time in step with the browser's frames. Times are in milliseconds.
import ./device { Stopwatch }
import ./easel { Easel }
import ./teacher

const tick_milliseconds = 10.0

// A hidden tab gets no frames, so a longer gap than this isn't made up for.
const longest_gap_milliseconds = 250.0

// On a slow device the ink slows down, so that the brush can still keep up with the hand.
const microseconds_for_ticks = 8000

var is_hidden = false

task follow_visibility {
  loop {
    @is_hidden = not Window.is_visible()
    await Window.wait_for(["visibilitychange"])
  }
}

// Waits for a frame, and gives its time. A hidden tab gets none and may never be shown again, so
// there the painter's last requests go ahead without one, and are kept.
pub fn next_turn(has_requests: fn() -> Bool) -> F64? {
  await race(
    () => some(await Window.next_frame()),
    () => {
      await until @is_hidden and has_requests()
      none
    },
  )
}

// Runs the ticks that are due between two times, and returns the time that the sheet has got to.
pub fn catch_up(edit easel: Easel, since: F64, now: F64) -> F64 {
  started = Stopwatch.microseconds()
  var time = max(since, now - longest_gap_milliseconds)
  while time + tick_milliseconds <= now {
    if Stopwatch.microseconds() - started > microseconds_for_ticks { return now }
    for command in teacher.next_commands() { easel.run(command) }
    easel.run(:tick)
    time += tick_milliseconds
  }

  time
}

// A script is a recipe for a painting. It uses the same commands as a painter's hand does, so it
// can do nothing that they can't.
import math { tau }
import ./easel { Command }
import ./paper { Paper }
import ./point { Point }
import ./tool { Grip }

const cells_per_tick = 4.5

// The ticks among the commands set the pace.
pub type Step = say(Text) | run(Command)

pub type Script { paper: Paper, pub readonly steps: List<Step> = [] }

pub fn Script.new(paper: Paper) -> Script { Script { paper } }

pub fn Script.say(edit self, words: Str) { @steps.push(:say(words)) }

pub fn Script.run(edit self, command: Command) { @steps.push(:run(command)) }

pub fn Script.wait(edit self, ticks: Int) {
  for _ in 0..ticks { @run(:tick) }
}

// Places are percentages of the width and the height, so that a script fits any sheet.
pub fn Script.dot(edit self, grip: Grip, place: (Int, Int), ticks: Int = 1) {
  @trace(grip, List.filled(ticks, @point(place)))
}

pub fn Script.ring(edit self, grip: Grip, center: (Int, Int), radius: F64) {
  @trace(grip, List.filled_by(33, i => @point(center).moved(tau * F64(i) / 32.0, radius)))
}

// A Bézier curve from the first place to the last, which leans toward those in between.
pub fn Script.curve(edit self, grip: Grip, places: [(Int, Int)]) { @trace(grip, @path(places)) }

// One stroke that goes to and fro along a curve, which is lowered by each of the `drops` in turn.
pub fn Script.sweep(edit self, grip: Grip, places: [(Int, Int)], drops: [Int]) {
  var path = List<Point>()
  for pass, drop in drops {
    lowered = @path(places.map(((x, y)) => (x, y + drop)))
    path.extend(if pass % 2 == 0 { lowered } else { lowered.reversed() })
  }

  @trace(grip, path)
}

fn Script.path(self, places: [(Int, Int)]) -> List<Point> {
  guides = places.map(place => @point(place))
  var length = 0.0
  for i in 1..guides.size { length += guides[i - 1].distance_to(guides[i]) }
  moves = (length / cells_per_tick).to_int_clamped(8, 1000)
  List.filled_by(moves + 1, i => along(guides, F64(i) / F64(moves)))
}

fn along(guides: [Point], share: F64) -> Point {
  if guides.size == 1 { return guides[0] }
  along(List.filled_by(guides.size - 1, i => guides[i].toward(guides[i + 1], share)), share)
}

fn Script.trace(edit self, grip: Grip, path: [Point]) {
  @run(:press(grip, path[0]))
  for point in path {
    @run(:drag(point))
    @wait(1)
  }

  @run(:lift)
  @wait(8)
}

fn Script.point(self, place: (Int, Int)) -> Point {
  Point(F64(place.0 * @paper.width) / 100.0, F64(place.1 * @paper.height) / 100.0)
}

expect along([Point(0.0, 0.0), Point(4.0, 8.0), Point(8.0, 0.0)], 0.5) == Point(4.0, 4.0)

// Loops of wax, drawn as a painter draws them, and by the commands that the page sends.
import math { tau }
import random
import ./easel { Easel }
import ./easel_steps { cells_of, easel_with }
import ./paper { Kind, Paper }
import ./point { Point }
import ./sheet { Sheet }
import ./tool { Grip, Tool, ToolSize }

// A square sheet with a closed loop of wax around its middle. The loop is `sides` straight moves of
// the hand, so many of them make a curve. Every other corner sticks out by up to `spike` cells.
fn with_loop(kind: Kind, size: ToolSize, sides: Int, spike: F64, seed: Int) -> Easel {
  var rng = random.new(seed)
  wax = Grip { tool: :wax, size }
  inner = (wax.radius() + 6.0 + rng.float() * 3.0) / (tau / F64(2 * sides)).cos()
  side = ((inner + spike + wax.radius() + 4.0) * 2.0).to_int_clamped(1, 1024)
  paper = Paper { kind, seed: 7, width: side, height: side }
  center = paper.center().moved(rng.float() * tau, rng.float())
  (start, turn) = (rng.float() * tau, if rng.below(2) == 0 { tau } else { -tau })
  var corners = List<Point>()
  for i in 0..sides {
    out = if i % 2 == 0 { inner + spike * rng.float() } else { inner }
    corners.push(center.moved(start + turn * F64(i) / F64(sides), out))
  }

  // The hand comes back to where it began, and no further.
  var easel = Easel(paper)
  easel.run(:press(wax, corners[0]))
  for i in 1..=sides { easel.run(:drag(corners[i % sides])) }
  easel.run(:lift)
  easel
}

// Whether each cell can be reached from the middle without touching wax. It may step across a
// corner, which water can't, so a line has to be solid to stop it.
fn island_of(easel: Easel) -> List<Bool> {
  (cells, side) = (cells_of(easel), easel.report().paper.width)
  var island = List.filled(cells.size, false)
  var next: List<(Int, Int)> = [(side / 2, side / 2)]
  while next.pop() is some((column, row)) {
    at = row * side + column
    if not (0 <= column < side and 0 <= row < side) or island[at] or cells[at].is_waxed { continue }
    island[at] = true
    for step in 0..9 { next.push((column + step % 3 - 1, row + step / 3 - 1)) }
  }

  island
}

type Sides = Int where 3 <= it <= 120
type Spike = Int where 0 <= it <= 16

test "a closed loop has no gap, whatever its corners, its curves and the size of the wax" (
  size: ToolSize,
  sides: Sides,
  spike: Spike,
  seed: u16,
) {
  set_time_limit(2m)
  island = island_of(with_loop(:filter, size, sides, F64(spike), seed))
  expect island.count(is_in => is_in) > 80 and not island[0]
}

// A triangle, a square, a star and a circle.
const shapes: List<(Int, F64)> = [(3, 0.0), (4, 0.0), (10, 10.0), (100, 0.0)]

fn hold(edit easel: Easel, grip: Grip, at: Point, ticks: Int) {
  easel.run(:press(grip, at))
  for _ in 0..ticks { easel.run(:tick) }
  easel.run(:lift)
}

test "a loop of the thinnest wax keeps an inky puddle in, or out" {
  set_time_limit(2m)
  (sides, spike) = shapes[each(0..shapes.size)]
  is_inside = each(true, false)
  var easel = with_loop(:filter, 1, sides, spike, 1)
  (island, before) = (island_of(easel), cells_of(easel))
  middle = easel.report().paper.center()

  // The outside is too large to flood from one place, so it's fed from each corner.
  for (x, y) in [(0.0, 0.0), (2.0, 2.0), (2.0, 0.0), (0.0, 2.0)] {
    at = if is_inside { middle } else { Point(middle.x * x, middle.y * y) }
    hold(edit easel, Grip { tool: :water, size: 1 }, at, 400)
    hold(edit easel, Grip { tool: :ink, size: 4 }, at, 100)
  }

  after = cells_of(easel)
  expect after.any(cell => cell.water > 30_000) and after.count(cell => cell.dyes[4] > 0) > 80
  for i, cell in after {
    if island[i] == is_inside and not cell.is_waxed {
      expect not cell.is_dry()
    } else {
      expect cell == before[i]
    }
  }
}

// The same sheet, with this much water on all of the paper outside its loop.
fn flooded_outside(easel: Easel, level: u16) -> Easel {
  island = island_of(easel)
  var cells = cells_of(easel)
  for i, edit cell in cells {
    if not island[i] and not cell.is_waxed { cell.water = level }
  }

  sheet = Sheet.restored(easel.report().paper, cells, [0; 5]) else panic("the wax is still dry")
  easel_with(sheet)
}

test "a pen makes no puddle on a dry island, though there's a wash outside the wax" {
  var easel = flooded_outside(with_loop(:filter, 1, 100, 0.0, 1), 5800)
  hold(edit easel, Grip { tool: :ink, size: 7 }, easel.report().paper.center(), 0)
  expect cells_of(easel).filter(cell => cell.dyes[0] > 0).map(cell => cell.water).max() == 2700
}

test "what any tool does inside a loop is the same, however wet it is outside" (
  wax_size: ToolSize,
  size: ToolSize,
  level: u16,
  seed: u16,
) {
  set_time_limit(5m)
  var dry = with_loop(:filter, wax_size, 12, 2.0, seed)
  var wet = flooded_outside(dry, level), rng = random.new(seed), tools = Tool.all.map(tool => tool)
  island = island_of(dry)
  rng.shuffle(edit tools)
  for tool in tools {
    at = dry.report().paper.center().moved(rng.float() * tau, rng.float() * 4.0)
    hold(edit dry, Grip { tool, size }, at, 2)
    hold(edit wet, Grip { tool, size }, at, 2)
    (dry_cells, wet_cells) = (cells_of(dry), cells_of(wet))
    for i, cell in dry_cells {
      if island[i] { expect wet_cells[i] == cell }
    }
  }
}

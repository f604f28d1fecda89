import ./cell { Cell }
import ./easel_steps { Spot }
import ./paper { Kind, Paper }
import ./tool { Tool, ToolSize }

const scrap = Paper { kind: :cotton, seed: 7, width: 60, height: 40 }
const middle = Point(30.5, 20.5)

// The corners of a box that takes in the scrap and a margin.
const top_left = Point(-3.0, -3.0)
const bottom_right = Point(64.0, 44.0)

fn draw_line(edit sheet: Sheet, grip: Grip, from: Point, to: Point) {
  var stroke = Stroke.start(edit sheet, grip, from)
  stroke.drag(edit sheet, to)
}

fn wet_sheet(level: u16) -> Sheet {
  var sheet = Sheet(scrap)
  sheet.dab(Dab { touch: :water(level), center: middle, radius: 100.0 })
  sheet
}

fn water_in_middle(sheet: Sheet) -> Int { sheet.cells[20 * 60 + 30].water }

test "one flick of wax leaves no gap for water" (size: ToolSize, top: u8, bottom: u8) {
  var sheet = Sheet(Paper { ..scrap, height: 8 })
  (from, to) = (Point(26.0 + F64(top) / 32.0, -3.0), Point(26.0 + F64(bottom) / 32.0, 11.0))
  draw_line(edit sheet, Grip { tool: :wax, size }, from, to)
  for row in 1..8 {
    expect List
      .filled_by(60, column => row * 60 + column)
      .any(at => sheet.cells[at].is_waxed and sheet.cells[at - 60].is_waxed)
  }
}

// How far a place is from the nearest point of a line. It shares no arithmetic with Point.
fn distance_from_line(x: F64, y: F64, from: Point, to: Point) -> F64 {
  (dx, dy) = (to.x - from.x, to.y - from.y)
  share = (((x - from.x) * dx + (y - from.y) * dy) / max(dx * dx + dy * dy, 1e-9)).clamp(0.0, 1.0)
  (x - from.x - dx * share).hypot(y - from.y - dy * share)
}

test "a stroke in any direction marks the cells along it, and no others" (
  size: ToolSize,
  start: Spot,
  end: Spot,
) {
  (from, to) = (start.between(top_left, bottom_right), end.between(top_left, bottom_right))
  for tool in [Tool.water, :ink, :wash, :wax] {
    grip = Grip { tool, size }
    var sheet = Sheet(scrap)
    draw_line(edit sheet, grip, from, to)
    for i, cell in sheet.cells {
      distance = distance_from_line(F64(i % 60) + 0.5, F64(i / 60) + 0.5, from, to)
      is_marked = cell.is_waxed or not cell.is_dry()

      // The tool trails the hand by up to a quarter of its radius.
      if distance < grip.radius() * 0.74 { expect is_marked }
      if distance >= grip.radius() { expect not is_marked }
    }
  }
}

test "Wash lays a whole coat to within three cells of its outline, along any path" (
  kind: Kind,
  size: ToolSize,
  corners: [Spot; 4],
) {
  grip = Grip { tool: :wash, size, mix: [0, 0, 0, 0, 9] }
  path = corners.map(spot => spot.between(top_left, bottom_right))
  var sheet = Sheet(Paper { ..scrap, kind })
  var stroke = Stroke.start(edit sheet, grip, path[0])
  for corner in path { stroke.drag(edit sheet, corner) }
  for i, cell in sheet.cells {
    (x, y) = (F64(i % 60) + 0.5, F64(i / 60) + 0.5)
    distances = List.filled_by(3, leg => distance_from_line(x, y, path[leg], path[leg + 1]))
    expect cell.dyes[4] <= 540
    if distances.any(it => it <= grip.radius() - 3.0) { expect cell.dyes[4] == 540 }
    if distances.all(it => it >= grip.radius()) { expect cell == Cell {} }
  }
}

test "a line stays thin on dry paper, and bleeds further the wetter the paper is" {
  var widths = List<Int>()
  for level in [0, 2800, wash_water] {
    var sheet = wet_sheet(u16(level))
    draw_line(edit sheet, Grip { tool: :ink, size: 1 }, Point(-5.0, 20.0), Point(65.0, 20.0))
    for _ in 0..100 { sheet.tick() }
    widths.push(sheet.cells.count(cell => cell.dyes[4] > 100) / 60)
  }

  expect widths[0] <= 5 and widths[1] > widths[0] * 2 and widths[2] > widths[1]
}

test "a brush that's held still makes a puddle, and one that moves on leaves a wash again" {
  var sheet = Sheet(scrap)
  var stroke = Stroke.start(edit sheet, Grip { tool: :water, size: 1 }, middle)
  expect water_in_middle(sheet) == wash_water
  for _ in 0..200 { stroke.hold(edit sheet) }
  expect water_in_middle(sheet) == puddle_water
  stroke.drag(edit sheet, Point(55.0, 20.0))
  expect sheet.cell_at(Point(50.0, 20.0))?.water == wash_water
}

test "the dryer and the blotter both dry a line, but only the blotter takes dye" {
  var sheet = wet_sheet(wash_water)
  draw_line(edit sheet, Grip { tool: :ink }, Point(20.0, 20.0), Point(40.0, 20.0))
  grip = Grip { tool: each(:dryer, :blotter) }
  var stroke = Stroke.start(edit sheet, grip, middle)
  for _ in 0..70 { stroke.hold(edit sheet) }
  expect water_in_middle(sheet) == 0
  expect (sheet.blotted[4] > 0) == (grip.tool == :blotter)
}

test "a pen that covers a dot of wax still feeds the wet paper around it" {
  var sheet = Sheet(scrap)
  _ = Stroke.start(edit sheet, Grip { tool: :wax, size: 3 }, middle)
  sheet.dab(Dab.all_over(scrap, :water(wash_water)))
  _ = Stroke.start(edit sheet, Grip { tool: :ink, size: 8 }, middle)
  expect sheet.cells.any(cell => cell.water == puddle_water)
}

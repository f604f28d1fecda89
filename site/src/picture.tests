import ./ink { Ink, dyes_of }

const scrap = Paper { kind: :mulberry, seed: 7, width: 20, height: 10 }

fn color_with(dye: Dye, units: u16) -> Light {
  var dyes = no_dyes
  dyes[Int(dye)] = units
  color_of(Cell { dyes })
}

test "black ink looks black" {
  expect color_of(Cell { dyes: dyes_of(Ink.black.mix) }).all(light => light < 20)
}

test "each dye has the color of its name" {
  (blue, orange) = (color_with(:blue, 1000), color_with(:orange, 1500))
  (rose, yellow) = (color_with(:rose, 1500), color_with(:yellow, 1500))
  expect blue[0] + 40 < blue[1] and blue[1] + 40 < blue[2]
  expect orange[0] > orange[1] + 60 and orange[1] > orange[2] + 60
  expect rose[0] > rose[2] + 60 and rose[2] > rose[1] + 40
  expect yellow[1] > 220 and yellow[2] < 100
}

test "bare, damp, wet and waxed paper can be told apart" {
  cells = [Cell {}, Cell { water: 1 }, Cell { water: 5000 }, Cell { is_waxed: true }]
  expect Set.of(cells.map(color_of)).size == 4
}

test "more dye never makes a cell lighter" (cell: Cell, dye: Dye) {
  var inkier = cell
  inkier.dyes[Int(dye)] = u16.max_value()
  for channel in 0..3 { expect color_of(inkier)[channel] <= color_of(cell)[channel] }
}

test "a picture has an opaque pixel for each cell, in order" {
  cells = [Cell {}, Cell { dyes: [60_000; dye_count] }]
  expect picture_of(Paper { ..scrap, width: 2, height: 1 }, cells)
    == Picture { width: 2, height: 1, pixels: [251, 247, 238, 255, 14, 14, 14, 255] }
}

test "the grain is dark where each fiber starts" {
  grain = grain_of(scrap)
  expect (grain.width, grain.height, grain.pixels.size) == (60, 30, 7200)
  for fiber in scrap.fibers() {
    start = fiber.points[0]
    (x, y) = ((start.x * 3.0).to_int_clamped(0, 59), (start.y * 3.0).to_int_clamped(0, 29))
    expect grain.pixels[(y * 60 + x) * 4] < 118
  }
}

// What a sheet looks like. Each dye absorbs some of the light that the paper would reflect, so
// colors mix as they do in watercolor: blue over yellow is green, and enough of anything is black.
import random
import ./cell { Cell }
import ./dye { Dye, Dyes, dye_count, no_dyes }
import ./paper { Paper }

// Amounts of red, green and blue.
pub type Light = [Int; 3]

const bare_paper: Light = [251, 247, 238]
const deepest_black = 14

// A density of `e_folding` lets 1/e of the light through.
const e_folding = 256
const darkest = 6 * e_folding

// The share of the light that each density lets through, in 1024ths.
const transmitted: List<u16> = List.filled_by(darkest + 1, density => {
  u16(((-F64(density) / F64(e_folding)).exp() * 1024.0).to_int_clamped(0, 1024))
})

// The density of 1024 units of a dye.
table absorbs(dye: Dye) -> Light {
  :soot   => [190, 190, 180]
  :rose   => [12, 190, 85]
  :orange => [0, 88, 215]
  :yellow => [0, 16, 190]
  :blue   => [250, 104, 30]
}

const absorbances: List<Light> = Dye.all.map(absorbs)
const wax_density: Light = [2, 9, 42]

// The density of paper that has `soaked` units of water or more.
const water_density: Light = [36, 27, 16]
const soaked = 7000

// The grain has this many pixels along each side of a cell.
pub const grain_scale = 3

// Each pixel is four bytes, which are red, green, blue and opacity.
pub data Picture { width: Int, height: Int, pixels: List<u8> }

pub spec fn is_picture_of(paper: Paper, cells: [Cell], picture: Picture) -> Bool {
  picture.width == paper.width
    and picture.height == paper.height
    and picture.pixels.size == cells.size * 4
    and every i in 0..cells.size {
      picture.pixels[i * 4 + 3] == 255 and every channel in 0..3 {
        picture.pixels[i * 4 + channel] == color_of(cells[i])[channel]
      }
    }
}

// One pixel for each cell. It depends on that cell alone, so a dry area's pixels stay put too.
pub fn picture_of(paper: Paper, cells: [Cell]) -> Picture {
  claim is_picture_of(paper, cells, result)

  var pixels = List.filled(cells.size * 4, u8(255))
  for i, cell in cells {
    color = color_of(cell)
    for channel in 0..3 { pixels[i * 4 + channel] = u8(color[channel]) }
  }

  Picture { width: paper.width, height: paper.height, pixels }
}

pub inline fn color_of(cell: Cell) -> Light {
  if cell == Cell {} { return bare_paper }

  // Even a trace of water shows, so that a painter can tell where ink would bleed.
  wetness = if cell.is_dry() { 0 } else { min(Int(cell.water) + soaked / 6, soaked) }
  var color = density_of(cell.dyes)
  for channel in 0..3 {
    coat = if cell.is_waxed {
      wax_density[channel]
    } else {
      water_density[channel] * wetness / soaked
    }

    share = transmitted[min(color[channel] + coat, darkest)]
    color[channel] = deepest_black + (bare_paper[channel] - deepest_black) * share / 1024
  }

  color
}

inline fn density_of(dyes: Dyes) -> Light {
  var density: Light = [0; 3]
  if dyes == no_dyes { return density }
  for channel in 0..3 {
    for d in 0..dye_count { density[channel] += absorbances[d][channel] * dyes[d] }
    density[channel] /= 1024
  }

  density
}

// A finer, gray picture of the very fibers that carry the water, to blend over the sheet's. Middle
// gray changes nothing, and the fibers are darker, so they seem to take up more of the dye.
pub fn grain_of(paper: Paper) -> Picture {
  (width, height) = (paper.width * grain_scale, paper.height * grain_scale)
  var rng = random.new(paper.seed)
  var grays = List.filled_by(width * height, _ => u8(rng.between(118, 146)))
  for fiber in paper.fibers() {
    for i in 1..fiber.points.size {
      for step in 0..grain_scale {
        at = fiber.points[i - 1].toward(fiber.points[i], F64(step) / F64(grain_scale))
        if paper.cell_under(at) is none { continue }
        x = (at.x * F64(grain_scale)).to_int_clamped(0, width - 1)
        y = (at.y * F64(grain_scale)).to_int_clamped(0, height - 1)
        grays[y * width + x] = u8(120 - fiber.wick / 4)
      }
    }
  }

  Picture { width, height, pixels: grays.flat_map(gray => [gray, gray, gray, 255]) }
}

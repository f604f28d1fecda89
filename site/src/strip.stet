// A test strip, which is a small wet sheet with a line of ink across it, or else a dry one with
// coats of Wash. It follows the same rules as the large sheet.
import browser
import ./canvas { Layers }
import ./easel { Easel }
import ./ink { Mix }
import ./paper { Kind, Paper, Seed }
import ./point { Point }
import ./tool { Grip }
import ./wash { Wash }

const frames = 40
const ticks_per_frame = 16

// Long enough for a Wet coat's edge to run.
const frames_per_coat = 3

pub view Strip(kind: Kind, seed: Seed, mix: Mix) {
  drops = mix.map(count => "{count}").join(" ")

  <canvas
    role="img"
    aria-label="The ink bleeding on a strip of {kind.name} paper"
    key="{kind.name} {seed} {drops}"
    on.mount={await bleed(element, strip_of(kind, seed), mix)}
  ></canvas>
}

pub view CoatStrip(kind: Kind, seed: Seed, mix: Mix, wash: Wash) {
  drops = mix.map(count => "{count}").join(" ")

  <canvas
    role="img"
    aria-label="One, two and three coats on a strip of {kind.name} paper"
    key="{kind.name} {seed} {drops} {wash.strength} {wash.is_damp} {wash.is_graded}"
    on.mount={await glaze(element, strip_of(kind, seed), mix, wash)}
  ></canvas>
}

fn strip_of(kind: Kind, seed: Seed) -> Paper { Paper { kind, seed, width: 116, height: 26 } }

fn bleed(canvas: HTMLCanvasElement, paper: Paper, mix: Mix) {
  var easel = Easel(paper)
  var layers = Layers(canvas)
  middle = paper.center().x
  easel.run(:soak)
  easel.run(:press(Grip { tool: :ink, mix }, Point(middle, 0.0)))
  easel.run(:drag(Point(middle, F64(paper.height))))
  easel.run(:lift)
  await let_dry(edit easel, edit layers, frames)
  await keep_showing(easel, edit layers)
}

// Each coat begins a third of the way further along, and runs off the end.
fn glaze(canvas: HTMLCanvasElement, paper: Paper, mix: Mix, wash: Wash) {
  var easel = Easel(paper)
  var layers = Layers(canvas)
  grip = Grip { tool: :wash, size: 6, mix, wash }
  (width, middle) = (F64(paper.width), paper.center().y)
  for coat in 0..3 {
    easel.run(:press(grip, Point(width * F64(coat) / 3.0 + grip.radius(), middle)))
    easel.run(:drag(Point(width, middle)))
    easel.run(:lift)
    await let_dry(edit easel, edit layers, frames_per_coat)
  }

  await keep_showing(easel, edit layers)
}

fn let_dry(edit easel: Easel, edit layers: Layers, wet_frames: Int) {
  for _ in 0..wet_frames {
    for _ in 0..ticks_per_frame { easel.run(:tick) }
    layers.show(easel)
    _ = await Window.next_frame()
  }

  easel.run(:dry)
  layers.show(easel)
}

fn keep_showing(easel: Easel, edit layers: Layers) {
  loop {
    await until layers.is_stale()
    layers.show(easel)
  }
}

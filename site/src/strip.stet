// A test strip, which is a small wet sheet with a line of ink across it, or else a dry one with
// coats of Wash. It follows the same rules as the large sheet.
import browser
import ./canvas { Display }
import ./easel { Easel }
import ./ink { Mix }
import ./paper { Kind, Paper, Seed }
import ./point { Point }
import ./tool { Grip }
import ./wash { Wash }

const frames = 40
const ticks_per_frame = 16

// Long enough for a Wet coat's edge to run.
const frames_per_coat = 3

pub view Strip(kind: Kind, seed: Seed, mix: Mix) {
  drops = mix.map(count => "{count}").join(" ")

  <canvas
    role="img"
    aria-label="The ink bleeding on a strip of {kind.name} paper"
    key="{kind.name} {seed} {drops}"
    on.mount={await bleed(element, strip_of(kind, seed), mix)}
  ></canvas>
}

pub view CoatStrip(kind: Kind, seed: Seed, mix: Mix, wash: Wash) {
  drops = mix.map(count => "{count}").join(" ")

  <canvas
    role="img"
    aria-label="One, two and three coats on a strip of {kind.name} paper"
    key="{kind.name} {seed} {drops} {wash.strength} {wash.is_damp} {wash.is_graded}"
    on.mount={await glaze(element, strip_of(kind, seed), mix, wash)}
  ></canvas>
}

fn strip_of(kind: Kind, seed: Seed) -> Paper { Paper { kind, seed, width: 116, height: 26 } }

fn bleed(canvas: HTMLCanvasElement, paper: Paper, mix: Mix) {
  var easel = Easel(paper)
  var display = Display(canvas)
  middle = paper.center().x
  easel.run(:soak)
  easel.run(:press(Grip { tool: :ink, mix }, Point(middle, 0.0)))
  easel.run(:drag(Point(middle, F64(paper.height))))
  easel.run(:lift)
  await let_dry(edit easel, edit display, frames)
  await keep_showing(easel, edit display)
}

// Each coat begins a third of the way further along, and runs off the end.
fn glaze(canvas: HTMLCanvasElement, paper: Paper, mix: Mix, wash: Wash) {
  var easel = Easel(paper)
  var display = Display(canvas)
  grip = Grip { tool: :wash, size: 6, mix, wash }
  (width, middle) = (F64(paper.width), paper.center().y)
  for coat in 0..3 {
    easel.run(:press(grip, Point(width * F64(coat) / 3.0 + grip.radius(), middle)))
    easel.run(:drag(Point(width, middle)))
    easel.run(:lift)
    await let_dry(edit easel, edit display, frames_per_coat)
  }

  await keep_showing(easel, edit display)
}

fn let_dry(edit easel: Easel, edit display: Display, wet_frames: Int) {
  for _ in 0..wet_frames {
    for _ in 0..ticks_per_frame { easel.run(:tick) }
    display.show(easel)
    _ = await Window.next_frame()
  }

  easel.run(:dry)
  display.show(easel)
}

fn keep_showing(easel: Easel, edit display: Display) {
  loop {
    await until display.is_stale()
    display.show(easel)
  }
}

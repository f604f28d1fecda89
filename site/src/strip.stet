// A test strip, which is a small wet sheet with a line of ink across it. If it's given a `wash`,
// it's a dry one with three coats instead. It follows the same rules as the large sheet.
import browser
import ./canvas { Display }
import ./easel { Easel }
import ./ink { Mix }
import ./paper { Kind, Paper, Seed }
import ./point { Point }
import ./tool { Grip }
import ./wash { Wash }

const frames = 40
const ticks_per_frame = 16

// Long enough for a Wet coat's edge to run.
const frames_per_coat = 3

pub view Strip(kind: Kind, seed: Seed, mix: Mix, wash: Wash? = none) {
  drops = mix.map(count => "{count}").join(" ")
  subject = if wash is none { "The ink bleeding" } else { "One, two and three coats" }
  settings = wash.map(it => "{it.strength} {it.is_damp} {it.is_graded}") else ""

  <canvas
    role="img"
    aria-label="{subject} on a strip of {kind.name} paper"
    key="{kind.name} {seed} {drops} {settings}"
    on.mount={await paint_strip(element, Paper { kind, seed, width: 116, height: 26 }, mix, wash)}
  ></canvas>
}

fn paint_strip(canvas: HTMLCanvasElement, paper: Paper, mix: Mix, wash: Wash?) {
  var easel = Easel(paper)
  var display = Display(canvas)
  if wash is some(chosen) {
    await glaze(edit easel, edit display, mix, chosen)
  } else {
    await bleed(edit easel, edit display, mix)
  }

  loop {
    await until display.is_stale()
    display.show(easel)
  }
}

fn bleed(edit easel: Easel, edit display: Display, mix: Mix) {
  paper = easel.paper()
  middle = paper.center().x
  easel.run(:soak)
  easel.run(:press(Grip { tool: :ink, mix }, Point(middle, 0.0)))
  easel.run(:drag(Point(middle, F64(paper.height))))
  easel.run(:lift)
  await let_dry(edit easel, edit display, frames)
}

// Each coat begins a third of the way further along, and runs off the end.
fn glaze(edit easel: Easel, edit display: Display, mix: Mix, wash: Wash) {
  paper = easel.paper()
  grip = Grip { tool: :wash, size: 6, mix, wash }
  (width, middle) = (F64(paper.width), paper.center().y)
  for coat in 0..3 {
    easel.run(:press(grip, Point(width * F64(coat) / 3.0 + grip.radius(), middle)))
    easel.run(:drag(Point(width, middle)))
    easel.run(:lift)
    await let_dry(edit easel, edit display, frames_per_coat)
  }
}

fn let_dry(edit easel: Easel, edit display: Display, wet_frames: Int) {
  for _ in 0..wet_frames {
    for _ in 0..ticks_per_frame { easel.run(:tick) }
    display.show(easel)
    _ = await Window.next_frame()
  }

  easel.run(:dry)
  display.show(easel)
}

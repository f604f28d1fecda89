// A test strip, which is a small wet sheet with a line of ink across it. It follows the same rules
// as the large sheet.
import browser
import ./canvas { Layers }
import ./easel { Easel }
import ./ink { Mix }
import ./paper { Kind, Paper, Seed }
import ./point { Point }
import ./tool { Grip }

const frames = 40
const ticks_per_frame = 16

pub view Strip(kind: Kind, seed: Seed, mix: Mix) {
  drops = mix.map(count => "{count}").join(" ")

  <canvas
    role="img"
    aria-label="The ink bleeding on a strip of {kind.name} paper"
    key="{kind.name} {seed} {drops}"
    on.mount={await bleed(element, Paper { kind, seed, width: 116, height: 26 }, mix)}
  ></canvas>
}

fn bleed(canvas: HTMLCanvasElement, paper: Paper, mix: Mix) {
  var easel = Easel(paper)
  layers = Layers(canvas, easel.grain())
  middle = paper.center().x
  easel.run(:soak)
  easel.run(:press(Grip { tool: :ink, mix }, Point(middle, 0.0)))
  easel.run(:drag(Point(middle, F64(paper.height))))
  easel.run(:lift)
  for _ in 0..frames {
    for _ in 0..ticks_per_frame { easel.run(:tick) }
    layers.show(easel.picture())
    _ = await Window.next_frame()
  }

  easel.run(:dry)
  layers.show(easel.picture())
}

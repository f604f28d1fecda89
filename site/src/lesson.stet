// Five small paintings, each of which shows a way to use the tools.
import ./ink { Ink, Mix }
import ./paper { Kind, Paper }
import ./script { Script }
import ./tool { Grip, ToolSize }
import ./wash { Strength, Wash }

pub table Lesson | title: Str         | kind: Kind {
  butterfly      | "Hidden colors"    | :cotton
  moon           | "A moon of wax"    | :cotton
  feathers       | "The right moment" | :mulberry
  rings          | "Water on ink"     | :filter
  hills          | "Sky and hills"    | :cotton
}

pub fn Lesson.script(self, paper: Paper) -> Script {
  var script = Script(paper)
  match self {
    :butterfly => paint_butterfly(edit script)
    :moon => paint_moon(edit script)
    :feathers => paint_feathers(edit script)
    :rings => paint_rings(edit script)
    :hills => paint_hills(edit script)
  }

  script.run(:dry)
  script
}

fn brush(size: ToolSize) -> Grip { Grip { tool: :water, size } }

fn pen(ink: Ink, size: ToolSize) -> Grip { Grip { tool: :ink, size, mix: ink.mix } }

fn paint_butterfly(edit script: Script) {
  script.say("Brush on clear water, and touch it with black ink.")
  paint_wings(edit script, -1)
  script.say("Each dye in the ink rides the water at its own pace, so the black comes apart.")
  paint_wings(edit script, 1)
  script.wait(200)

  script.say("On dry paper, the very same ink keeps its line.")
  for side in [-1, 1] {
    script.curve(pen(:black, 1), mirrored(side, [(0, 33), (2, 14), (9, 6), (10, 13)]))
  }

  script.wait(300)
  script.run(:dry)
  script.dot(pen(:black, 9), (50, 35))
  script.curve(pen(:black, 9), [(50, 41), (50, 52)])
  script.curve(pen(:black, 7), [(50, 52), (50, 76)])
}

fn paint_wings(edit script: Script, side: Int) {
  script.curve(brush(4), mirrored(side, [(7, 44), (16, 17), (35, 14)]))
  script.curve(brush(6), mirrored(side, [(34, 19), (32, 50), (12, 42)]))
  script.dot(brush(7), (50 + side * 23, 31))
  script.curve(brush(4), mirrored(side, [(7, 62), (30, 58), (32, 92), (12, 98), (7, 62)]))
  script.dot(brush(7), (50 + side * 17, 74))

  script.curve(pen(:black, 4), mirrored(side, [(1, 46), (16, 24), (34, 19)]))
  script.curve(pen(:black, 3), mirrored(side, [(1, 49), (12, 43), (21, 42)]))
  script.curve(pen(:black, 3), mirrored(side, [(1, 54), (10, 66), (21, 66)]))
  script.curve(pen(:black, 3), mirrored(side, [(1, 56), (8, 64), (11, 79)]))
  script.ring(pen(:black, 5), (50 + side * 30, 35), 8.0)
  script.ring(pen(:black, 5), (50 + side * 20, 80), 6.0)
}

// The places are measured outward from the middle of the sheet. `side` is -1 for the left.
fn mirrored(side: Int, places: [(Int, Int)]) -> List<(Int, Int)> {
  places.map(((out, y)) => (50 + side * out, y))
}

fn paint_moon(edit script: Script) {
  moon = (70, 28)
  stars = [(8, 14), (17, 38), (27, 13), (37, 34), (47, 12), (93, 11), (92, 44)]
  script.say("Start with wax, while the paper is dry: a loop for the moon, and dots for stars.")
  script.ring(Grip { tool: :wax, size: 3 }, moon, 30.0)
  for star in stars { script.dot(Grip { tool: :wax, size: 3 }, star, ticks: 30) }

  script.say("Wet it all. The ink goes wherever the water does, and neither can cross the wax.")
  script.run(:soak)
  script.wait(40)
  script.ring(pen(:midnight, 6), moon, 36.0)
  for star in stars { script.dot(pen(:midnight, 8), star, ticks: 40) }
  script.curve(pen(:black, 5), [(-2, 78), (25, 48), (45, 105), (70, 58), (102, 80)])
  script.curve(pen(:midnight, 3), [(-2, 100), (102, 100)])
  script.wait(450)

  script.say("Dry the sheet, and new lines will stay sharp.")
  script.run(:dry)
  for i in 0..7 {
    x = if i < 4 { 6 + i * 4 } else { 70 + i * 4 }
    script.curve(pen(:black, 2), [(x, 101), (x, 88), (x + i % 4 * 2 - 2, 76 + i * 5 % 11)])
    script.wait(25)
  }
}

fn paint_feathers(edit script: Script) {
  script.say("Here are three feathers, all drawn alike. The first is left to run.")
  paint_feather(edit script, 18)
  script.wait(250)

  script.say("The hair dryer stops the second while its colors are still strong.")
  paint_feather(edit script, 48)
  script.wait(60)
  for _ in 0..2 {
    script.curve(Grip { tool: :dryer, size: 7 }, [(53, 8), (49, 80), (53, 8), (48, 85)])
  }

  script.say("The blotter stops the third too, but takes most of its dye away.")
  paint_feather(edit script, 78)
  script.wait(150)
  script.curve(Grip { tool: :blotter, size: 9 }, [(83, 8), (78, 82)])
  script.wait(200)
}

fn paint_feather(edit script: Script, x: Int) {
  script.curve(brush(5), [(x + 5, 19), (x, 40), (x, 66)])
  script.curve(pen(:black, 4), [(x + 5, 17), (x - 3, 50), (x + 1, 92)])
}

fn paint_rings(edit script: Script) {
  rings = [
    (Ink.black, (50, 36)),
    (Ink.wine, (18, 28)),
    (Ink.moss, (82, 30)),
    (Ink.sepia, (30, 73)),
    (Ink.midnight, (70, 73)),
  ]
  script.say("This time the ink goes first. Draw some small rings on dry paper.")
  for (ink, place) in rings { script.ring(pen(ink, 4), place, 15.0) }
  script.wait(150)

  script.say("Hold a small wet brush still in each one, and its puddle pushes the dyes outward.")
  for (_, place) in rings { script.dot(brush(3), place, ticks: 240) }
  script.wait(400)
}

fn graded(mix: Mix, strength: Strength) -> Grip {
  Grip { tool: :wash, size: 9, mix, wash: Wash { strength, is_graded: true } }
}

fn glaze(mix: Mix, strength: Strength) -> Grip {
  Grip { tool: :wash, size: 8, mix, wash: Wash { strength, is_damp: true } }
}

fn paint_hills(edit script: Script) {
  paint_sky(edit script)

  script.say("Dry the sheet. A Damp wash stays where it's put, and lets the sky show through.")
  script.run(:dry)
  ridge = [(-8, 80), (12, 40), (30, 38), (38, 115), (62, 50), (84, 60), (108, 72)]
  script.sweep(glaze([0, 3, 0, 0, 9], 2), ridge, [0, 18, 36])

  script.say("Each stroke is another coat, so the hills darken where their glazes overlap.")
  left = [(-8, 82), (14, 62), (30, 72), (55, 104), (108, 104)]
  script.sweep(glaze([0, 0, 0, 5, 8], 2), left, [0, 18])
  right = [(108, 80), (86, 62), (66, 78), (45, 104), (-8, 106)]
  script.sweep(glaze([0, 0, 0, 9, 3], 3), right, [0, 18])
  script.curve(glaze(Ink.moss.mix, 3), [(-8, 98), (22, 90), (55, 116), (108, 101)])
}

fn paint_sky(edit script: Script) {
  clouds: List<(ToolSize, (Int, Int))> = [
    (3, (11, 20)), (5, (15, 18)), (6, (20, 15)), (6, (25, 17)), (4, (30, 19)), (3, (34, 20)),
    (3, (77, 14)), (5, (81, 12)), (4, (85, 13)), (2, (88, 14)),
  ]
  line = [(-5, 0), (105, 0)]
  script.say("Save a sun with wax. A Wet, Graded wash fades away from the row where it begins.")
  script.ring(Grip { tool: :wax, size: 9 }, (66, 35), 10.0)
  script.run(:soak)
  script.sweep(graded([0, 1, 0, 0, 9], 5), line, [0, 22, 44])

  script.say("Grade a warm color out from the horizon, and blot some clouds while it's all wet.")
  script.sweep(graded([0, 4, 1, 4, 0], 2), line, [62, 87, 37, 12])
  for (size, place) in clouds { script.dot(Grip { tool: :blotter, size }, place) }
  script.run(:soak)
  script.wait(250)
}

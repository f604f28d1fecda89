const scrap = Paper { kind: :cotton, seed: 7, width: 30, height: 20 }
const pen = Grip { tool: :ink, size: 1 }

fn easel_after(commands: [Command]) -> Easel {
  var easel = Easel(scrap)
  for command in commands { easel.run(command) }
  easel
}

test "a tool that has been lifted leaves no more marks" {
  dot: List<Command> = [:press(pen, Point(5.0, 5.0)), :lift]
  expect easel_after(dot + [:drag(Point(20.0, 5.0))]).picture() == easel_after(dot).picture()
}

test "soaking wets every cell, and drying leaves the easel still" {
  expect easel_after([:soak]).report().wet_cells == 600
  expect not easel_after([:soak]).report().is_still()
  expect easel_after([:soak, :dry]).report().is_still()
}

test "soaking reaches the corners of a sheet of any shape" {
  (width, height) = each((1, 1), (1, 1024), (1024, 1), (400, 420))
  var easel = Easel(Paper { ..scrap, width, height })
  easel.run(:soak)
  expect easel.sheet.cells.all(cell => cell == Cell { water: 5800 })
}

test "soaking leaves a puddle as deep as it was" {
  var easel = easel_after([:press(Grip { tool: :water, size: 1 }, Point(8.0, 8.0))])
  for _ in 0..150 { easel.run(:tick) }
  easel.run(:lift)
  levels = easel.sheet.cells.map(cell => cell.water)
  easel.run(:soak)
  expect levels.any(level => level > 30_000)
  expect easel.sheet.cells.map(cell => cell.water) == levels.map(level => max(level, 5800))
}

expect Report { paper: scrap, wet_cells: 1 }.wet_percent() == 1
expect Report { paper: scrap, wet_cells: 150 }.wet_percent() == 25

test "undo brings back the sheet as it was, water and all" {
  wet: List<Command> = [:soak, :press(pen, Point(5.0, 5.0)), :lift, :tick]
  undone = easel_after(wet + [:remember, :dry, :tick, :undo, :tick])
  expect undone.sheet == easel_after(wet + [:tick]).sheet
}

type Action = draw(x: u8) | soak | new_sheet | undo | redo

test "undo and redo agree with a plain list of sheets" (actions: List<Action>) {
  var easel = Easel(scrap), sheets: List<Sheet> = [Sheet(scrap)], at = 0
  for action in actions {
    commands: List<Command> = match action {
      :draw(x) => [:remember, :press(pen, Point(F64(x % 30), 5.0)), :tick, :lift]
      :soak => [:remember, :soak, :tick]
      :new_sheet => [:remember, :new_sheet(Paper { ..scrap, seed: 8 })]
      :undo => [:undo]
      :redo => [:redo]
    }

    for command in commands { easel.run(command) }
    match action {
      :undo => at = max(at - 1, 0)
      :redo => at = min(at + 1, sheets.size - 1)
      else => {
        sheets.truncate(at + 1)
        sheets.push(easel.sheet)
        if sheets.size > 21 { sheets.remove(0) }
        at = sheets.size - 1
      }
    }

    expect easel.sheet == sheets[at]
    expect (easel.report().can_undo, easel.report().can_redo) == (at > 0, at < sheets.size - 1)
  }
}

test "undo goes back 20 steps" {
  var easel = Easel(scrap), sheets = List<Sheet>()
  for x in 0..25 {
    sheets.push(easel.sheet)
    easel.run(:remember)
    easel.run(:press(pen, Point(F64(x), 5.0)))
  }

  for _ in 0..25 { easel.run(:undo) }
  expect easel.sheet == sheets[5]
}

test "joining a lesson is one step, and Undo brings the painter's sheet back" {
  painted: List<Command> = [:press(pen, Point(5.0, 5.0)), :lift]
  lesson: List<Command> = [:lesson_sheet(scrap), :soak]
  joined = easel_after(painted + lesson + [:join])
  expect joined.own_sheet() == easel_after(lesson).sheet
  undone = easel_after(painted + lesson + [:join, :undo])
  expect undone.sheet == easel_after(painted).sheet and not undone.report().can_undo
}

test "dye or wax makes a painting, but water doesn't, and nor does a lesson's ink" {
  (tool, is_painting) = each((Tool.ink, true), (Tool.wax, true), (Tool.water, false))
  own: List<Command> = [:press(Grip { tool, size: 1 }, Point(29.0, 19.0)), :lift]
  lesson: List<Command> = [:lesson_sheet(scrap), :press(pen, Point(5.0, 5.0))]
  expect easel_after(own).report().has_painting == is_painting
  expect easel_after(own + lesson).report().has_painting == is_painting
}

import ./easel { Easel }
import ./easel_steps { cells_of }
import ./picture { color_of }

test "each lesson explains itself, and ends with a dry painting and the tool lifted" {
  set_time_limit(2m)
  lesson = Lesson.all[each(0..Lesson.all.size)]
  paper = Paper { kind: lesson.kind, seed: 1, width: 36, height: 24 }
  steps = lesson.script(paper).steps
  var easel = Easel(paper)
  for step in steps {
    if step is :run(command) { easel.run(command) }
  }

  expect steps[0] is :say(_)
  expect easel.report().is_still() and easel.report().on_sheet.sum() > 0
}

test "each caption stays for three seconds or more" (lesson: Lesson) {
  var ticks = List<Int>()
  for step in lesson.script(Paper { kind: lesson.kind, seed: 1, width: 540, height: 360 }).steps {
    if step is :say(_) { ticks.push(0) }
    if step is :run(:tick) { ticks[ticks.size - 1] += 1 }
  }

  expect ticks.all(count => count >= 300)
}

test "the sky fades around a bare sun, and the hills are darkest where they overlap" {
  set_time_limit(5m)
  (width, height) = each((540, 360), (400, 420))
  paper = Paper { kind: :cotton, seed: 1, width, height }
  var easel = Easel(paper)
  for step in Lesson.hills.script(paper).steps {
    if step is :run(command) { easel.run(command) }
  }

  cells = cells_of(easel)
  places = [(66, 35), (52, 2), (52, 25), (52, 45), (52, 65), (25, 72), (80, 72), (52, 85)]
  [sun, high, middle, low, far, left, right, both] = places.map(
    ((x, y)) => cells[y * height / 100 * width + x * width / 100]
  ) else panic("there are eight places")
  expect sun.is_waxed and sun.dyes == [0; 5]
  expect high.dyes[4] > middle.dyes[4] + 200 and middle.dyes[4] > low.dyes[4] + 200
  tones = [low, far, left, right, both].map(cell => color_of(cell).sum())
  expect tones[0] > tones[1] > max(tones[2], tones[3]) and min(tones[2], tones[3]) > tones[4]
}

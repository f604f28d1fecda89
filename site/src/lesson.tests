import ./easel { Easel }

test "each lesson explains itself, and ends with a dry painting and the tool lifted" {
  set_time_limit(2m)
  lesson = Lesson.all[each(0..Lesson.all.size)]
  paper = Paper { kind: lesson.kind, seed: 1, width: 36, height: 24 }
  steps = lesson.script(paper).steps
  var easel = Easel(paper)
  for step in steps {
    if step is :run(command) { easel.run(command) }
  }

  expect steps[0] is :say(_)
  expect easel.report().is_still() and easel.report().on_sheet.sum() > 0
}

test "each caption stays for three seconds or more" (lesson: Lesson) {
  var ticks = List<Int>()
  for step in lesson.script(Paper { kind: lesson.kind, seed: 1, width: 540, height: 360 }).steps {
    if step is :say(_) { ticks.push(0) }
    if step is :run(:tick) { ticks[ticks.size - 1] += 1 }
  }

  expect ticks.all(count => count >= 300)
}

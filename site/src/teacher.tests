import test_tabs { css, wait }
import ./painter {
  color, glance, is_bare, is_black, is_blue, is_waxy, open_studio, paint, pixels, tally, the_sheet,
  watch_lesson, wetness,
}

with test_tabs

test "the page opens with a lesson, and one click gives a blank sheet" {
  set_time_limit(2m)
  tab = open_studio(with_lesson: true)
  wait(4s)
  expect tab.is_visible("Brush on clear water, and touch it with black ink.")
  expect tally(tab)[0] != "Soot 0 0"
  tab.click("Use your own sheet")
  wait(1s)
  expect tally(tab)[0] == "Soot 0 0" and wetness(tab) == "Dry"
  expect not tab.is_visible("Use your own sheet") and tab.count(css(".outline")) == 0
}

test "joining in stops the teacher, and keeps what they had painted" {
  set_time_limit(2m)
  tab = open_studio(with_lesson: true)
  wait(3s)
  paint(tab, "Wax", [(450, 300)])
  painted = tally(tab)
  wait(2s)
  expect painted[0] != "Soot 0 0" and tally(tab) == painted and is_waxy(color(tab, 450, 300))
  expect tab.has_text(css("footer"), "Water can't cross wax")
}

test "interrupting the teacher in mid-stroke lifts their brush" {
  set_time_limit(2m)
  tab = open_studio(with_lesson: true)
  wait(600ms)
  expect tab.count(css(".outline")) == 1
  tab.click("Dry it now")
  wait(1s)
  expect wetness(tab) == "Dry"
}

test "the moon stays white in a blue sky, and the painter's sheet outlasts two lessons" {
  set_time_limit(5m)
  tab = open_studio()
  paint(tab, "Ink", [(360, 100), (400, 100)])
  for title in ["Water on ink", "A moon of wax"] { watch_lesson(tab, title) }
  wait(20s)
  expect wetness(tab) == "Dry" and tab.has_text(css("footer"), "Ink keeps its line")
  expect is_bare(color(tab, 378, 100)) and is_bare(color(tab, 378, 124))
  expect is_blue(color(tab, 378, 165))
  tab.click("Use your own sheet")
  glance()
  expect is_black(color(tab, 378, 100)) and is_bare(color(tab, 378, 165))
}

test "Redo after a lesson brings back the painter's stroke, and not the lesson" {
  set_time_limit(2m)
  tab = open_studio()
  paint(tab, "Wax", [(100, 100)])
  paint(tab, "Wax", [(200, 100)])
  tab.click("Undo")
  glance()
  watch_lesson(tab, "Water on ink")
  for button in ["Use your own sheet", "Redo"] {
    tab.click(button)
    glance()
  }

  tab.reload()
  glance()
  expect is_waxy(color(tab, 100, 100)) and is_waxy(color(tab, 200, 100))
}

test "a finger that was already on the sheet doesn't join a lesson" {
  set_time_limit(2m)
  tab = open_studio()
  paint(tab, "Wax", [(100, 100)])
  tab.finger_down(the_sheet(), pixels(tab, 300), pixels(tab, 300))
  watch_lesson(tab, "Water on ink")
  tab.finger_up()
  glance()
  tab.reload()
  glance()
  expect is_waxy(color(tab, 100, 100)) and is_waxy(color(tab, 300, 300))
}

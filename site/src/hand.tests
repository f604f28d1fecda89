import test_tabs { wait }
import ./painter { color, glance, is_bare, is_black, open_studio, point, the_sheet }

with test_tabs

test "a stroke ends, and is kept, when the window loses the focus" {
  set_time_limit(2m)
  tab = open_studio()
  tab.click("Ink")
  point(tab, 100, 100)
  tab.pointer_down()
  point(tab, 150, 100)

  // The page never hears that the button was let go.
  tab.hide()
  tab.show()
  point(tab, 250, 100)
  glance()
  expect is_black(color(tab, 125, 100)) and is_bare(color(tab, 200, 100))
  expect tab.stored_file("sheet") is not none

  // The pointer no longer holds the tool, so something else can.
  tab.press_in(the_sheet(), "space")
  glance()
  expect is_black(color(tab, 250, 100))
}

test "a stroke of the space bar ends when the window loses the focus" {
  set_time_limit(2m)
  tab = open_studio()
  tab.press_in(the_sheet(), "i")
  tab.key_down("space")
  for _ in 0..4 { tab.press("right") }
  tab.hide()
  tab.show()
  for _ in 0..4 { tab.press("down") }
  glance()
  expect is_black(color(tab, 285, 180)) and is_bare(color(tab, 290, 195))
}

test "a stroke is kept though its tab is hidden in the middle of it, and never shown again" {
  set_time_limit(2m)
  tab = open_studio()
  tab.click("Ink")
  point(tab, 100, 100)
  tab.pointer_down()
  point(tab, 150, 100)
  glance()
  tab.hide()
  wait(1s)
  tab.close()
  later = open_studio()
  glance()
  expect is_black(color(later, 125, 100))
}

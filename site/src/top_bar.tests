import test_tabs { css }
import ./painter {
  color, colors_below, glance, is_bare, is_black, open_studio, paint, start_lesson, tally,
}

with test_tabs

test "undo and redo go a stroke at a time" {
  tab = open_studio()
  expect tab.is_disabled("Undo") and tab.is_disabled("Redo")
  paint(tab, "Ink", [(100, 100), (140, 100)])
  first = tally(tab)
  paint(tab, "Ink", [(100, 200), (140, 200)])
  tab.click("Undo")
  glance()
  expect is_black(color(tab, 120, 100)) and is_bare(color(tab, 120, 200)) and tally(tab) == first
  tab.click("Redo")
  glance()
  expect is_black(color(tab, 120, 200)) and tab.is_disabled("Redo")
}

test "a new sheet is blank and has its own fibers, and undo brings back the old one" {
  tab = open_studio()
  paint(tab, "Ink", [(100, 100), (140, 100)])
  grain = colors_below(tab, 300, 100)
  tab.click("New sheet")
  expect tab.is_visible(
    "The new sheet replaces the kept one, and Undo brings that back only during this visit."
  )
  tab.click("Mulberry")
  tab.type("Fiber seed", "42")
  tab.click("Start this sheet")
  glance()
  expect is_bare(color(tab, 120, 100)) and tally(tab)[0] == "Soot 0 0"
  expect colors_below(tab, 300, 100) != grain
  expect tab.name_of(css("aside canvas")) == "The ink bleeding on a strip of mulberry paper"
  tab.click("New sheet")
  expect tab.has_text(css("dialog"), "this sheet's is 42.")
  tab.click("Cancel")

  tab.click("Undo")
  glance()
  expect is_black(color(tab, 120, 100)) and colors_below(tab, 300, 100) == grain
}

test "a bad seed starts nothing" {
  tab = open_studio()
  tab.click("New sheet")
  for seed in ["", "0", "10000", "oak"] {
    tab.type("Fiber seed", seed)
    tab.press("enter")
    expect tab.is_visible("Start this sheet")
  }

  tab.press("escape")
  glance()
  expect not tab.is_visible("Start this sheet") and tab.is_disabled("Undo")
}

test "undo skips a lesson that a new sheet replaced" {
  tab = open_studio()
  paint(tab, "Ink", [(100, 100)])
  start_lesson(tab, "A moon of wax")
  for button in ["New sheet", "Start this sheet", "Undo"] { tab.click(button) }
  glance()
  expect is_black(color(tab, 100, 100))
}

import random
import test_tabs { BrowserTab, css }
import ./painter {
  color, glance, is_bare, is_black, kept_sheet, open_scrap, open_studio, point, tally, the_sheet,
  wetness,
}

with test_tabs

test "the shortcuts do what their list says" {
  set_time_limit(2m)
  tab = open_studio()
  for (key, tool) in [
    ("i", "Ink"), ("s", "Wash"), ("x", "Wax"), ("b", "Blotter"), ("h", "Hair dryer"),
    ("w", "Water"),
  ] {
    tab.press(key)
    expect tab.texts(css(".tool[aria-pressed=true]")) == [tool]
  }

  for key in ["]", "]", "]", "[", "["] { tab.press(key) }
  expect tab.value("Size") == "7"
  for (key, shown) in [
    ("a", "100% wet"), ("d", "Dry"), ("ctrl+z", "100% wet"), ("ctrl+shift+z", "Dry"),
  ] {
    tab.press(key)
    glance()
    expect wetness(tab) == shown
  }
}

test "D does nothing to a dry sheet, and an A that's held down is one step of Undo" {
  set_time_limit(2m)
  tab = open_studio()
  tab.press("d")
  glance()
  expect tab.is_disabled("Undo") and tab.stored_file("sheet") is none
  tab.key_down("a")
  for _ in 0..5 { tab.key_repeat("a") }
  tab.key_up("a")
  glance()
  expect wetness(tab) == "100% wet"
  tab.click("Undo")
  glance()
  expect wetness(tab) == "Dry" and tab.is_disabled("Undo")
}

test "the arrows and the space bar paint, until the focus leaves the sheet" {
  tab = open_studio()
  tab.press_in(the_sheet(), "i")
  tab.key_down("space")
  for _ in 0..4 { tab.press("right") }
  tab.focus("Wax")
  tab.focus(the_sheet())
  for _ in 0..4 { tab.press("down") }
  tab.key_up("space")
  glance()
  expect is_black(color(tab, 285, 180)) and is_bare(color(tab, 290, 195))
}

test "undo in the middle of a stroke takes all of it back" {
  tab = open_studio()
  tab.click("Ink")
  point(tab, 100, 100)
  tab.pointer_down()
  glance()
  tab.press("ctrl+z")
  point(tab, 200, 100)
  tab.pointer_up()
  glance()
  expect tally(tab)[0] == "Soot 0 0"
}

test "the keyboard can put the finest nib between two of the arrows' steps" {
  tab = open_studio()
  tab.click("Ink")
  tab.type("Size", "1")
  tab.focus(the_sheet())
  for key in ["shift+right", "shift+down"] {
    for _ in 0..3 { tab.press(key) }
  }

  tab.press("space")
  glance()
  expect kept_sheet(tab).cells[182 * 540 + 272].dyes[0] > 1000
}

test "the keys can take the tool to any cell that the pointer can" {
  set_time_limit(2m)
  var rng = random.new(1), at = (27, 18)
  tab = open_scrap()
  tab.focus(the_sheet())
  for (x, y) in List.filled_by(6, _ => (rng.below(55), rng.below(37))) + [(0, 0), (54, 36)] {
    walk(tab, if x < at.0 { "left" } else { "right" }, (x - at.0).abs())
    walk(tab, if y < at.1 { "up" } else { "down" }, (y - at.1).abs())
    expect tab.attribute(css(".outline"), "cx") == "{x}"
    expect tab.attribute(css(".outline"), "cy") == "{y}"
    at = (x, y)
  }
}

fn walk(tab: BrowserTab, arrow: Str, cells: Int) {
  for _ in 0..cells / 5 { tab.press(arrow) }
  for _ in 0..cells % 5 { tab.press("shift+{arrow}") }
}

// No tab replaces another tab's painting unless the painter agrees, having been told the truth.
import test_tabs { BrowserTab, css, wait }
import ./painter { color, glance, is_bare, is_black, open_studio, paint, tally, wetness }

with test_tabs

const accept = "Replace that painting"
const decline = "Keep that painting"
const question = "The kept painting was painted in another tab, and this tab's sheet would replace it. Undo won't bring that painting back. If you keep it, reloading this page shows it."

fn is_asking(tab: BrowserTab) -> Bool { tab.count(css("dialog"), showing: question) == 1 }

// Another tab draws a line, dries it and is closed. Returns its counts of dye.
fn paint_elsewhere() -> List<Text> {
  other = open_studio()
  paint(other, "Ink", [(100, 200), (400, 200)])
  other.click("Dry it now")
  glance()
  counts = tally(other)
  other.close()
  counts
}

fn reload(tab: BrowserTab) {
  tab.reload()
  glance()
}

test "an old tab's blank sheet asks before it replaces a newer painting" {
  set_time_limit(3m)
  tab = open_studio()
  counts = paint_elsewhere()
  paint(tab, "Water", [(50, 50)])
  expect is_asking(tab) and wetness(tab) == "Dry"
  for button in [decline, "Wet it all"] { tab.click(button) }
  expect is_asking(tab)
  tab.press("escape")
  reload(tab)
  expect is_black(color(tab, 250, 200)) and tally(tab) == counts
}

test "accepting keeps this tab's sheet as it is, and then the tab asks no more" {
  set_time_limit(3m)
  tab = open_studio()
  paint(tab, "Ink", [(100, 100), (200, 100)])
  tab.click("Dry it now")
  glance()
  _ = paint_elsewhere()
  tab.click("Undo")
  glance()
  expect is_asking(tab) and tab.count(css(".alert")) == 1
  tab.click(accept)
  glance()
  expect is_black(color(tab, 150, 100)) and wetness(tab) == "Dry" and tab.count(css(".alert")) == 0
  paint(tab, "Ink", [(100, 300), (200, 300)])
  expect not is_asking(tab)
  reload(tab)
  expect is_black(color(tab, 150, 100)) and is_black(color(tab, 150, 300))
  expect is_bare(color(tab, 250, 200))
}

test "a second Undo with nothing to bring back asks nothing and replaces nothing" {
  set_time_limit(3m)
  tab = open_studio(with_lesson: true)
  glance()
  tab.hide()
  counts = paint_elsewhere()
  tab.show()
  tab.double_click("Undo")
  glance()
  expect tab.count(css("dialog, .invitation")) == 0
  reload(tab)
  expect is_black(color(tab, 250, 200)) and tally(tab) == counts
}

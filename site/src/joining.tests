// A lesson never replaces a painting unless the painter agrees to it.
import test_tabs { BrowserTab, css, wait }
import ./painter {
  color, glance, is_asked_to_join, is_black, is_waxy, kept_sheet, open_scrap, open_studio,
  open_touch_screen, paint, start_lesson, tally, the_sheet, watch_lesson, wetness,
}
import ./ways { Way, try_way }

with test_tabs

const accept = "Replace my painting"
const decline = "Keep my painting"

fn is_watching(tab: BrowserTab) -> Bool { tab.count(css(".invitation")) == 1 }

test "declining keeps the line, and after accepting one Undo brings it back" {
  set_time_limit(3m)
  tab = open_studio()
  paint(tab, "Ink", [(100, 300), (200, 300)])
  line = tally(tab)
  watch_lesson(tab, "A moon of wax")
  tab.click(the_sheet())
  expect is_asked_to_join(tab)
  tab.click(decline)
  glance()
  expect is_watching(tab) and not is_asked_to_join(tab)
  tab.reload()
  glance()
  expect is_black(color(tab, 150, 300)) and tally(tab) == line

  watch_lesson(tab, "A moon of wax")
  wait(500ms)
  tab.click("Wet it all")
  tab.click(accept)
  glance()
  joined = kept_sheet(tab).cells
  expect not is_watching(tab) and wetness(tab) == "Dry" and is_waxy(color(tab, 408, 100))
  expect joined[100 * 540 + 408].is_waxed and joined[300 * 540 + 150].dyes[0] == 0
  wait(1s)
  expect tab.count(css(".outline")) <= 1 and kept_sheet(tab).cells == joined
  tab.click("Undo")
  glance()
  expect is_black(color(tab, 150, 300)) and tally(tab) == line and tab.is_disabled("Undo")
}

test "every way of joining asks, and leaves no mark whatever the answer is" {
  set_time_limit(5m)
  tab = open_scrap()
  paint(tab, "Wax", [(100, 100)])
  painting = kept_sheet(tab).cells
  for way in Way.all.filter(it => it.joins_lesson) {
    // This lesson has wet ink from the start, and no wax.
    watch_lesson(tab, "Water on ink")
    for is_escaped in [true, false] {
      try_way(tab, way)
      expect is_asked_to_join(tab)
      if is_escaped { tab.press("escape") } else { tab.click(decline) }
      glance()
      expect is_watching(tab) and not is_asked_to_join(tab) and kept_sheet(tab).cells == painting
    }

    try_way(tab, way)
    tab.click(accept)
    glance()
    joined = kept_sheet(tab).cells
    expect not is_watching(tab) and not joined.any(cell => cell.is_waxed)
    expect joined.any(cell => cell.is_dry()) and joined.any(cell => not cell.is_dry())
    tab.click("Undo")
    glance()
    expect kept_sheet(tab).cells == painting
  }
}

test "the lesson goes on after the question is declined" {
  set_time_limit(2m)
  tab = open_scrap()
  paint(tab, "Wax", [(100, 100)])
  watch_lesson(tab, "Water on ink")
  tab.click(the_sheet())
  tab.press("escape")
  before = tally(tab)
  wait(1s)
  expect tally(tab) != before and tab.has_text(css("footer"), "This time the ink goes first.")
}

test "a first visit, or a sheet with only water on it, joins at once and paints" {
  set_time_limit(2m)
  tab = open_studio(with_lesson: true)
  if each(false, true) {
    tab.click("Use your own sheet")
    paint(tab, "Water", [(100, 100)])
    watch_lesson(tab, "Water on ink")
  }

  paint(tab, "Wax", [(500, 340)])
  expect not is_asked_to_join(tab) and not is_watching(tab) and is_waxy(color(tab, 500, 340))
}

test "a stroke that no frame has shown yet is asked about too" {
  set_time_limit(2m)
  tab = open_scrap()
  for target in ["Wax", the_sheet()] { tab.click(target) }
  start_lesson(tab, "Water on ink")
  tab.click(the_sheet())
  expect is_asked_to_join(tab)
}

test "a held space bar doesn't go on to accept the question that it raised" {
  set_time_limit(2m)
  tab = open_scrap()
  paint(tab, "Wax", [(100, 100)])
  watch_lesson(tab, "Water on ink")
  tab.focus(the_sheet())
  tab.key_down("space")
  for _ in 0..3 { tab.key_repeat("space") }
  tab.key_up("space")
  glance()
  expect is_watching(tab)
}

test "a tap doesn't answer its own question, though a button appears under the finger" {
  set_time_limit(2m)
  tab = open_touch_screen(800, 600)
  paint(tab, "Wax", [(100, 100)])
  watch_lesson(tab, "Water on ink")
  sheet = tab.bounding_box(the_sheet())
  tab.tap(the_sheet())
  for button in [tab.bounding_box(accept), tab.bounding_box(decline)] {
    tab.press("escape")
    tab.finger_down(
      the_sheet(),
      button.x + button.width / 2.0 - sheet.x,
      button.y + button.height / 2.0 - sheet.y,
    )
    tab.finger_up()
    glance()
    expect is_asked_to_join(tab)
  }

  // That finger is no longer holding the tool, so another can.
  tab.tap(accept)
  tab.finger_down(the_sheet(), 20.0, 20.0, finger: 2)
  tab.finger_up(finger: 2)
  glance()
  expect is_waxy(tab.color_at(the_sheet(), 20.0, 20.0))
}

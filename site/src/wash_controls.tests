import test_tabs { BrowserTab, css, role }
import ./painter {
  color, glance, kept_sheet, mix_only, open_studio, paint, point, tally, the_sheet,
}

with test_tabs

fn in_hand(tab: BrowserTab) -> List<Text> { tab.texts(css(".tool[aria-pressed=true]")) }

fn shown_controls(tab: BrowserTab) -> Int {
  ["Strength", "Damp", "Graded"].count(control => tab.is_visible(control))
}

test "Wash starts at size 8 and strength 3, Wet and not graded, and keeps its own size" {
  set_time_limit(2m)
  tab = open_studio()
  tab.type("Size", "2")
  tab.press("s")
  expect tab.value("Size") == "8" and tab.value("Strength") == "3" and not tab.is_checked("Graded")
  expect tab.texts(css(".segmented [aria-pressed=true]")) == ["Wet"]
  expect tab.has_text(role(:status), "Wet runs") and tab.has_text(role(:status), "Damp stays put")
  tab.type("Size", "5")
  tab.click("Graded")
  tab.press("w")
  expect tab.value("Size") == "2"
}

test "choosing an ink keeps Wash in hand, and from another tool it picks Ink" {
  set_time_limit(2m)
  tab = open_studio()
  place = tab.bounding_box(the_sheet())
  tab.press("s")
  tab.click("Moss")
  tab.type("Drops of rose", "5")
  expect in_hand(tab) == ["Wash"] and tab.texts(css(".drops")) == ["2", "5", "1", "9", "5"]
  expect shown_controls(tab) == 3 and tab.bounding_box(the_sheet()) == place
  for button in ["Blotter", "Wine"] { tab.click(button) }
  expect in_hand(tab) == ["Ink"] and shown_controls(tab) == 0
}

test "the controls come and go without moving the sheet, in a window of any usual size" {
  set_time_limit(2m)
  tab = open_studio()
  for (width, height) in [(1920, 1080), (1000, 560), (768, 1024), (390, 844), (844, 390)] {
    tab.resize(width, height)
    place = tab.bounding_box(the_sheet())
    tab.press("s")
    expect shown_controls(tab) == 3 and tab.bounding_box(the_sheet()) == place
    expect not tab.overflows_horizontally(css("aside"))
    tab.press("w")
  }
}

test "Damp coats add up, each is one step of Undo, and yellow over blue looks green" {
  set_time_limit(2m)
  tab = open_studio()
  for button in ["Wash", "Damp"] { tab.click(button) }
  mix_only(tab, "blue")
  for _ in 0..2 { paint(tab, "Wash", [(100, 100), (400, 100)]) }
  expect kept_sheet(tab).cells[100 * 540 + 250].dyes == [0, 0, 0, 0, 1080]
  tab.click("Undo")
  mix_only(tab, "yellow")
  paint(tab, "Wash", [(250, 40), (250, 250)])
  cells = kept_sheet(tab).cells
  expect cells[100 * 540 + 250].dyes == [0, 0, 0, 540, 540]
  expect tally(tab)[4] == "Blue {cells.sum(cell => Int(cell.dyes[4])).with_commas()} 0"
  seen = color(tab, 250, 100)
  expect seen.g > max(seen.r, seen.b) + 20
}

test "a stroke keeps the settings that it was pressed with" {
  set_time_limit(2m)
  tab = open_studio()
  for button in ["Wash", "Damp"] { tab.click(button) }
  point(tab, 100, 100)
  tab.pointer_down()
  tab.type("Strength", "9")
  tab.type("Drops of rose", "9")
  tab.press_in("Graded", "space")
  tab.press_in("Wet", "enter")
  point(tab, 400, 200)
  tab.pointer_up()
  glance()
  end = kept_sheet(tab).cells[200 * 540 + 400]
  expect tab.is_checked("Graded") and end.dyes == [240, 0, 540, 0, 360] and end.water <= 2000
}

test "the keyboard paints a graded wash" {
  set_time_limit(2m)
  tab = open_studio()
  tab.press("s")
  mix_only(tab, "blue")
  tab.type("Strength", "9")
  tab.press_in("Damp", "enter")
  tab.press_in("Graded", "space")
  tab.focus(the_sheet())
  tab.key_down("space")
  for _ in 0..10 { tab.press("down") }
  tab.key_up("space")
  glance()
  cells = kept_sheet(tab).cells
  expect [180, 170, 270].map(row => cells[row * 540 + 270].dyes[4]) == [1620, 1530, 810]
}

test "the controls come into view, though the side panel had been scrolled" {
  set_time_limit(2m)
  tab = open_studio()
  tab.resize(844, 390)
  tab.scroll_by(css("aside"), 0.0, 300.0)
  expect tab.bounding_box("Black").y < 0.0
  tab.click("Wash")
  (panel, controls) = (tab.bounding_box(css("aside")), tab.bounding_box(css(".wash-controls")))
  expect panel.y <= controls.y and controls.y + controls.height <= panel.y + panel.height
}

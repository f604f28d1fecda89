// The Mirror switch, and what the page paints while it's on.
import test_tabs { BrowserTab, becomes_true, css, role, wait }
import ./cell { Cell }
import ./painter {
  color, glance, is_bare, is_black, is_in_view, is_waxy, kept_sheet, mix_only, open_studio,
  open_touch_screen, paint, point, start_lesson, tally, the_sheet, wetness,
}

with test_tabs

fn are_black(tab: BrowserTab, columns: [Int], row: Int) -> List<Bool> {
  columns.map(x => is_black(color(tab, x, row)))
}

test "Mirror starts off, goes by its switch or by M, and isn't a step of Undo or kept" {
  set_time_limit(2m)
  tab = open_studio()
  expect not tab.is_checked("Mirror")
  tab.click("Mirror")
  expect tab.is_checked("Mirror")
  tab.press("m")
  expect not tab.is_checked("Mirror")
  tab.key_down("m")
  tab.key_repeat("m")
  tab.key_up("m")
  glance()
  expect tab.is_checked("Mirror") and tab.is_disabled("Undo") and tab.stored_file("sheet") is none
  tab.click("Keys")
  expect tab.texts(css("dt")).has("Mirror")
  tab.reload()
  expect not tab.is_checked("Mirror")
}

test "both lines show before the lift, from either side, and are one step of Undo" {
  set_time_limit(2m)
  (from, to) = each((100, 200), (440, 340))
  tab = open_studio()
  for key in ["m", "i"] { tab.press(key) }
  point(tab, from, 100)
  tab.pointer_down()
  point(tab, to, 100)
  glance()
  expect are_black(tab, [150, 389], 100) == [true, true]
  tab.pointer_up()
  glance()
  expect kept_sheet(tab).cells[100 * 540 + 270] == Cell {}
  tab.click("Undo")
  glance()
  expect kept_sheet(tab).cells.all(cell => cell == Cell {}) and tab.is_disabled("Undo")
  tab.click("Redo")
  glance()
  expect are_black(tab, [150, 389], 100) == [true, true]
}

test "a stroke stays mirrored, or not, as it was pressed, and switching copies nothing" {
  set_time_limit(2m)
  tab = open_studio()
  tab.click("Ink")
  for (row, is_mirrored) in [(250, false), (100, true)] {
    point(tab, 100, row)
    tab.pointer_down()
    tab.press("m")
    point(tab, 200, row)
    tab.pointer_up()
    glance()
    expect tab.is_checked("Mirror") != is_mirrored
    expect are_black(tab, [150, 389], row) == [true, is_mirrored]
  }

  expect kept_sheet(tab).cells[250 * 540 + 389] == Cell {}
}

fn cells_in_row(tab: BrowserTab, columns: [Int], row: Int) -> List<Cell> {
  cells = kept_sheet(tab).cells
  columns.map(x => cells[row * 540 + x])
}

test "the mirrored side paints an island if the hand presses on another, but not on its wax" {
  set_time_limit(3m)
  tab = open_studio()
  paint(tab, "Wax", [(60, 110), (120, 110), (120, 230), (60, 230), (60, 110)])
  paint(tab, "Wax", [(380, 130), (460, 130), (460, 210), (380, 210), (380, 130)])
  for control in ["Mirror", "Wash", "Damp"] { tab.click(control) }
  mix_only(tab, "blue")
  (between_boxes, in_boxes) = ([200, 339], [100, 419, 439])
  paint(tab, "Wash", [(120, 170), (260, 170)])
  expect cells_in_row(tab, between_boxes, 170).all(cell => cell.dyes == [0, 0, 0, 0, 540])
  expect cells_in_row(tab, in_boxes, 170).all(cell => cell == Cell {})

  tab.click("Undo")
  paint(tab, "Wash", [(100, 170), (260, 170)])
  expect cells_in_row(tab, in_boxes, 170).all(cell => cell.dyes == [0, 0, 0, 0, 540])
  expect cells_in_row(tab, between_boxes, 170).all(cell => cell == Cell {})
}

test "a finger and the keyboard are both mirrored across a phone's narrower sheet" {
  set_time_limit(2m)
  tab = open_touch_screen(390, 844)
  for control in ["Mirror", "Ink"] { tab.tap(control) }
  cell = tab.bounding_box(the_sheet()).width / 400.0
  tab.finger_down(the_sheet(), 60.0 * cell, 100.0 * cell)
  tab.finger_up()

  // The keys take up the tool at the middle, which is (200, 210).
  tab.focus(the_sheet())
  for _ in 0..28 { tab.press("left") }
  for key in ["up", "up", "space"] { tab.press(key) }
  glance()
  for (x, y) in [(60.0, 100.0), (339.0, 100.0), (60.0, 200.0), (339.0, 200.0)] {
    expect is_black(tab.color_at(the_sheet(), x * cell, y * cell))
  }
}

test "a lesson isn't mirrored, and switching Mirror neither joins it nor asks to" {
  set_time_limit(10m)
  tab = open_studio()
  paint(tab, "Ink", [(100, 100)])
  tab.click("Mirror")
  start_lesson(tab, "Sky and hills")
  for _ in 0..2 {
    wait(2s)
    tab.press("m")
  }

  expect tab.count(css("dialog")) == 0 and tab.is_checked("Mirror")
  expect becomes_true(2m, () => tab.has_text(role(:status), "Each stroke is another coat"))
  expect becomes_true(2m, () => tab.has_text(role(:status), "Ink keeps its line"))
  expect tab.is_visible("Use your own sheet") and wetness(tab) == "Dry"
  expect is_waxy(color(tab, 356, 126)) and not is_waxy(color(tab, 183, 126))
}

test "the switch is in view with the tools, and switching it doesn't move the sheet" {
  set_time_limit(3m)
  tab = if each(false, true) { open_touch_screen(390, 844) } else { open_studio() }
  sizes = [
    (1280, 800), (390, 844), (844, 390), (1366, 680), (1000, 500), (800, 600), (320, 568),
    (568, 320),
  ]
  for (width, height) in sizes {
    tab.resize(width, height)
    boxes = tab.bounding_boxes(css("#sheet, .tool, .mirror"))
    expect boxes.size == 8 and not tab.overflows_horizontally(css(".mirror"))
    for i, box in boxes {
      expect is_in_view(box, width, height)
      expect not boxes[..i].any(other => other.overlaps(box))
    }

    tab.click("Mirror")
    expect tab.bounding_boxes(css("#sheet, .tool, .mirror")) == boxes
  }
}

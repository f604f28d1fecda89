// No tab replaces another tab's painting unless the painter agrees, having been told the truth.
import test_tabs { BrowserTab, css, wait }
import ../cell { Cell }
import ../painter {
  color, glance, is_asked_to_join, is_bare, is_black, kept_counts, kept_sheet, open_scrap,
  open_studio, paint, point, start_lesson, tally, the_sheet, wetness,
}
import ../ways { Way, prepare_for, try_way }

with test_tabs

const accept = "Replace that painting"
const decline = "Keep that painting"
const question = "The kept painting was painted in another tab, and this tab's sheet would replace it. Undo won't bring that painting back. If you keep it, reloading this page shows it."

fn is_asked_to_replace(tab: BrowserTab) -> Bool { tab.count(css("dialog"), showing: question) == 1 }

// Another tab draws a line, dries it and is closed. Returns its counts of dye.
fn paint_elsewhere(row: Int = 200) -> List<Text> {
  other = open_studio()
  paint(other, "Ink", [(100, row), (400, row)])
  other.click("Dry it now")
  glance()
  counts = tally(other)
  other.close()
  counts
}

fn reload(tab: BrowserTab) {
  tab.reload()
  glance()
}

test "an old tab's blank sheet asks before it replaces a newer painting" {
  set_time_limit(3m)
  tab = open_studio()
  counts = paint_elsewhere()
  paint(tab, "Water", [(50, 50)])
  expect is_asked_to_replace(tab) and wetness(tab) == "Dry"
  for button in [decline, "Wet it all"] { tab.click(button) }
  expect is_asked_to_replace(tab)
  tab.press("escape")
  reload(tab)
  expect is_black(color(tab, 250, 200)) and tally(tab) == counts
}

test "accepting keeps this tab's sheet as it is, and then the tab asks no more" {
  set_time_limit(3m)
  tab = open_studio()
  paint(tab, "Ink", [(100, 100), (200, 100)])
  tab.click("Dry it now")
  glance()
  _ = paint_elsewhere()
  tab.click("Undo")
  glance()
  expect is_asked_to_replace(tab) and tab.count(css(".alert")) == 1
  tab.click(accept)
  glance()
  expect is_black(color(tab, 150, 100)) and wetness(tab) == "Dry" and tab.count(css(".alert")) == 0
  paint(tab, "Ink", [(100, 300), (200, 300)])
  expect not is_asked_to_replace(tab)
  reload(tab)
  expect is_black(color(tab, 150, 100)) and is_black(color(tab, 150, 300))
  expect is_bare(color(tab, 250, 200))
}

test "a second Undo with nothing to bring back asks nothing and replaces nothing" {
  set_time_limit(3m)
  tab = open_studio(with_lesson: true)
  glance()
  tab.hide()
  counts = paint_elsewhere()
  tab.show()
  tab.double_click("Undo")
  glance()
  expect tab.count(css("dialog, .invitation")) == 0
  reload(tab)
  expect is_black(color(tab, 250, 200)) and tally(tab) == counts
}

test "every way of changing a sheet asks each time another tab has kept one, and leaves no mark" {
  set_time_limit(5m)
  tab = open_scrap()
  for way in Way.all.filter(it => it.raises_question) {
    prepare_for(tab, way)
    (own, others) = (tally(tab), paint_elsewhere())
    painting = kept_sheet(tab)
    for is_escaped in [true, false] {
      try_way(tab, way)
      expect is_asked_to_replace(tab)
      if is_escaped { tab.press("escape") } else { tab.click(decline) }
      glance()
      expect not is_asked_to_replace(tab) and kept_sheet(tab) == painting
    }

    try_way(tab, way)
    tab.click(accept)
    glance()
    soot = kept_sheet(tab).cells.sum(cell => Int(cell.dyes[0]))
    expect own != others and tally(tab) == own and own[0] == "Soot {soot.with_commas()} 0"
    expect not ["Dry", "100% wet"].has(wetness(tab)) and tab.is_enabled("Redo")
  }
}

test "a stroke that was already down doesn't replace a painting that's kept before it ends" {
  set_time_limit(3m)
  tab = open_scrap()
  tab.click("Ink")
  tab.finger_down(the_sheet(), 100.0, 100.0)
  glance()
  _ = paint_elsewhere()
  painting = kept_sheet(tab)
  tab.finger_up()
  wait(10s)
  expect kept_sheet(tab) == painting and tab.count(css(".alert")) == 1
  try_way(tab, :pointer)
  expect is_asked_to_replace(tab)
}

test "accepting ends a stroke that's still down, and keeps it at once" {
  set_time_limit(3m)
  tab = open_studio()
  tab.click("Ink")
  point(tab, 100, 100)
  tab.pointer_down()
  _ = paint_elsewhere()
  try_way(tab, :soak_key)
  tab.press_in(accept, "enter")
  glance()
  expect kept_counts(tab) == tally(tab) and kept_sheet(tab).cells[100 * 540 + 100].dyes[0] > 0
  point(tab, 200, 100)
  glance()
  expect is_bare(color(tab, 150, 100))
}

test "it asks though this tab never heard of the other's sheet, or that's still being written" {
  set_time_limit(2m)
  tab = open_scrap()
  tab.store(:local, each("sheet-edition", "sheet-owner"), "another tab's", is_heard: false)
  try_way(tab, :pointer)
  expect is_asked_to_replace(tab)
}

test "New sheet and a lesson's question get no second question" {
  set_time_limit(3m)
  tab = open_scrap()
  _ = paint_elsewhere()
  painting = kept_sheet(tab)
  (is_in_lesson, opener, yes) = each(
    (false, "New sheet", "Start this sheet"),
    (true, "New sheet", "Start this sheet"),
    (true, the_sheet(), "Replace my painting"),
  )
  if is_in_lesson { start_lesson(tab, "Water on ink") }
  for target in [opener, yes] { tab.click(target) }
  glance()
  expect tab.count(css("dialog")) == 0 and kept_sheet(tab) != painting
  try_way(tab, :pointer)
  expect not is_asked_to_replace(tab)
}

test "once the painter has agreed, the tab asks no more though its sheet can't be kept" {
  set_time_limit(3m)
  tab = open_scrap()
  _ = paint_elsewhere()
  painting = kept_sheet(tab)
  tab.set_storage_full(true)
  for target in ["Wax", the_sheet(), accept] { tab.click(target) }
  glance()
  try_way(tab, :pointer)
  expect not is_asked_to_replace(tab) and kept_sheet(tab) == painting
  tab.set_storage_full(false)
  paint(tab, "Wax", [(100, 100)])
  expect not is_asked_to_replace(tab) and kept_sheet(tab).cells.any(cell => cell.is_waxed)
}

test "nothing is asked if the other tab's sheet was refused, or the site's data was cleared" {
  set_time_limit(3m)
  tab = open_scrap()
  paint(tab, "Wax", [(100, 100)])
  if each(false, true) {
    for key in tab.stored_keys(:local) { tab.store(:local, key, none) }
    tab.store_file("sheet", none)
  } else {
    tab.set_storage_full(true)
    _ = paint_elsewhere()
    tab.set_storage_full(false)
  }

  try_way(tab, :pointer)
  expect not is_asked_to_replace(tab) and kept_sheet(tab).cells[18 * 54 + 27].is_waxed
}

test "the opening lesson asks once another tab has kept a sheet, even one that was refused at first" {
  set_time_limit(3m)
  (other, tab) = (open_studio(), open_studio(with_lesson: true))
  tab.hide()
  other.set_storage_full(each(false, true))
  paint(other, "Ink", [(100, 100)])
  other.set_storage_full(false)
  wait(6s)
  other.close()
  tab.show()
  painting = tab.stored_file("sheet")
  tab.click(the_sheet())
  expect is_asked_to_join(tab) and tab.has_text(css("dialog"), "Undo here won't bring it back")
  tab.click("Keep my painting")
  glance()
  expect painting is not none and tab.stored_file("sheet") == painting
  for target in [the_sheet(), "Replace my painting"] { tab.click(target) }
  glance()
  expect tab.stored_file("sheet") != painting
}

test "joining asks though this tab never heard of the other's sheet, or that's still being written" {
  tab = open_studio(with_lesson: true)
  tab.store(:local, each("sheet-edition", "sheet-owner"), "another tab's", is_heard: false)
  tab.click(the_sheet())
  expect is_asked_to_join(tab)
}

// What New sheet's dialog says of Undo.
fn way_back(tab: BrowserTab) -> Text {
  tab.click("New sheet")
  words = tab.texts(css("dialog hgroup p")).join("")
  tab.click("Cancel")
  words
}

test "New sheet says that Undo won't bring back another tab's painting, while that's the kept one" {
  set_time_limit(3m)
  (first, second) = (open_scrap(), open_studio())
  paint(first, "Wax", [(100, 100)])
  expect way_back(first).contains("Undo brings that back")
  for button in ["Wet it all", "Replace that painting"] { second.click(button) }
  glance()
  expect way_back(first).contains("in another tab, so Undo here won't bring it back")
  expect way_back(second).contains("Undo brings that back")
  for button in ["Wet it all", "Replace that painting"] { first.click(button) }
  glance()
  expect way_back(first).contains("Undo brings that back")
}

test "New sheet says so though this tab never heard of the other's painting" {
  set_time_limit(2m)
  tab = open_scrap()
  tab.store(:local, "sheet-edition", "another tab's", is_heard: false)
  expect way_back(tab).contains("Undo here won't bring it back")
}

const undo_wont_help = "It was painted in another tab, so Undo here won't bring it back."

test "an open Join this lesson? stops promising an Undo once another tab has kept a painting" {
  set_time_limit(3m)
  tab = open_studio()
  paint(tab, "Ink", [(100, 100), (200, 100)])
  start_lesson(tab, "Hidden colors")
  tab.click(the_sheet())
  expect tab.has_text(css("dialog"), "Undo brings it back")
  tab.hide()
  counts = paint_elsewhere()
  tab.show()
  expect tab.has_text(css("dialog"), undo_wont_help)
  expect not tab.has_text(css("dialog"), "Undo brings it back")
  tab.click("Keep my painting")
  glance()
  expect tab.count(css("dialog")) == 0
  reload(tab)
  expect is_black(color(tab, 250, 200)) and tally(tab) == counts
}

// Each way to be told that Undo brings the kept painting back, and the button that agrees.
fn ask_with_promise(tab: BrowserTab, is_lesson: Bool) -> Text {
  if is_lesson { start_lesson(tab, "Water on ink") }
  tab.click(if is_lesson { the_sheet() } else { "New sheet" })
  expect tab.has_text(css("dialog"), "only during this visit")
  if is_lesson { "Replace my painting" } else { "Start this sheet" }
}

test "a yes only counts once the question has said that the kept painting is another tab's" {
  set_time_limit(4m)
  tab = open_scrap()
  paint(tab, "Wax", [(100, 100)])
  painting = kept_sheet(tab)
  yes = ask_with_promise(tab, each(true, false))
  is_heard = each(true, false)
  tab.store(:local, each("sheet-edition", "sheet-owner"), "another tab's", is_heard: is_heard)
  if not is_heard { tab.click(yes) }
  glance()
  expect kept_sheet(tab) == painting and tab.has_text(css("dialog"), undo_wont_help)
  tab.click(yes)
  glance()
  expect kept_sheet(tab) != painting and tab.count(css("dialog")) == 0
}

test "an open question keeps its words when a third tab keeps a sheet, and one answer does for both" {
  set_time_limit(3m)
  tab = open_studio()
  _ = paint_elsewhere()
  try_way(tab, :pointer)
  words = tab.texts(css("dialog"))
  _ = paint_elsewhere(row: 300)
  expect is_asked_to_replace(tab) and tab.texts(css("dialog")) == words
  is_agreed = each(false, true)
  tab.click(if is_agreed { accept } else { decline })
  glance()
  expect tab.count(css("dialog")) == 0
  reload(tab)
  if is_agreed {
    expect kept_sheet(tab).cells.all(cell => cell == Cell {}) and tally(tab) == kept_counts(tab)
  } else {
    expect is_black(color(tab, 250, 200)) and is_black(color(tab, 250, 300))
  }
}

test "a question stops speaking of another tab's painting if the browser then refuses that one" {
  set_time_limit(3m)
  tab = open_scrap()
  is_lesson = each(false, true)
  if is_lesson { start_lesson(tab, "Water on ink") }
  tab.store(:local, "sheet-owner", "another tab's")
  try_way(tab, :pointer)
  expect tab.has_text(css("dialog"), "painted in another tab")
  tab.store(:local, "sheet-owner", none)
  glance()
  expect tab.count(css("dialog"), showing: "another tab") == 0
  expect tab.count(css("dialog"), showing: "Join this lesson?") == Int(is_lesson)
}

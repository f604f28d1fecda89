// Steps that the page tests share. Places are in cells, on a sheet that's 540 by 360.
import test_tabs { BoundingBox, BrowserTab, TestColor, css, open_blank_tab, wait }
import ./dye { Dye }
import ./packing { pack, unpack }
import ./paper { Paper }
import ./sheet { Sheet }

pub fn the_sheet() -> Text { css("#sheet") }

// The page opens with a lesson, except for someone who has asked for less motion.
pub fn open_studio(with_lesson: Bool = false) -> BrowserTab {
  visit_studio(open_blank_tab(), with_lesson)
}

// A window that's under 600 wide gets a phone's sheet, which is 400 by 420.
pub fn open_touch_screen(width: Int, height: Int) -> BrowserTab {
  tab = open_blank_tab()
  tab.add_touch_screen()
  tab.resize(width, height)
  visit_studio(tab, false)
}

fn visit_studio(tab: BrowserTab, with_lesson: Bool) -> BrowserTab {
  tab.set_reduced_motion(not with_lesson)
  tab.visit("/")
  tab.set_frame_rate(5)
  tab
}

// A sheet that's a tenth of the size each way, for tests that take many steps.
pub const scrap = Paper { kind: :cotton, seed: 7, width: 54, height: 36 }

// Opens the page in a browser that has kept these bytes.
pub fn open_kept(contents: [u8]) -> BrowserTab {
  tab = open_studio()
  tab.store_file("sheet", contents)
  tab.reload()
  tab
}

pub fn open_scrap() -> BrowserTab { open_kept(pack(Sheet(scrap))) }

// Long enough for the next frame to show what has been done.
pub fn glance() { wait(250ms) }

// No frame passes, so a test can take its next step before the lesson shows.
pub fn start_lesson(tab: BrowserTab, title: Str) {
  for button in ["Show me", title] { tab.click(button) }
}

pub fn watch_lesson(tab: BrowserTab, title: Str) {
  start_lesson(tab, title)
  glance()
}

// Whether all of the box is inside a window of this size.
pub fn is_in_view(box: BoundingBox, width: Int, height: Int) -> Bool {
  box.x >= 0.0
    and box.y >= 0.0
    and box.x + box.width <= F64(width)
    and box.y + box.height <= F64(height)
}

pub fn pixels(tab: BrowserTab, cells: Int) -> F64 {
  F64(cells) * tab.bounding_box(the_sheet()).width / 540.0
}

pub fn point(tab: BrowserTab, x: Int, y: Int) {
  tab.point_at(the_sheet(), pixels(tab, x), pixels(tab, y))
}

pub fn paint(tab: BrowserTab, tool: Str, path: [(Int, Int)], hold: Duration = 0s) {
  tab.click(tool)
  for i, (x, y) in path {
    point(tab, x, y)
    if i == 0 { tab.pointer_down() }
  }

  wait(hold)
  tab.pointer_up()
  glance()
}

// Nine drops of one dye, and none of the others.
pub fn mix_only(tab: BrowserTab, chosen: Str) {
  for dye in ["soot", "rose", "orange", "yellow", "blue"] {
    tab.type("Drops of {dye}", if dye == chosen { "9" } else { "0" })
  }
}

pub fn color(tab: BrowserTab, x: Int, y: Int) -> TestColor {
  tab.color_at(the_sheet(), pixels(tab, x), pixels(tab, y))
}

// The colors of every other cell, going down from a place.
pub fn colors_below(tab: BrowserTab, x: Int, y: Int) -> List<TestColor> {
  cell = pixels(tab, 1)
  List.filled_by(20, i => tab.color_at(the_sheet(), F64(x) * cell, F64(y + 2 * i) * cell))
}

pub fn is_bare(seen: TestColor) -> Bool { seen.r >= 248 and seen.g >= 243 and seen.b >= 230 }

pub fn is_clear_water(seen: TestColor) -> Bool {
  205 < seen.r < 245 and (seen.r - seen.b).abs() < 10
}

pub fn is_waxy(seen: TestColor) -> Bool { seen.r >= 245 and seen.g >= 230 and 185 < seen.b < 225 }

pub fn is_black(seen: TestColor) -> Bool { max(seen.r, max(seen.g, seen.b)) < 50 }

pub fn is_blue(seen: TestColor) -> Bool { seen.b > seen.r + 40 and seen.b > seen.g }

pub fn is_orange(seen: TestColor) -> Bool { seen.r > seen.g + 20 and seen.g > seen.b + 20 }

pub fn wetness(tab: BrowserTab) -> Text { tab.texts(css("#wetness")).join("") }

// A line for each dye, with its name, the units on the sheet and the units blotted off.
pub fn tally(tab: BrowserTab) -> List<Text> { tab.texts(css(".tally tbody tr")) }

pub fn warnings(tab: BrowserTab) -> List<Text> { tab.texts(css(".alert")) }

pub fn is_asked_to_join(tab: BrowserTab) -> Bool {
  tab.count(css("dialog"), showing: "The kept painting will be replaced") == 1
}

pub fn kept_sheet(tab: BrowserTab) -> Sheet {
  kept = tab.stored_file("sheet") else panic("no sheet was kept")
  unpack(kept.body) else panic("what was kept isn't a sheet")
}

// The tally that the kept sheet would have, if nothing has been blotted off it.
pub fn kept_counts(tab: BrowserTab) -> List<Text> {
  cells = kept_sheet(tab).cells
  Dye.all.map(dye => "{dye.label} {cells.sum(cell => Int(cell.dyes[Int(dye)])).with_commas()} 0")
}

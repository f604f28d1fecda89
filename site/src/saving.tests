import test_tabs { BrowserTab, TestColor, css, wait }
import ./painter {
  color, glance, is_bare, is_black, is_blue, is_orange, is_waxy, kept_sheet, open_studio, paint,
  point, the_sheet,
}
import ./picture { color_of, grain_of }
import ./png_reader { read_png }

with test_tabs

fn saved(tab: BrowserTab, by_key: Bool = false) -> List<u8> {
  count = tab.downloads().size
  if by_key { tab.press("ctrl+s") } else { tab.click("Save picture") }

  // The browser takes real time to make a PNG, and on a still sheet one long wait would take none.
  for _ in 0..5000 {
    if tab.downloads().size > count { break }
    wait(1ms)
  }

  expect tab.downloads().size == count + 1
  tab.downloads()[count].body
}

test "the saved picture is a full-size PNG of what's on the sheet" {
  set_time_limit(2m)
  tab = open_studio()
  blank = saved(tab)
  expect tab.downloads()[0].name == "ink-on-wet-paper.png" and tab.is_visible("Saved.")
  expect blank[1..4] == "PNG".bytes and blank.be32(16) == 1620 and blank.be32(20) == 1080

  paint(tab, "Ink", [(100, 100), (200, 100)])
  expect saved(tab).size != blank.size and tab.has_text(css(".toasts"), "wet patches")
}

test "README.md's first painting comes out as it says" {
  set_time_limit(3m)
  tab = open_studio(with_lesson: true)
  tab.click("Use your own sheet")
  expect tab.texts(css("[aria-pressed=true]")) == ["Water", "Black"]
  paint(tab, "Water", [(120, 180), (420, 180)])
  paint(tab, "Ink", [(270, 60), (270, 300)])
  wait(3s)
  tab.click("Dry it now")
  glance()
  expect is_black(color(tab, 270, 80)) and is_bare(color(tab, 277, 80))
  fringe = List.filled_by(20, i => color(tab, 274 + 2 * i, 180))
  expect fringe.any(is_orange) and fringe.any(is_blue)
  _ = saved(tab)
  expect tab.downloads()[0].name == "ink-on-wet-paper.png" and tab.is_visible("Saved.")
}

test "a saved picture has a stroke that no frame had shown yet" {
  set_time_limit(2m)
  tab = open_studio()
  for target in ["Wax", the_sheet()] { tab.click(target) }
  at_once = saved(tab)
  glance()
  expect is_waxy(color(tab, 270, 180)) and saved(tab) == at_once
}

test "Mirror's line and outline aren't in a saved picture, and switching it changes no cell" {
  set_time_limit(2m)
  tab = open_studio()
  paint(tab, "Ink", [(100, 250), (200, 250)])
  for control in ["Mirror", "Dry it now"] { tab.click(control) }
  point(tab, 100, 100)
  glance()
  expect tab.count(css(".outline")) == 2 and tab.count(css(".middle")) == 1
  (with_mirror, sheet) = (saved(tab, by_key: true), kept_sheet(tab))
  tab.click("Mirror")
  glance()
  expect tab.count(css(".outline, .middle")) == 0
  expect saved(tab) == with_mirror and kept_sheet(tab) == sheet
}

// The browser's overlay blend, by which the grain is laid over the colors.
fn overlaid(light: Int, gray: Int) -> Int {
  if light < 128 { 2 * light * gray / 255 } else { 255 - 2 * (255 - light) * (255 - gray) / 255 }
}

test "the saved picture has the color of every cell of the sheet, in its place" {
  set_time_limit(2m)
  tab = open_studio()
  paint(tab, "Wax", [(400, 300), (530, 350)])
  paint(tab, "Water", [(150, 80), (150, 160)])
  paint(tab, "Ink", [(60, 100), (400, 100)], hold: 1s)
  tab.click("Dry it now")
  glance()
  picture = read_png(saved(tab))

  // The cells come from the drawer, so a mistake in drawing the canvas would show too.
  sheet = kept_sheet(tab)
  grain = grain_of(sheet.paper)
  var seen = List<TestColor>()
  for i, cell in sheet.cells {
    // Enlarging blends each cell with its neighbors, except at the middle one of its nine pixels.
    at = ((i / 540 * 3 + 1) * 1620 + i % 540 * 3 + 1) * 4
    pixel = picture.pixels[at..at + 4]
    for channel, light in color_of(cell) {
      expect (pixel[channel] - overlaid(light, grain.pixels[at])).abs() <= 1
    }

    expect pixel[3] == 255
    seen.push(TestColor { r: pixel[0], g: pixel[1], b: pixel[2] })
  }

  expect seen.any(is_black) and seen.any(is_orange) and seen.any(is_blue) and seen.any(is_waxy)
}

import random
import test_tabs { BrowserTab, css, wait }
import ./cell { Cell, damp }
import ./packing { pack }
import ./painter {
  color, colors_below, glance, is_bare, is_blue, is_clear_water, kept_sheet, open_studio, paint,
  scrap, wetness,
}
import ./sheet { Sheet }

with test_tabs

test "the page says how much of the sheet is wet" {
  set_time_limit(2m)
  tab = open_studio()
  expect wetness(tab) == "Dry" and tab.is_disabled("Dry it now")

  // A brush with a radius of 45 covers 3.3% of the sheet.
  paint(tab, "Water", [(270, 180)])
  expect wetness(tab) == "4% wet"
  tab.click("Wet it all")
  glance()
  expect wetness(tab) == "100% wet" and is_clear_water(color(tab, 538, 358))
}

test "a dried bleed stays as it is, until it's wetted again" {
  set_time_limit(2m)
  tab = open_studio()
  paint(tab, "Water", [(150, 100)])
  paint(tab, "Ink", [(120, 100), (180, 100)])
  tab.click("Dry it now")
  glance()
  dried = colors_below(tab, 150, 100)
  expect wetness(tab) == "Dry" and dried.any(is_blue)

  // Time goes on passing for this puddle.
  paint(tab, "Water", [(400, 250)])
  wait(1s)
  expect colors_below(tab, 150, 100) == dried
  paint(tab, "Water", [(150, 100)])
  wait(2s)
  tab.click("Dry it now")
  glance()
  expect colors_below(tab, 150, 100).count(is_bare) < dried.count(is_bare)
}

test "wax seals the dye under it from Wet it all and the Blotter, while the rest bleeds" {
  set_time_limit(4m)
  (under_wax, beside_line) = (100 * 540 + 250, 106 * 540 + 150)
  tab = open_studio()
  paint(tab, "Ink", [(100, 100), (400, 100)])
  tab.click("Dry it now")
  glance()
  dried = kept_sheet(tab).cells
  sealed = Cell { dyes: dried[under_wax].dyes, is_waxed: true }
  expect sealed.dyes[0] > 0 and dried[beside_line] == Cell {}
  paint(tab, "Wax", [(250, 60), (250, 140)])
  expect kept_sheet(tab).cells[under_wax] == sealed

  tab.click("Wet it all")
  wait(5s)
  paint(tab, "Blotter", [(250, 100)])
  cells = kept_sheet(tab).cells
  expect cells[under_wax] == sealed and cells[beside_line].dyes[4] > 0
}

test "wax doesn't take on wet paper, and the page says why" {
  set_time_limit(2m)
  tab = open_studio()
  paint(tab, "Water", [(150, 100)])
  paint(tab, "Wax", [(400, 100)])
  expect not tab.is_visible("Wax slides off wet paper. Dry it first.")
  paint(tab, "Wax", [(150, 100)])
  expect tab.is_visible("Wax slides off wet paper. Dry it first.")
  expect is_clear_water(color(tab, 150, 100))
}

test "the page says so too when wax begins on dry paper, and crosses a line of wet ink" {
  set_time_limit(2m)
  tab = open_studio()
  paint(tab, "Ink", [(150, 50), (150, 150)])
  paint(tab, "Wax", [(100, 100), (200, 100)])
  expect not kept_sheet(tab).cells[100 * 540 + 150].is_waxed
  expect tab.is_visible("Wax slides off wet paper. Dry it first.")
}

test "a stroke of wax gets one warning if it meets any wet cell, and none if it doesn't" {
  set_time_limit(5m)
  var rng = random.new(1), warnings = 0
  tab = open_studio()
  for _ in 0..16 {
    var cells = List.filled(scrap.cell_count(), Cell {})
    wet = rng.between(8, 28) * scrap.width + rng.between(3, 51)
    path = List.filled_by(3, i => (50 + i * 220, rng.between(120, 240)))
    size = rng.between(1, 9)

    // The same stroke on a dry sheet shows where the wax goes.
    is_met = wax_over(tab, cells, size, path)[wet].is_waxed
    cells[wet].water = damp
    _ = wax_over(tab, cells, size, path)
    expect tab.count(css(".toast"), showing: "Wax slides off") == Int(is_met)
    warnings += Int(is_met)
  }

  expect 4 <= warnings <= 12
}

fn wax_over(tab: BrowserTab, cells: [Cell], size: Int, path: [(Int, Int)]) -> List<Cell> {
  tab.store_file("sheet", pack(Sheet.restored(scrap, cells, [0; 5]) else panic("it's a sheet")))
  tab.reload()
  tab.click("Wax")
  tab.type("Size", "{size}")
  paint(tab, "Wax", path)
  kept_sheet(tab).cells
}

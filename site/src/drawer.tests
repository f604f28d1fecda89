import test_tabs { css, role, wait }
import ./failing_files { FailingFiles }
import ./packing { pack }
import ./painter {
  color, glance, is_bare, is_black, is_waxy, kept_counts, kept_sheet, open_kept, open_scrap,
  open_studio, paint, scrap, start_lesson, tally, wetness,
}
import ./sheet { Sheet }
import ./ways { Way, begin_way, end_way, prepare_for }

with test_tabs

test "the painter's sheet is there after a reload, even if a lesson was showing" {
  set_time_limit(2m)
  tab = open_studio(with_lesson: true)
  tab.click("Use your own sheet")
  paint(tab, "Wax", [(300, 200)])
  paint(tab, "Ink", [(100, 100), (140, 100)])
  counts = tally(tab)
  start_lesson(tab, "Water on ink")
  wait(6s)
  tab.reload()
  glance()
  expect is_black(color(tab, 120, 100)) and is_waxy(color(tab, 300, 200))
  expect tally(tab) == counts and wetness(tab) == "1% wet"
  expect not tab.is_visible("Use your own sheet")
}

test "a sheet that finished drying after a reload is still dry at the next visit" {
  set_time_limit(2m)
  tab = open_scrap()
  paint(tab, "Ink", [(100, 100)])
  tab.reload()
  expect wetness(tab) != "Dry"
  wait(10s)
  expect wetness(tab) == "Dry"
  tab.reload()
  expect wetness(tab) == "Dry" and is_black(color(tab, 100, 100))
}

test "a damaged sheet in the drawer gives way to a blank one" {
  tab = open_studio()
  tab.store_file("sheet", "not a sheet".bytes)
  tab.reload()
  expect tally(tab)[0] == "Soot 0 0"
  paint(tab, "Ink", [(100, 100)])
  expect is_black(color(tab, 100, 100))
}

test "a sheet in a format that this version doesn't know outlasts the next painting" {
  set_time_limit(2m)
  newer = pack(Sheet(scrap)) + [1, 2, 3]
  tab = open_kept(newer)
  paint(tab, "Wax", [(100, 100)])
  expect tab.stored_file("sheet.unread")?.body == newer
}

test "whatever is in the drawer and won't open is never lost, and the painter is told" {
  set_time_limit(2m)
  var contents = pack(Sheet(scrap))
  if each(false, true) { contents.truncate(contents.size / 2) } else { contents[0] +%= 1 }
  tab = open_kept(contents)
  tab.set_storage_full(each(false, true))
  told = tab.count(css(".toast"), showing: "couldn't be opened")
  for button in ["Wet it all", "Undo", "New sheet", "Start this sheet", "Wet it all"] {
    tab.click(button)
    glance()
    expect contents == (tab.stored_file("sheet.unread") else tab.stored_file("sheet"))?.body
    tab.set_storage_full(false)
  }

  expect told == 1
  tab.reload()
  expect wetness(tab) == "100% wet" and tab.count(css(".toast")) == 0
}

test "if the sheet can't be kept, the painter is told once" {
  tab = open_studio()
  tab.set_storage_full(true)
  paint(tab, "Wax", [(100, 100)])
  paint(tab, "Wax", [(200, 100)])
  expect tab.count(role(:alert), showing: "can't keep your sheet") == 1
}

test "a kept sheet that can't be read isn't written over, and the painter is told"
    with KeptFiles = FailingFiles {} {
  set_time_limit(2m)
  tab = open_studio()
  paint(tab, "Wax", [(100, 100)])
  painting = tab.stored_file("sheet")
  expect painting is not none
  tab.reload()
  expect tab.count(css(".toast"), showing: "couldn't be opened") == 1
  paint(tab, "Ink", [(200, 100)])
  expect is_bare(color(tab, 100, 100)) and is_black(color(tab, 200, 100))
  for button in ["Dry it now", "Undo", "New sheet", "Start this sheet"] {
    tab.click(button)
    glance()
  }

  expect tab.stored_file("sheet") == painting
  expect tab.count(role(:alert), showing: "can't keep your sheet") == 1
}

test "every kind of change is kept, though the tab is hidden before it draws another frame" {
  set_time_limit(5m)
  tab = open_scrap()
  for way in Way.all {
    prepare_for(tab, way)
    before = kept_sheet(tab)
    begin_way(tab, way)
    tab.hide()
    wait(1s)
    expect kept_sheet(tab) != before
    kept = kept_counts(tab)
    tab.show()
    glance()
    expect tally(tab) == kept
    end_way(tab, way)
  }
}

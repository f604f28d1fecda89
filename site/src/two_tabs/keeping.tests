// Which tab's sheet the browser keeps, and which tab warns that its own isn't the kept one.
import test_tabs { wait }
import ../device { KeptFiles }
import ../failing_files { FailingFiles }
import ../painter {
  color, glance, is_waxy, kept_counts, kept_sheet, open_scrap, open_studio, paint, tally, the_sheet,
  warnings, watch_lesson, wetness,
}

with test_tabs

test "of two tabs, the one that was painted in last is kept, though the other is still drying" {
  set_time_limit(2m)
  (first, second) = (open_studio(), open_studio())
  paint(first, "Ink", [(100, 100)])
  for button in ["Wet it all", "Replace that painting"] { second.click(button) }
  paint(second, "Wax", [(100, 100)])
  wait(10s)
  first.reload()
  glance()
  expect is_waxy(color(first, 100, 100))
}

type Return = same_visit | reloaded | reopened | second_tab

test "a wet sheet is kept as it dries in any tab, unless something has been painted since" {
  set_time_limit(5m)
  first = open_scrap()
  paint(first, "Ink", [(100, 100)])
  way = Return.all[each(0..Return.all.size)]
  if way == :reloaded { first.reload() }
  if way == :reopened { first.close() }
  if way == :second_tab { first.hide() }
  tab = if way is :same_visit | :reloaded { first } else { open_studio() }
  var latest = tally(tab)
  if each(false, true) {
    other = open_studio()
    paint(other, "Ink", [(300, 100)])
    other.click("Dry it now")
    glance()
    latest = tally(other)
  }

  expect wetness(tab) != "Dry"
  wait(10s)
  expect wetness(tab) == "Dry"
  expect kept_counts(tab) == latest and kept_sheet(tab).cells.all(cell => cell.is_dry())
}

test "leaving the opening lesson doesn't wipe out what was painted in another tab" {
  set_time_limit(2m)
  (first, second) = (open_studio(), open_studio(with_lesson: true))
  paint(first, "Wax", [(100, 100)])
  second.click("Use your own sheet")
  glance()
  first.reload()
  glance()
  expect is_waxy(color(first, 100, 100))
}

test "a tab that can't read the drawer doesn't stop another from keeping its sheet"
    with KeptFiles = FailingFiles {} {
  set_time_limit(2m)
  (first, second) = (open_studio(), open_studio())
  paint(first, "Ink", [(100, 100)])
  while_wet = first.stored_file("sheet")
  paint(second, "Wax", [(100, 100)])
  expect first.stored_file("sheet") == while_wet
  wait(6s)
  expect first.stored_file("sheet") != while_wet
}

const replaced = "Your sheet is no longer the kept one. Another tab's has replaced it, so save a picture before you go."

test "of two tabs, the one whose sheet has been replaced warns" {
  set_time_limit(3m)
  first = open_scrap()
  paint(first, "Ink", [(100, 100), (200, 100)])
  first.hide()
  second = open_studio()

  // The first goes on keeping the same sheet as it dries, which replaces nothing.
  first.show()
  wait(6s)
  expect warnings(first).is_empty() and warnings(second).is_empty()
  first.hide()
  paint(second, "Ink", [(100, 250), (200, 250)])
  second.hide()
  first.show()
  expect warnings(first) == [replaced]
  for target in [the_sheet(), "Replace that painting"] { first.click(target) }
  glance()
  second.show()
  expect warnings(first).is_empty() and warnings(second) == [replaced]
}

test "a tab that never heard of the other's sheet warns when it's next shown, even in a lesson" {
  set_time_limit(2m)
  tab = open_scrap()
  paint(tab, "Wax", [(100, 100)])
  watch_lesson(tab, "Water on ink")
  tab.hide()
  tab.store(:local, "sheet-edition", "another tab's", is_heard: false)
  expect warnings(tab).is_empty()
  tab.show()
  expect warnings(tab) == [replaced]
}

test "a tab doesn't warn if it has only water to lose, or if the other's sheet was refused" {
  set_time_limit(2m)
  (tool, is_refused) = each(("Water", false), ("Wax", true))
  first = open_scrap()
  paint(first, tool, [(100, 100)])
  second = open_studio()
  second.set_storage_full(is_refused)
  paint(second, "Wax", [(300, 100)])
  expect warnings(first).is_empty() and warnings(second).size == Int(is_refused)
}

// This is one of README.md's known limits.
test "after the site's data is cleared, the warning blames another tab until the next change" {
  set_time_limit(2m)
  tab = open_scrap()
  paint(tab, "Wax", [(100, 100)])
  for key in tab.stored_keys(:local) { tab.store(:local, key, none) }
  tab.store_file("sheet", none)
  expect warnings(tab) == [replaced]
  paint(tab, "Wax", [(300, 100)])
  expect warnings(tab).is_empty()
}

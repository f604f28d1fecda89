import test_tabs { BrowserTab, css }
import ./painter { glance, open_studio, paint, tally }

with test_tabs

fn shown_sizes(tab: BrowserTab) -> List<Text> {
  ["Water", "Ink", "Wash", "Wax", "Blotter", "Hair dryer"].map(tool => {
    tab.click(tool)
    tab.value("Size")
  })
}

fn chosen(tab: BrowserTab) -> List<Text> { tab.texts(css("[aria-pressed=true]")) }

test "a reload keeps the painting, but neither Undo's steps nor the tools' settings" {
  set_time_limit(2m)
  tab = open_studio()
  expect shown_sizes(tab) == ["8", "4", "8", "4", "7", "6"]
  tab.click("Ink")
  for _ in 0..5 { tab.press("[") }
  expect tab.value("Size") == "1"
  for control in ["Moss", "Wash", "Damp", "Graded"] { tab.click(control) }
  tab.type("Strength", "7")
  paint(tab, "Wash", [(100, 100), (200, 100)])
  counts = tally(tab)
  expect counts[3] != "Yellow 0 0" and chosen(tab) == ["Wash", "Damp", "Moss"]

  tab.reload()
  glance()
  expect tally(tab) == counts and tab.is_disabled("Undo") and chosen(tab) == ["Water", "Black"]
  expect shown_sizes(tab) == ["8", "4", "8", "4", "7", "6"]
  tab.click("Wash")
  expect chosen(tab) == ["Wash", "Wet", "Black"]
  expect tab.value("Strength") == "3" and not tab.is_checked("Graded")
}

import test_tabs { BrowserTab, becomes_true, css }
import ./painter { glance, open_studio, paint }

with test_tabs

fn saved(tab: BrowserTab) -> List<u8> {
  count = tab.downloads().size
  tab.click("Save picture")
  expect becomes_true(5s, () => tab.downloads().size > count)
  tab.downloads()[count].body
}

test "the saved picture is a full-size PNG of what's on the sheet" {
  set_time_limit(2m)
  tab = open_studio()
  blank = saved(tab)
  expect tab.downloads()[0].name == "ink-on-wet-paper.png" and tab.is_visible("Saved.")
  expect blank[1..4] == "PNG".bytes and blank.be32(16) == 1620 and blank.be32(20) == 1080

  paint(tab, "Ink", [(100, 100), (200, 100)])
  expect saved(tab).size != blank.size and tab.has_text(css(".toasts"), "wet patches")
}

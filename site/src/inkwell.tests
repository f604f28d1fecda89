import test_tabs { BrowserTab, TestColor, css, wait }
import ./painter { glance, is_blue, is_orange, open_studio, tally, the_sheet }

with test_tabs

fn strip_colors(tab: BrowserTab) -> List<TestColor> {
  List.filled_by(16, i => tab.color_at(css("aside canvas"), 128.0 + 6.0 * F64(i), 28.0))
}

test "choosing an ink picks up the pen, and fills it with that ink's dyes" {
  tab = open_studio()
  tab.click("Ember")
  expect tab.texts(css("[aria-pressed=true]")) == ["Ink", "Ember"]
  expect tab.texts(css(".drops")) == ["0", "7", "3", "7", "0"]
  tab.type("Size", "1")
  tab.click(the_sheet())
  glance()
  expect tally(tab) == ["Soot 0 0", "Rose 9,444 0", "Orange 4,048 0", "Yellow 9,444 0", "Blue 0 0"]
}

test "the test strip follows the mix, and a changed mix is no longer a named ink" {
  set_time_limit(2m)
  tab = open_studio()
  wait(5s)
  expect strip_colors(tab).any(is_blue) and strip_colors(tab).any(is_orange)
  tab.type("Drops of blue", "0")
  wait(5s)
  expect not strip_colors(tab).any(is_blue) and strip_colors(tab).any(is_orange)
  expect tab.texts(css("[aria-pressed=true]")) == ["Ink"]
}

test "an ink with no dye says so" {
  tab = open_studio()
  for dye in ["soot", "orange", "blue"] {
    expect not tab.is_visible("With no dye in it, this ink is only water.")
    tab.type("Drops of {dye}", "0")
  }

  expect tab.is_visible("With no dye in it, this ink is only water.")
}

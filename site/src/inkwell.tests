import test_tabs { BrowserTab, TestColor, css, wait }
import ./cell { Cell }
import ./painter { glance, is_blue, is_orange, open_studio, tally, the_sheet }
import ./picture { color_of }

with test_tabs

fn strip_colors(tab: BrowserTab) -> List<TestColor> {
  List.filled_by(16, i => tab.color_at(css("aside canvas"), 128.0 + 6.0 * F64(i), 28.0))
}

test "choosing an ink picks up the pen, and fills it with that ink's dyes" {
  tab = open_studio()
  tab.click("Ember")
  expect tab.texts(css("[aria-pressed=true]")) == ["Ink", "Ember"]
  expect tab.texts(css(".drops")) == ["0", "7", "3", "7", "0"]
  tab.type("Size", "1")
  tab.click(the_sheet())
  glance()
  expect tally(tab) == ["Soot 0 0", "Rose 9,444 0", "Orange 4,048 0", "Yellow 9,444 0", "Blue 0 0"]
}

test "the test strip follows the mix, and a changed mix is no longer a named ink" {
  set_time_limit(2m)
  tab = open_studio()
  wait(5s)
  expect strip_colors(tab).any(is_blue) and strip_colors(tab).any(is_orange)
  tab.type("Drops of blue", "0")
  wait(5s)
  expect not strip_colors(tab).any(is_blue) and strip_colors(tab).any(is_orange)
  expect tab.texts(css("[aria-pressed=true]")) == ["Ink"]
}

test "an ink with no dye says so" {
  tab = open_studio()
  for dye in ["soot", "orange", "blue"] {
    expect not tab.is_visible("With no dye in it, this ink is only water.")
    tab.type("Drops of {dye}", "0")
  }

  expect tab.is_visible("With no dye in it, this ink is only water.")
}

// The red in each third of the strip. The fibers are darker, so it's the median of a patch.
fn reds_of_thirds(tab: BrowserTab) -> List<Int> {
  [35.0, 120.0, 205.0].map(left => {
    places = List.filled_by(15, i => (left + 12.0 * F64(i % 3), 8.0 + 10.0 * F64(i / 3)))
    places.map(((x, y)) => Int(tab.color_at(css("aside canvas"), x, y).r)).sorted()[7]
  })
}

test "with Wash in hand, the test strip shows one, two and three coats of the chosen strength" {
  set_time_limit(3m)
  tab = open_studio()

  // A strip that was mirrored would be alike at both ends.
  if each(false, true) { tab.click("Mirror") }
  for button in ["Wash", each("Wet", "Damp")] { tab.click(button) }
  for strength in [3, 1] {
    tab.type("Strength", "{strength}")
    wait(3s)
    for i, red in reds_of_thirds(tab) {
      drop = u16(20 * strength * (i + 1))
      expect (red - color_of(Cell { dyes: [4 * drop, 0, 9 * drop, 0, 6 * drop] })[0]).abs() <= 12
    }
  }

  tab.click("Ink")
  expect tab.name_of(css("aside canvas")) == "The ink bleeding on a strip of cotton paper"
}

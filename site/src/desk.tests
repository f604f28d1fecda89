import test_tabs { BrowserTab, css, wait }
import ./painter { open_studio, point, the_sheet }

with test_tabs

// The middle of each shape that shows, in cells.
fn places_of(tab: BrowserTab, shapes: Str) -> List<(F64, F64)> {
  sheet = tab.bounding_box(the_sheet())
  cell = sheet.width / 540.0
  tab.bounding_boxes(css(shapes)).map(
    box => (
      ((box.x + box.width / 2.0 - sheet.x) / cell).round(),
      ((box.y + box.height / 2.0 - sheet.y) / cell).round(),
    )
  )
}

test "Mirror shows the sheet's middle and a second outline, only while it's on" {
  set_time_limit(2m)
  tab = open_studio()
  for (width, height) in [(1280, 800), (390, 844), (844, 390)] {
    tab.resize(width, height)
    point(tab, 100, 100)
    tab.press("m")
    expect places_of(tab, ".outline") == [(100.0, 100.0), (440.0, 100.0)]
    expect places_of(tab, ".middle") == [(270.0, 180.0)]
    tab.press("m")
    expect places_of(tab, ".outline, .middle") == [(100.0, 100.0)]
  }
}

test "the teacher's tool gets no second outline" {
  set_time_limit(2m)
  tab = open_studio(with_lesson: true)
  tab.press("m")
  wait(600ms)
  expect tab.count(css(".outline")) == 1 and tab.count(css(".middle")) == 1
}

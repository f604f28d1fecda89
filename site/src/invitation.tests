import test_tabs { css }
import ./painter { glance, is_in_view, open_studio, the_sheet }

with test_tabs

test "the invitation is in view and covers nothing, and the sheet stays put when it goes" {
  set_time_limit(3m)
  tab = open_studio(with_lesson: true)
  glance()
  sizes = [
    (1920, 1080), (1280, 800), (1000, 560), (768, 1024), (390, 844), (320, 568), (844, 390),
    (568, 320),
  ]
  places = sizes.map(((width, height)) => {
    tab.resize(width, height)
    box = tab.bounding_box(css(".invitation"))
    expect is_in_view(box, width, height)
    others = tab.bounding_boxes(css("canvas, input, h1, button:not(.invitation *)"))
    expect not others.any(other => other.overlaps(box))
    tab.bounding_box(the_sheet())
  })

  tab.click("Use your own sheet")
  for i, (width, height) in sizes {
    tab.resize(width, height)
    expect tab.count(css(".invitation")) == 0 and tab.bounding_box(the_sheet()) == places[i]
  }
}

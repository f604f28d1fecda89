import test_tabs { css, wait }
import ./painter {
  color, glance, is_black, is_in_view, open_scrap, open_studio, open_touch_screen, paint,
  start_lesson, the_sheet, warnings,
}

with test_tabs

const refused = "This browser can't keep your sheet, so save a picture before you go."

test "the warning stays until the sheet is kept again" {
  set_time_limit(3m)
  tab = open_scrap()
  tab.set_storage_full(true)
  paint(tab, "Ink", [(100, 100), (200, 100)])
  expect warnings(tab) == [refused]
  wait(1m)
  expect warnings(tab) == [refused]
  tab.set_storage_full(false)
  paint(tab, "Ink", [(100, 250), (200, 250)])
  expect warnings(tab).is_empty()
  tab.reload()
  glance()
  expect is_black(color(tab, 150, 100)) and is_black(color(tab, 150, 250))
  expect warnings(tab).is_empty()
}

test "the warning is in view, and neither covers nor moves the sheet, nor covers a control" {
  set_time_limit(3m)
  tab = open_studio()
  sizes = [(1920, 1080), (1280, 720), (1000, 560), (999, 800), (390, 844), (320, 568), (844, 390)]
  places = sizes.map(((width, height)) => {
    tab.resize(width, height)
    tab.bounding_box(the_sheet())
  })

  paint(tab, "Wax", [(100, 100)])
  tab.store(:local, "sheet-edition", "another tab's")
  for i, (width, height) in sizes {
    tab.resize(width, height)
    warning = tab.bounding_box(css(".alert"))
    expect is_in_view(warning, width, height)
    expect tab.bounding_box(the_sheet()) == places[i]
    expect not tab.bounding_boxes(css("canvas, button, input")).any(box => box.overlaps(warning))
  }
}

test "on a phone that's held sideways, the sheet, the six tools and the warning are all in view" {
  set_time_limit(3m)

  // A phone that was upright when the page opened has a taller sheet.
  tab = if each(false, true) { open_touch_screen(390, 844) } else { open_touch_screen(1280, 800) }
  paint(tab, "Wash", [(100, 100)])
  tab.store(:local, "sheet-edition", "another tab's")
  start_lesson(tab, "Sky and hills")
  for (width, height) in [(844, 390), (932, 430), (1096, 411), (844, 320), (667, 375), (568, 320)] {
    tab.resize(width, height)
    boxes = tab.bounding_boxes(css("#sheet, .tool, .alert, .invitation, .size, header, footer"))
    expect boxes.size == 12 and tab.bounding_box(css(".studio")).height == F64(height)
    for i, box in boxes {
      expect is_in_view(box, width, height)
      expect not boxes[..i].any(other => other.overlaps(box))
    }

    expect tab.bounding_box(the_sheet()).height > F64(height) * 0.45
    expect not tab.overflows_horizontally(css("html"))
    expect not tab.overflows_horizontally(css("aside"))
  }
}

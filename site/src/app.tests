import test_tabs { css, role, wait }
import ./painter {
  color, colors_below, glance, is_bare, is_black, is_blue, is_clear_water, is_orange, is_waxy,
  open_studio, open_touch_screen, paint, pixels, point, the_sheet,
}

with test_tabs

test "one line stays sharp on dry paper, and grows orange and then blue fringes in water" {
  set_time_limit(2m)
  tab = open_studio()
  paint(tab, "Water", [(150, 80), (150, 160)])
  expect is_clear_water(color(tab, 150, 120)) and is_bare(color(tab, 300, 120))
  paint(tab, "Ink", [(60, 100), (400, 100)])
  wait(2s)
  expect is_black(color(tab, 300, 100)) and colors_below(tab, 300, 107).all(is_bare)
  fringe = colors_below(tab, 150, 104)
  orange = fringe.find_where(is_orange) else panic("there's no orange")
  expect fringe[orange..].any(is_blue) and not fringe[..orange].any(is_blue)
}

test "a loop of wax keeps water and ink out of its island" {
  set_time_limit(2m)
  tab = open_studio()
  paint(tab, "Wax", [(130, 112), (170, 112), (170, 150), (130, 150), (130, 112)])
  paint(tab, "Water", [(100, 110), (260, 110)])
  paint(tab, "Ink", [(100, 104), (260, 104)])
  wait(2s)
  expect is_waxy(color(tab, 150, 112)) and is_bare(color(tab, 150, 120))
  expect not is_clear_water(color(tab, 220, 120)) and not is_bare(color(tab, 220, 120))
}

test "the hair dryer stops a bleed as it is, and the blotter stops it paler" {
  set_time_limit(2m)
  tab = open_studio()
  paint(tab, "Water", [(100, 100), (400, 100)])
  paint(tab, "Ink", [(100, 100), (400, 100)])
  paint(tab, "Blotter", [(350, 100)])
  paint(tab, "Hair dryer", [(150, 100)], hold: 1s)
  (dried, blotted) = (color(tab, 150, 100), color(tab, 350, 100))
  expect blotted.r > dried.r + 40
  wait(500ms)
  expect color(tab, 150, 100) == dried
}

test "the outline follows the pointer, and each tool keeps its own size" {
  set_time_limit(2m)
  tab = open_studio()
  tab.click("Wax")
  tab.type("Size", "9")
  tab.click("Water")
  expect tab.value("Size") == "8" and tab.has_text(role(:status), "Brush on clear water")
  paint(tab, "Wax", [(200, 100)])
  expect tab.attribute(css(".outline"), "r") == "18"
  expect tab.attribute(css(".outline"), "cx")?.to_float()?.round() == 200.0
  expect is_waxy(color(tab, 216, 100)) and is_bare(color(tab, 221, 100))
}

test "a stroke may leave the sheet, and ends wherever the button is let go" {
  tab = open_studio()
  paint(tab, "Ink", [(30, 100), (-10, 100)])
  point(tab, 100, 200)
  glance()
  expect is_black(color(tab, 1, 100))
  expect is_bare(color(tab, 100, 200)) and is_bare(color(tab, 45, 150))
}

test "the right button doesn't paint" {
  tab = open_studio()
  tab.right_click(the_sheet())
  glance()
  expect is_bare(color(tab, 270, 180))
}

test "a second finger neither paints nor ends the first one's stroke" {
  tab = open_studio()
  tab.click("Ink")
  tab.finger_down(the_sheet(), pixels(tab, 100), pixels(tab, 100))
  tab.finger_down(the_sheet(), pixels(tab, 300), pixels(tab, 200), finger: 2)
  tab.finger_move(the_sheet(), pixels(tab, 340), pixels(tab, 200), finger: 2)
  tab.finger_up(finger: 2)
  tab.finger_move(the_sheet(), pixels(tab, 200), pixels(tab, 100))
  tab.finger_up()
  glance()
  expect is_black(color(tab, 150, 100)) and is_bare(color(tab, 320, 200))
}

test "on a phone the page fits, and a finger paints where it touches until it's interrupted" {
  tab = open_touch_screen(360, 740)
  box = tab.bounding_box(the_sheet())
  expect not tab.overflows_horizontally(css("html")) and box.height > box.width
  tab.tap("Wax")
  tab.finger_down(the_sheet(), 300.0, 320.0)
  tab.cancel_touch()
  tab.finger_down(the_sheet(), 100.0, 320.0, finger: 2)
  tab.finger_up(finger: 2)
  glance()
  expect [100.0, 200.0, 300.0].map(x => is_waxy(tab.color_at(the_sheet(), x, 320.0)))
    == [true, false, true]
}

test "no part of the page scrolls sideways, in a window of any usual width" {
  set_time_limit(2m)
  tab = open_studio()
  for width in [1920, 1280, 1000, 999, 720, 360] {
    tab.resize(width, 800)
    expect not tab.overflows_horizontally(css("aside"))
    expect not tab.overflows_horizontally(css("html"))
  }
}

test "the advice says how to paint on an island, and has the room to" {
  set_time_limit(2m)
  tab = open_studio()
  for tool in ["Water", "Ink", "Wash", "Wax"] {
    tab.click(tool)
    expect tab.has_text(role(:status), "To paint on an island, begin the stroke inside it.")
    for width in [1920, 1280, 1250, 1000, 360] {
      tab.resize(width, 700)
      expect tab.bounding_box(role(:status)).height <= tab.bounding_box(css("footer")).height
    }
  }
}

test "random clicks, keys and reloads break nothing" {
  set_time_limit(10m)
  tab = open_studio()
  tab.run_random_steps(30)
  expect tab.count(the_sheet()) == 1
}

import test_tabs { wait }
import ./painter { glance, open_studio, paint, tally, the_sheet }

with test_tabs

test "bleeding and drying keep every unit of dye, and the blotter accounts for what it takes" {
  set_time_limit(2m)
  tab = open_studio()
  expect tally(tab) == ["Soot 0 0", "Rose 0 0", "Orange 0 0", "Yellow 0 0", "Blue 0 0"]

  // The finest nib gives 68/256 of its ink to each of the four cells at the middle of the sheet,
  // and 2/256 to the eight around them. Black has 4,800 of soot, 10,800 of orange and 7,200 of
  // blue.
  tab.click("Ink")
  tab.type("Size", "1")
  tab.click(the_sheet())
  glance()
  expect tally(tab) == ["Soot 5,396 0", "Rose 0 0", "Orange 12,144 0", "Yellow 0 0", "Blue 8,096 0"]

  paint(tab, "Blotter", [(270, 180)])
  blotted = tally(tab)
  expect blotted
    == ["Soot 544 4,852", "Rose 0 0", "Orange 1,220 10,924", "Yellow 0 0", "Blue 816 7,280"]

  paint(tab, "Water", [(270, 180)])
  wait(1s)
  paint(tab, "Hair dryer", [(270, 180)], hold: 500ms)
  expect tally(tab) == blotted
}

test "the counts go with the sheet through Undo, Redo and a reload, and a new sheet has none" {
  set_time_limit(2m)
  tab = open_studio()
  tab.click("Ink")
  tab.type("Size", "1")
  tab.click(the_sheet())
  glance()
  expect tally(tab)[0] == "Soot 5,396 0"
  paint(tab, "Blotter", [(270, 180)])
  expect tally(tab)[0] == "Soot 544 4,852"
  for (button, soot) in [("Undo", "Soot 5,396 0"), ("Redo", "Soot 544 4,852")] {
    tab.click(button)
    glance()
    expect tally(tab)[0] == soot
  }

  tab.reload()
  glance()
  expect tally(tab)[0] == "Soot 544 4,852"
  for button in ["New sheet", "Start this sheet"] { tab.click(button) }
  glance()
  expect tally(tab)[0] == "Soot 0 0"
}

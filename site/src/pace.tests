import test_tabs { BrowserTab, wait }
import ./painter { color, glance, is_black, kept_sheet, open_studio, paint, point }

with test_tabs

// An evenly wet sheet counts the ticks, since each one takes two units of water from every cell.
fn open_soaked() -> BrowserTab {
  tab = open_studio()
  tab.click("Wet it all")
  glance()
  tab
}

// Waits a fifth of a second, and returns all the ticks that the sheet has had.
fn count_ticks(tab: BrowserTab) -> Int {
  // Any stroke puts the sheet in the drawer, where it can be read.
  point(tab, 5, 5)
  tab.pointer_down()
  tab.pointer_up()
  wait(200ms)
  (5800 - Int(kept_sheet(tab).cells[180 * 540 + 270].water)) / 2
}

test "the sheet gets 100 ticks a second, and next to none while its tab is hidden" {
  set_time_limit(2m)
  tab = open_soaked()
  first = count_ticks(tab)
  wait(800ms)
  second = count_ticks(tab)
  expect second - first == 100
  tab.hide()
  wait(1m)
  tab.show()
  expect 20 <= count_ticks(tab) - second <= 20 + 25
}

// A device on which a tick takes 5 ms, until it has done 400 ms of work.
shared type SlowDevice { worked: Int = 0 }

SlowDevice is Stopwatch {
  fn microseconds(edit self) -> Int {
    @worked = min(@worked + 5000, 400_000)
    @worked
  }
}

test "on a slow device time runs slower, and doesn't rush to catch up afterward"
    with Stopwatch = SlowDevice {} {
  set_time_limit(2m)
  tab = open_soaked()
  var counts = List<Int>()
  for _ in 0..9 { counts.push(count_ticks(tab)) }
  paces = List.filled_by(8, i => counts[i + 1] - counts[i])

  // That's one tick a frame at first. A test's tab draws an extra frame for each wait.
  expect paces[..3] == [2, 2, 2] and paces.last() == 20 and paces.max() == 20
}

test "on a slow device a whole stroke still shows at once" with Stopwatch = SlowDevice {} {
  set_time_limit(2m)
  tab = open_soaked()
  paint(tab, "Ink", [(50, 300), (250, 340), (500, 300)])
  expect is_black(color(tab, 150, 320)) and is_black(color(tab, 499, 300))
}

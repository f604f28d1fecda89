// Finds the parts of a sheet that water and ink may be put on. Each answer has a Bool for each
// cell.
import ./area { are_connected, are_joined, count_beyond, is_fenced, is_island, is_on_island }
import ./cell { Cell }

// The unwaxed cells that are joined to this one, side to side.
pub fn area_around(start: Int, cells: [Cell], width: Int) -> List<Bool> {
  require width > 0 and 0 <= start < cells.size
  claim result.size == cells.size
  claim every i in 0..cells.size {
    if result[i] { are_connected(start, i, cells, width) }
  }

  var area = List.filled(cells.size, false)
  _ = flood(edit area, start, cells, width)
  area
}

// Every area that isn't an island.
pub fn mainland(cells: [Cell], width: Int) -> List<Bool> {
  require width > 0
  claim result.size == cells.size
  claim every i in 0..cells.size {
    if result[i] { not is_on_island(i, cells, width) }
  }

  var land = List.filled(cells.size, false)
  for at in 0..cells.size {
    is_on_edge =
      at < width or at >= cells.size - width or at % width == 0 or at % width == width - 1
    if is_on_edge { _ = flood(edit land, at, cells, width) }
  }

  // The areas that are left touch no edge, but one may be too large to be an island.
  var measured = copy land
  for at in 0..cells.size {
    if not is_free(at, measured, cells) { continue }
    if 2 * flood(edit measured, at, cells, width) >= cells.size {
      _ = flood(edit land, at, cells, width)
    }
  }

  land
}

// Marks the area around a cell, unless that's waxed or marked already. Returns how many it marked.
// This runs at every press, so it goes a whole run of a row at a time, which is much quicker.
fn flood(edit marks: List<Bool>, start: Int, cells: [Cell], width: Int) -> Int {
  require width > 0 and 0 <= start < cells.size and marks.size == cells.size
  claim marks.size == cells.size and result == count_beyond(marks, old marks)
  claim every i in 0..cells.size {
    marks[i] == old marks[i] or (marks[i] and are_connected(start, i, cells, width))
  }

  var seeds: List<Int> = [start], count = 0
  while seeds.pop() is some(seed) {
    invariant marks.size == cells.size and count == count_beyond(marks, old marks)
    invariant every i in 0..cells.size {
      marks[i] == old marks[i] or (marks[i] and are_connected(start, i, cells, width))
    }

    invariant every at in seeds { are_connected(start, at, cells, width) }

    if not is_free(seed, marks, cells) { continue }
    (from, to) = run_around(seed, marks, cells, width)
    for at in from..to {
      invariant marks.size == cells.size and count == count_beyond(marks, old marks)

      spec before = marks
      marks[at] = true
      count += 1
      proof count_differs_at(
        range_list(0, cells.size),
        at,
        i => before[i] and not old marks[i],
        i => marks[i] and not old marks[i],
      )
    }

    above = run_starts(from - width, to - width, marks, cells)
    below = run_starts(from + width, to + width, marks, cells)

    // Each new seed is joined to a cell of this run.
    prove every at in above {
      are_joined(at, at + width, cells, width) and are_connected(start, at + width, cells, width)
    }

    prove every at in below {
      are_joined(at, at - width, cells, width) and are_connected(start, at - width, cells, width)
    }

    seeds.extend(above)
    seeds.extend(below)
  }

  count
}

inline fn is_free(at: Int, marks: [Bool], cells: [Cell]) -> Bool {
  require marks.size == cells.size

  0 <= at < cells.size and not marks[at] and not cells[at].is_waxed
}

// The first of the free cells that are in a row with this one, and the one after the last.
fn run_around(seed: Int, marks: [Bool], cells: [Cell], width: Int) -> (Int, Int) {
  require width > 0 and marks.size == cells.size and is_free(seed, marks, cells)
  claim 0 <= result.0 <= seed < result.1 <= cells.size
  claim every at in result.0..result.1 {
    is_free(at, marks, cells) and are_connected(seed, at, cells, width)
  }

  row_start = seed - seed % width
  var from = seed, to = seed + 1
  while from > row_start and is_free(from - 1, marks, cells) { from -= 1 }
  while to < row_start + width and is_free(to, marks, cells) { to += 1 }
  (from, to)
}

// The first cell of each run of free ones in a range.
fn run_starts(from: Int, to: Int, marks: [Bool], cells: [Cell]) -> List<Int> {
  require marks.size == cells.size
  claim every at in result { from <= at < to and is_free(at, marks, cells) }

  var starts = List<Int>(), was_free = false
  for at in from..to {
    is_now_free = is_free(at, marks, cells)
    if is_now_free and not was_free { starts.push(at) }
    was_free = is_now_free
  }

  starts
}

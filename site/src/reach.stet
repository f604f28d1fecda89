// Finds the parts of a sheet that water and ink may be put on. Each answer has a Bool for each
// cell.
import ./area { are_connected, are_joined, count_beyond, is_fenced, is_island, is_on_island }
import ./cell { Cell }

// The unwaxed cells that are joined to this one, side to side.
pub fn area_around(start: Int, cells: [Cell], width: Int) -> List<Bool> {
  require width > 0 and 0 <= start < cells.size
  claim result.size == cells.size
  claim every i in 0..cells.size {
    if result[i] { are_connected(start, i, cells, width) }
  }

  var area = List.filled(cells.size, false)
  _ = flood(edit area, start, cells, width)
  area
}

// Every area that isn't an island.
pub fn mainland(cells: [Cell], width: Int) -> List<Bool> {
  require width > 0
  claim result.size == cells.size
  claim every i in 0..cells.size {
    if result[i] { not is_on_island(i, cells, width) }
  }

  claim every i in 0..cells.size {
    result[i] or cells[i].is_waxed or is_on_island(i, cells, width)
  }

  var land = List.filled(cells.size, false)
  for at in 0..cells.size {
    invariant land.size == cells.size and is_fenced(land, cells, width)
    invariant every i in 0..at {
      land[i]
        or cells[i].is_waxed
        or (width <= i < cells.size - width and 0 < i % width < width - 1)
    }

    invariant every i in 0..cells.size {
      if land[i] { not is_on_island(i, cells, width) }
    }

    is_on_edge =
      at < width or at >= cells.size - width or at % width == 0 or at % width == width - 1
    if is_on_edge { _ = flood(edit land, at, cells, width) }
  }

  // The areas that are left touch no edge, but one may be too large to be an island.
  var measured = copy land
  for at in 0..cells.size {
    invariant is_fenced(land, cells, width) and is_fenced(measured, cells, width)
    invariant every i in 0..cells.size {
      measured[i]
        or cells[i].is_waxed
        or (at <= i and width <= i < cells.size - width and 0 < i % width < width - 1)
    }

    invariant every i in 0..cells.size {
      if measured[i] { land[i] or is_on_island(i, cells, width) }
    }

    invariant every i in 0..cells.size {
      if land[i] { not is_on_island(i, cells, width) }
    }

    if not is_free(at, measured, cells) { continue }
    spec before = measured
    if 2 * flood(edit measured, at, cells, width) >= cells.size {
      _ = flood(edit land, at, cells, width)
    } else {
      proof small_area_is_island(measured, before, cells, width)
    }
  }

  land
}

proof fn small_area_is_island(marks: [Bool], before: [Bool], cells: [Cell], width: Int) {
  require width > 0 and is_fenced(marks, cells, width) and is_fenced(before, cells, width)
  require 2 * count_beyond(marks, before) < cells.size
  require every i in 0..cells.size {
    if marks[i] and not before[i] {
      width <= i < cells.size - width and 0 < i % width < width - 1
    }
  }

  claim every i in 0..cells.size {
    if marks[i] and not before[i] { is_on_island(i, cells, width) }
  }

  area = range_list(0, cells.size).map(i => marks[i] and not before[i])
  count_same(range_list(0, cells.size), i => area[i], i => marks[i] and not before[i])

  // The new marks lie between two fences, so they're fenced too.
  prove is_island(area, cells, width)
}

// Marks the area around a cell, unless that's waxed or marked already. Returns how many it marked.
// This runs at every press, so it goes a whole run of a row at a time, which is much quicker.
fn flood(edit marks: List<Bool>, start: Int, cells: [Cell], width: Int) -> Int {
  require width > 0 and 0 <= start < cells.size and marks.size == cells.size
  claim marks.size == cells.size and result == count_beyond(marks, old marks)
  claim every i in 0..cells.size {
    marks[i] == old marks[i] or (marks[i] and are_connected(start, i, cells, width))
  }

  // It leaves none of the area out, and goes no further.
  claim marks[start] or cells[start].is_waxed
  claim if is_fenced(old marks, cells, width) { is_fenced(marks, cells, width) }
  claim every i in 0..cells.size { marks[i] == old marks[i] or not cells[i].is_waxed }

  var seeds: List<Int> = [start], count = 0
  while seeds.pop() is some(seed) {
    invariant marks.size == cells.size and count == count_beyond(marks, old marks)
    invariant every i in 0..cells.size {
      marks[i] == old marks[i] or (marks[i] and are_connected(start, i, cells, width))
    }

    invariant every at in seeds { are_connected(start, at, cells, width) }
    invariant marks[start] or cells[start].is_waxed or seeds.has(start)
    invariant every i in 0..cells.size { marks[i] == old marks[i] or not cells[i].is_waxed }

    // Wherever the new marks stop short of wax, a seed is waiting to carry them on.
    invariant every i in 0..cells.size {
      every j in 0..cells.size {
        if marks[i] and not old marks[i] and not marks[j] and are_joined(i, j, cells, width) {
          any at in seeds { is_free_run(at, j, marks, cells, width) }
        }
      }
    }

    if not is_free(seed, marks, cells) { continue }
    (from, to) = run_around(seed, marks, cells, width)
    spec earlier = marks
    for at in from..to {
      invariant marks.size == cells.size and count == count_beyond(marks, old marks)

      spec before = marks
      marks[at] = true
      count += 1
      proof count_differs_at(
        range_list(0, cells.size),
        at,
        i => before[i] and not old marks[i],
        i => marks[i] and not old marks[i],
      )
    }

    above = run_starts(from - width, to - width, marks, cells)
    below = run_starts(from + width, to + width, marks, cells)

    // Each new seed is joined to a cell of this run.
    prove every at in above {
      are_joined(at, at + width, cells, width) and are_connected(start, at + width, cells, width)
    }

    prove every at in below {
      are_joined(at, at - width, cells, width) and are_connected(start, at - width, cells, width)
    }

    // The run is as long as it can be, so marking it cuts no waiting seed off from its cells.
    prove every i in 0..cells.size { marks[i] == (earlier[i] or from <= i < to) }
    prove every first in 0..cells.size {
      every last in 0..cells.size {
        if is_free_run(first, last, earlier, cells, width) and not marks[last] {
          is_free_run(first, last, marks, cells, width)
        }
      }
    }

    // It only leads on upward and downward, where the new seeds are.
    prove every at in from + 1..to { (at - width) % width != 0 and (at + width) % width != 0 }
    proof starts_cover_row(above, from - width, to - width, marks, cells, width)
    proof starts_cover_row(below, from + width, to + width, marks, cells, width)
    prove every i in from..to {
      every j in 0..cells.size {
        if not marks[j] and are_joined(i, j, cells, width) { j == i - width or j == i + width }
      }
    }

    seeds.extend(above)
    seeds.extend(below)
  }

  count
}

inline fn is_free(at: Int, marks: [Bool], cells: [Cell]) -> Bool {
  require marks.size == cells.size

  0 <= at < cells.size and not marks[at] and not cells[at].is_waxed
}

// Whether two cells are in one row, and are free, as are all between them.
spec fn is_free_run(first: Int, last: Int, marks: [Bool], cells: [Cell], width: Int) -> Bool {
  width > 0
    and marks.size == cells.size
    and 0 <= first <= last < cells.size
    and every at in first..=last {
      not marks[at] and not cells[at].is_waxed and (at == first or at % width != 0)
    }
}

// The first of the free cells that are in a row with this one, and the one after the last.
fn run_around(seed: Int, marks: [Bool], cells: [Cell], width: Int) -> (Int, Int) {
  require width > 0 and marks.size == cells.size and is_free(seed, marks, cells)
  claim 0 <= result.0 <= seed < result.1 <= cells.size
  claim every at in result.0..result.1 {
    is_free(at, marks, cells) and are_connected(seed, at, cells, width)
  }

  claim every at in result.0 + 1..result.1 { at % width != 0 }
  claim result.0 % width == 0 or not is_free(result.0 - 1, marks, cells)
  claim result.1 % width == 0 or not is_free(result.1, marks, cells)

  row_start = seed - seed % width
  var from = seed, to = seed + 1
  while from > row_start and is_free(from - 1, marks, cells) { from -= 1 }
  while to < row_start + width and is_free(to, marks, cells) { to += 1 }
  (from, to)
}

// The first cell of each run of free ones in a range.
fn run_starts(from: Int, to: Int, marks: [Bool], cells: [Cell]) -> List<Int> {
  require marks.size == cells.size
  claim every at in result { from <= at < to and is_free(at, marks, cells) }
  claim has_start_of_each_run(result, from, to, marks, cells)

  var starts = List<Int>(), was_free = false
  for at in from..to {
    is_now_free = is_free(at, marks, cells)
    if is_now_free and not was_free { starts.push(at) }
    was_free = is_now_free
  }

  starts
}

spec fn has_start_of_each_run(
  starts: [Int],
  from: Int,
  to: Int,
  marks: [Bool],
  cells: [Cell],
) -> Bool {
  marks.size == cells.size and every last in from..to {
    if is_free(last, marks, cells) {
      any first in starts {
        from <= first <= last and every at in first..=last { is_free(at, marks, cells) }
      }
    }
  }
}

proof fn starts_cover_row(
  starts: [Int],
  from: Int,
  to: Int,
  marks: [Bool],
  cells: [Cell],
  width: Int,
) {
  require width > 0
    and marks.size == cells.size
    and has_start_of_each_run(starts, from, to, marks, cells)
  require every at in from + 1..to { at <= 0 or at % width != 0 }
  claim every last in from..to {
    if is_free(last, marks, cells) {
      any first in starts { is_free_run(first, last, marks, cells, width) }
    }
  }
}

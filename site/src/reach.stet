// Finds the parts of a sheet that water and ink may be put on. Each answer has a Bool for each
// cell.
import ./area { are_connected, is_on_island }
import ./cell { Cell }

// The unwaxed cells that are joined to this one, side to side.
pub fn area_around(start: Int, cells: [Cell], width: Int) -> List<Bool> {
  require width > 0 and 0 <= start < cells.size
  claim result.size == cells.size
  claim every i in 0..cells.size {
    if result[i] { are_connected(start, i, cells, width) }
  }

  var area = List.filled(cells.size, false)
  _ = flood(edit area, start, cells, width)
  area
}

// Every area that isn't an island.
pub fn mainland(cells: [Cell], width: Int) -> List<Bool> {
  require width > 0
  claim result.size == cells.size
  claim every i in 0..cells.size {
    if result[i] { not is_on_island(i, cells, width) }
  }

  var land = List.filled(cells.size, false)
  for at in 0..cells.size {
    is_on_edge =
      at < width or at >= cells.size - width or at % width == 0 or at % width == width - 1
    if is_on_edge { _ = flood(edit land, at, cells, width) }
  }

  // The areas that are left touch no edge, but one may be too large to be an island.
  var measured = copy land
  for at in 0..cells.size {
    if 2 * flood(edit measured, at, cells, width) >= cells.size {
      _ = flood(edit land, at, cells, width)
    }
  }

  land
}

// Marks the area around a cell, unless that's waxed or marked already. Returns how many it marked.
fn flood(edit marks: List<Bool>, start: Int, cells: [Cell], width: Int) -> Int {
  require width > 0 and 0 <= start < cells.size and marks.size == cells.size

  if marks[start] or cells[start].is_waxed { return 0 }
  var next: List<Int> = [start], count = 0
  while next.pop() is some(at) {
    if marks[at] or cells[at].is_waxed { continue }
    marks[at] = true
    count += 1
    if at >= width { next.push(at - width) }
    if at + width < cells.size { next.push(at + width) }
    if at % width != 0 { next.push(at - 1) }
    if at + 1 < cells.size and (at + 1) % width != 0 { next.push(at + 1) }
  }

  count
}

import random

// In these maps, # is wax.
fn cells_of(map: [Str]) -> List<Cell> {
  map.join("").bytes.map(mark => Cell { is_waxed: mark == '#' })
}

// The map, with ~ on each cell that's in the area.
fn drawn(area: [Bool], map: [Str]) -> List<Text> {
  marks = map.join("")
  List
    .filled_by(area.size, i => if area[i] { "~" } else { "{Char(marks[i])}" })
    .chunks(map[0].size)
    .map(row => row.join(""))
}

fn mainland_of(map: [Str]) -> List<Text> { drawn(mainland(cells_of(map), map[0].size), map) }

test "an area doesn't go on across a corner, or round the edge to the next row" {
  map = ["..#..", ".#.#.", "..#.."]
  expect drawn(area_around(0, cells_of(map), 5), map) == ["~~#..", "~#.#.", "~~#.."]
  expect drawn(area_around(9, cells_of(map), 5), map) == ["..#~~", ".#.#~", "..#~~"]
  expect drawn(area_around(7, cells_of(map), 5), map) == ["..#..", ".#~#.", "..#.."]
}

test "an area that touches any edge is no island, however small it is" {
  expect mainland_of(["##.##", "#####", ".#.#.", "#####", "##.##"])
    == ["##~##", "#####", "~#.#~", "#####", "##~##"]
}

test "an area with just half of the cells is no island, and one with a cell fewer is" {
  (wall, room, flooded) = ("########", "#......#", "#~~~~~~#")
  half = [wall, room, room, room, room, wall]
  fewer = [wall, room, room, room, "#.....##", wall]
  expect mainland_of(half) == [wall, flooded, flooded, flooded, flooded, wall]
  expect mainland_of(fewer).join("") == fewer.join("")
}

// Names each area by its first cell, by passing the lower name between neighbors until none
// changes.
fn area_names(cells: [Cell], width: Int) -> List<Int> {
  var names = List.filled_by(cells.size, i => i), before = List<Int>()
  while names != before {
    before = copy names
    for i in 0..cells.size {
      for j in [i + 1, i + width] {
        if j >= cells.size or cells[i].is_waxed or cells[j].is_waxed { continue }
        if (i % width - j % width).abs() + (i / width - j / width).abs() != 1 { continue }
        names[i] = min(names[i], names[j])
        names[j] = copy names[i]
      }
    }
  }

  names
}

type Side = Int where 1 <= it <= 12

test "areas and islands are those that a slow search finds" (
  width: Side,
  height: Side,
  has_border: Bool,
  seed: u16,
) {
  var rng = random.new(seed), cells = List<Cell>()
  is_on_edge = List.filled_by(width * height, i => {
    [0, width - 1].has(i % width) or [0, height - 1].has(i / width)
  })

  wax_percent = rng.below(60)
  for is_edge in is_on_edge {
    cells.push(Cell { is_waxed: (has_border and is_edge) or rng.below(100) < wax_percent })
  }

  (names, land) = (area_names(cells, width), mainland(cells, width))
  for i, cell in cells {
    area = names.map(name => name == names[i] and not cell.is_waxed)
    members = List.filled_by(cells.size, j => j).filter(j => area[j])
    expect area_around(i, cells, width) == area
    expect land[i] == (members.any(j => is_on_edge[j]) or members.size * 2 >= cells.size)
  }
}

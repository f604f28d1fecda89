import ./dab { Dab }
import ./point { Point }

const scrap = Paper { kind: :filter, seed: 7, width: 2, height: 1 }

test "a sheet comes back with its fibers, water, wax, dye and counts" {
  var sheet = Sheet(Paper { ..scrap, width: 12, height: 8 })
  sheet.dab(Dab { touch: :wax, center: Point(1.0, 1.0), radius: 2.0 })
  sheet.dab(Dab {
    touch: :ink(9000, [1, 20, 300, 4000, 50_000]),
    center: Point(6.0, 4.0),
    radius: 4.0,
  })

  sheet.dab(Dab { touch: :blot, center: Point(8.0, 4.0), radius: 2.0 })
  expect unpack(pack(sheet)) == sheet
}

test "what isn't a whole, lawful sheet is refused" {
  blank = Packed { paper: scrap, cells: [Cell {}, Cell {}], blotted: [0; 5] }
  expect unpack(bytes.encode(blank)) is not none
  expect unpack(bytes.encode(blank)[..9]) is none and unpack([]) is none
  for bad in [
    Packed { ..blank, cells: [Cell {}] },
    Packed { ..blank, cells: [Cell {}, Cell { water: 1, is_waxed: true }] },
    Packed { ..blank, cells: [Cell {}, Cell { dyes: [1; 5] }], blotted: [Int.max_value(); 5] },
  ] {
    expect unpack(bytes.encode(bad)) is none
  }
}

test "a count of blotted dye that no blotting could reach is refused" {
  blotted = [each(-1, Int.max_value()), 0, 0, 0, 0]
  expect unpack(bytes.encode(Packed { paper: scrap, cells: [Cell {}, Cell {}], blotted })) is none
}

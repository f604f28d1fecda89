// Mirrored strokes, painted by the commands that the page sends.
import fnv
import ./easel { Easel }
import ./full_sheet { draw, full }
import ./tool { Grip, Tool }
import ./paper { Paper }

// The hashes were taken before there was a Mirror. They only have to change if a tool is meant to.
test "with Mirror off, every tool paints just as it did" {
  var easel = Easel(Paper { ..full, width: 90, height: 60 }), hashes = List<u32>()
  draw(edit easel, Grip { tool: :wax, size: 1 }, [(55, 15), (80, 15), (80, 45), (55, 45), (55, 15)])
  for i, tool in Tool.all {
    draw(edit easel, Grip { tool, size: 3 }, [(10, 5 + 9 * i), (70, 30), (95, 50)], held_ticks: 30)
    draw(edit easel, Grip { tool, size: 1 }, [(62, 20 + 4 * i), (30, 55)])
    hashes.push(fnv.hash_32(easel.packed()))
  }

  expect hashes == [3835293438, 1201215341, 3964916930, 3109760912, 940739896, 2058672127]
}

// A sheet as bytes, for the browser to keep. The fibers are left out, since the seed grows them
// again.
import bytes { Bytes }
import ./cell { Cell }
import ./paper { Paper }
import ./sheet { Sheet, Totals }

data Packed { paper: Paper, cells: List<Cell>, blotted: Totals }
Packed is Bytes { is_saved = true }

pub fn pack(sheet: Sheet) -> List<u8> {
  bytes.encode(Packed { paper: sheet.paper, cells: sheet.cells, blotted: sheet.blotted })
}

// Gives none if the bytes aren't a sheet.
pub fn unpack(contents: [u8]) -> Sheet? {
  packed = try bytes.try_decode<Packed>(contents)
  Sheet.restored(packed.paper, packed.cells, packed.blotted)
}

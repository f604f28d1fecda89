// The count of each dye, which shows that bleeding and drying never lose any.
import fields
import extra/data_table
import ./dye { Dye }
import ./studio
import ./swatch { DyeName }

data Line { dye: Text, on_sheet: Int, blotted: Int }
Line is fields.Fields

pub view Tally() {
  live lines = Dye.all.map(dye => Line {
    dye: dye.name,
    on_sheet: studio.report.on_sheet[Int(dye)],
    blotted: studio.report.blotted[Int(dye)],
  })

  live columns = [
    data_table.column("dye", "Dye", sortable: false),
    data_table.column("on_sheet", "On the sheet", sortable: false, numeric: true),
    data_table.column("blotted", "Blotted off", sortable: false, numeric: true),
  ]
  live table = data_table.table(@lines, line => line.dye, @columns)

  <section class="tally">
    <h2>"Units of dye"</h2>
    <data_table.Table table={@table} label="Units of dye" cards={false}>
      view cell(line, field) {
        match field {
          "on_sheet" => "{line.on_sheet.with_commas()}"
          "blotted" => "{line.blotted.with_commas()}"
          else => if Dye.from_name(line.dye) is some(dye) { <DyeName dye={dye}/> }
        }
      }
    </data_table.Table>
  </section>
}

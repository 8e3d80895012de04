// The family's parts list, as a table.
import fields
import extra/data_table { Query }
import ../parts { Part }
import ../parts_list { Line }
import ../wording
import ./drawing { PartIcon }

data Row { name: Text, part: Part, quantity: Int }
Row is fields.Fields

pub view FamilyTable(lines: [Line]) {
  // A family may have every kind of part, and they all go on one page.
  var query = Query { page_size: Part.all.size }

  live columns = [data_table.column("name", "Part"), data_table.column("quantity", "Qty")]
  live rows =
    lines.map(line => Row { name: line.part.label, part: line.part, quantity: line.quantity })
  live table =
    data_table.table(@rows, row => row.part.name, @columns, @query, on.query: @query = value)

  <section class="plate family-list">
    <header>
      <h3>"The family's parts list"</h3>
      <p class="family-totals">{wording.totals(lines)}</p>
    </header>
    <data_table.Table table={@table} label="The family's parts list" cards={false}>
      view cell(row, field) {
        if field == "name" {
          <div class="family-part">
            <PartIcon part={row.part} paint={:mint}/><strong>{row.name}</strong>
          </div>
        } else {
          <strong>"{row.quantity}"</strong>
        }
      }
    </data_table.Table>
  </section>
}

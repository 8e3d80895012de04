// The parts lists, as tables.
import fields
import icons { Icon }
import extra/data_table { Query }
import ../art/paint { Paint }
import ../parts { Part }
import ../parts_list { Line }
import ../selection
import ../wording
import ../workshop
import ./drawing { PartIcon }

// The figures are for the whole line. `power` is negative for what's used.
data Row { number: Int, name: Text, part: Part, quantity: Int, grams: Int, power: Int, price: Int }
Row is fields.Fields

fn row_for(line: Line) -> Row {
  Line { number, part, quantity } = line
  power = quantity * (part.supply() - part.watts)
  Row {
    number,
    name: part.label,
    part,
    quantity,
    grams: quantity * part.grams,
    power,
    price: quantity * part.price,
  }
}

pub view PartsTable() {
  live columns = [
    data_table.column("number", "No."),
    data_table.column("name", "Part"),
    data_table.column("places", "Swap or lock", cell_class: "wrap", has_data: false),
    data_table.column("quantity", "Qty"),
    data_table.column("grams", "Weight"),
    data_table.column("power", "Watts"),
    data_table.column("price", "Buttons"),
  ]

  live rows = workshop.lines.map(row_for)

  // A robot has at most 21 different parts, so they all fit on the table's first page.
  live table = data_table.table(@rows, row => row.part.name, @columns, default_sort: "number")

  <section class="plate parts-list">
    <header>
      <h2>"Parts list"</h2>
      <p class="totals">{parts_list.totals(workshop.lines)}</p>
    </header>
    <data_table.Table table={@table} label="Parts list" cards={false}>
      view cell(row, field) {
        match field {
          "number" => <span class="item-number">"{row.number}"</span>
          "name" => <PartName part={row.part}/>
          "places" => <PlaceButtons part={row.part}/>
          "quantity" => <strong class="quantity">"{row.quantity}"</strong>
          else => "{figure(row, field)}"
        }
      }
    </data_table.Table>
  </section>
}

pub view FamilyTable(lines: [Line]) {
  // A family may have every kind of part, and they all go on one page.
  var query = Query { page_size: Part.all.size }

  live columns = [
    ("name", "Part"), ("quantity", "Qty"), ("grams", "Weight"), ("price", "Buttons"),
  ].map(((field, label)) => data_table.column(field, label))

  live table = data_table.table(
    lines.map(row_for),
    row => row.part.name,
    @columns,
    @query,
    on.query: @query = value,
  )

  <section class="plate family-list">
    <header>
      <h3>"The family's parts list"</h3>
      <p class="family-totals">{parts_list.totals(lines)}</p>
    </header>
    <data_table.Table table={@table} label="The family's parts list" cards={false}>
      view cell(row, field) {
        match field {
          "name" => <div class="family-part">
            <PartIcon part={row.part} paint={:mint}/><strong>{row.name}</strong>
          </div>
          "quantity" => <strong>"{row.quantity}"</strong>
          else => "{figure(row, field)}"
        }
      }
    </data_table.Table>
  </section>
}

// The list for paper, which is always in the order of assembly.
pub view PrintedTable(lines: [Line], paint: Paint) {
  live columns = [
    ("number", "No."), ("name", "Part"), ("quantity", "Qty"), ("grams", "Weight"),
    ("power", "Watts"), ("price", "Buttons"),
  ].map(((field, label)) => data_table.column(field, label, sortable: false))

  live table = data_table.table(lines.map(row_for), row => row.part.name, @columns)

  <section class="plate printed-list" style.--lines={lines.size}>
    <header><h3>"Parts list"</h3><p>{parts_list.totals(lines)}</p></header>
    <data_table.Table table={@table} label="Parts list" cards={false}>
      view cell(row, field) {
        match field {
          "number" => <b>"{row.number}"</b>
          "name" => <div><PartIcon part={row.part} paint={paint}/><span>{row.name}</span></div>
          "quantity" => <b>"{row.quantity}"</b>
          else => "{figure(row, field)}"
        }
      }
    </data_table.Table>
  </section>
}

fn figure(row: Row, field: Str) -> Text {
  match field {
    "grams" => wording.kilograms(row.grams)
    "power" => if row.power > 0 {
      "gives {row.power}"
    } else if row.power < 0 {
      "uses {-row.power}"
    } else {
      "–"
    }
    else => "{row.price}"
  }
}

view PartName(part: Part) {
  <div class="named-part">
    <PartIcon part={part} paint={workshop.paint}/>
    <div>
      <strong class="part-name">{part.label}</strong>
      if not part.chores().is_empty() { <small>{wording.doings(part.chores())}</small> }
    </div>
  </div>
}

view PlaceButtons(part: Part) {
  live places = workshop.pieces.filter(piece => piece.part == part).map(piece => piece.place)

  <div class="place-buttons">
    for place in @places if place == place.lead() key place {
      is_locked = workshop.design.is_locked(place)
      <button
        class="small"
        aria-label={
          if is_locked { "Change {place.label} (locked)" } else { "Change {place.label}" }
        }
        aria-pressed={selection.is_selected(place)}
        on.click={
          selection.pick(place)
          Window.focus("part-picker")
        }
      >
        if is_locked { <Icon name={icons.lock}/> }
        {place.label}
      </button>
    }
  </div>
}

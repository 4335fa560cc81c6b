// The rack's table, which has a column for each kept core.
import fields
import extra/data_table
import ../rules/rack { Kept, Rack }
import ../rules/totals { Entry, rows_for }
import ./reading { distance, thickness, title_among_seas }

const scrollbar_room = 20

data Line { title: Text, cells: List<Text> }
Line is fields.Fields

fn lines_for(rack: Rack) -> List<Line> {
  lengths = rack.cores.map(kept => thickness(kept.core.length()))
  beds = rows_for(rack).map(row => Line {
    title: title_among_seas(row.slide, rack.spans_seas()),
    cells: row.entries.map(wording),
  })

  beds + [Line { title: "Length", cells: lengths }]
}

fn wording(entry: Entry) -> Text {
  match entry {
    :grains(count) => thickness(count)
    :absent => "None"
    :not_yet => "Not yet"
    :other_sea => "Other sea"
  }
}

fn column_for(kept: Kept) -> data_table.Column {
  heading = "{kept.letter.title}\nSea {kept.sea}\n{distance(F64(kept.core.column))}"
  data_table.column(kept.letter.title, heading, width: 88, numeric: true, has_data: false)
}

pub view RackTable(rack: Rack) {
  live letters = rack.cores.map(kept => Text(kept.letter.title))
  live columns =
    [data_table.column("title", "Bed", sortable: false, width: 88)] + rack.cores.map(column_for)
  live lines = lines_for(rack)
  live table = data_table.table(@lines, line => line.title, @columns, is_paged: false)

  <data_table.Table
    table={@table}
    label="Thickness of each bed"
    cards={false}
    class="totals pin-first"
    style.max-width="{data_table.total_width(@columns) + scrollbar_room}px"
    tabindex="0"
  >
    view cell(line, field) {
      if @letters.find(field) is some(place) {
        {line.cells.get(place) else ""}
      } else {
        <span class="bed">{line.title}</span>
      }
    }
  </data_table.Table>
}

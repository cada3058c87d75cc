import fields
import extra/data_table

// There's a cell for each column. A total stands out, and a part is set in under its whole.
pub data Line { name: Text, cells: List<Text>, kind: LineKind = :plain }
pub type LineKind = plain | total | part

pub Line is fields.Fields

// A table with a column for each design. A phone has room for two side by side, and with more, each
// line becomes a card.
pub view Comparison(label: Str, corner: Str, headings: List<Text>, lines: List<Line>) {
  live columns = [data_table.column("name", corner, sortable: false)] + headings.map(heading => {
    data_table.column(heading, heading, sortable: false, numeric: true, has_data: false)
  })

  live table = data_table.table(lines, line => line.name, @columns)
  live has_long_figure = lines.any(line => line.cells.any(cell => is_long(cell)))

  <div class="comparison" class.stacked={@has_long_figure}>
    <data_table.Table table={@table} label={label} cards={headings.size > 2 or @has_long_figure}>
      view cell(line, field) {
        <span class={line.kind.name}>
          if headings.find(field) is some(at) { {line.cells.get(at) else ""} } else { {line.name} }
        </span>
      }
    </data_table.Table>
  </div>
}

// A third of a phone's width would break this number in two.
fn is_long(cell: Str) -> Bool { cell.cut(' ').0.size > "999,999,999".size }

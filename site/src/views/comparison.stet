import fields
import extra/data_table

// There's a cell for each column. A total stands out, and a part is set in under its whole.
pub data Line { name: Text, cells: List<Text>, kind: LineKind = :plain }
pub type LineKind = plain | total | part

pub Line is fields.Fields

// A table with a column for each design. It stays a table on a phone, so that they're side by side.
pub view Comparison(label: Str, corner: Str, headings: List<Text>, lines: List<Line>) {
  live columns = [data_table.column("name", corner, sortable: false, cell_class: "wrap")]
    + headings.map(heading => {
      data_table.column(heading, heading, sortable: false, numeric: true, has_data: false)
    })
  live table = data_table.table(lines, line => line.name, @columns)

  <div class="comparison">
    <data_table.Table table={@table} label={label} cards={false}>
      view cell(line, field) {
        <span class={line.kind.name}>
          if headings.find(field) is some(at) { {line.cells.get(at) else ""} } else { {line.name} }
        </span>
      }
    </data_table.Table>
  </div>
}

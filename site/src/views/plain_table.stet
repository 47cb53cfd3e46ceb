// A data table for a few rows whose order matters, such as the steps of a calculation.
import fields
import extra/data_table { Column, Query }

// The caller keeps the rows, and draws each cell from a row's position.
data Row { position: Size }
Row is fields.Fields

pub fn words(field: Str, label: Str) -> Column {
  data_table.column(field, label, cell_class: "wrap", has_data: false)
}

pub fn figures(field: Str, label: Str) -> Column {
  data_table.column(field, label, numeric: true, cell_class: "wrap", has_data: false)
}

pub view PlainTable(
  label: Str,
  size: Size,
  columns: [Column],
  cell: view(Size, Text),
  empty: Str = "",
  cards: Bool = false,
  ...div,
) {
  live rows = List.filled_by(size, position => Row { position })
  // With every row on one page, none is left undrawn as it would be in a long list.
  live table =
    data_table.table(@rows, row => "{row.position}", columns, Query { page_size: max(size, 1) })

  <div ...>
    <data_table.Table table={@table} label={label} empty={empty} cards={cards}>
      view cell(row, field) {
        if row.position < size { cell(row.position, field) }
      }
    </data_table.Table>
  </div>
}

// A table with a row for each dish: its name, and then some figures.
import fields
import extra/data_table

// A printed table can't be turned to its next page, so these have only one.
const every_row = data_table.Query { page_size: 0xffff_ffff }

// T has a field `name`, and `headings` gives each of its other fields to show, with a heading.
// `figure` draws one of those, from the row, the field and its value as plain text.
pub view DishTable<T: fields.Fields + Owned + Copy>(
  label: Str,
  rows: List<T>,
  id_of: fn(T) -> Int,
  headings: [(Str, Str)],
  empty: Str = "",
  name: view(T),
  figure: view(T, Text, Text) = view(_, _, plain) { "{plain}" },
) {
  live columns = [data_table.column("name", "Dish", sortable: false, cell_class: "wrap")]
    + headings.map(((field, heading)) => data_table.column(field, heading, sortable: false))
  live table = data_table.table(rows, row => "{id_of(row)}", @columns, every_row)

  <data_table.Table table={@table} label={label} empty={empty} cards={false}>
    view cell(row, field) {
      if field == "name" { name(row) } else { figure(row, field, @table.cell_text(row, field)) }
    }
  </data_table.Table>
}

// A data table that shows all its rows at once, since a nursery has tens of them and prints them.
import fields { Fields }
import extra/data_table { Column, Query }

pub view WholeTable<T: Fields + Owned + Copy>(
  rows: List<T>,
  id_of: fn(T) -> Text,
  columns: [Column],
  label: Str,
  empty: Str = "",
  cards: Bool = true,
  cell: view(T, Text),
) {
  var query = Query { page_size: 10_000 }
  live table = data_table.table(rows, row => id_of(row), columns, @query, on.query: @query = value)

  <data_table.Table table={@table} label={label} empty={empty} cards={cards} cell={cell}/>
}

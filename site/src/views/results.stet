// A data table that has buttons for its pages only if it needs them.
import fields
import extra/data_table

pub view Results<T: fields.Fields + Owned + Copy>(
  table: data_table.table<T>,
  label: Str,
  empty: Str = "",
  cell: view(T, Text),
) {
  <data_table.Table table={table} label={label} empty={empty} cell={cell}/>
  if table.page_count > 1 { <data_table.Footer table={table}/> }
}

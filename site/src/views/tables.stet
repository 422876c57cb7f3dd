// What the tables share whose rows are in the order that they're run.
import extra/data_table { Column, Query }

// Every row has to reach the paper.
pub const all_rows = Query { page_size: 1_000_000 }

pub fn fixed_column(field: Str, label: Str) -> Column {
  data_table.column(field, label, sortable: false)
}

pub fn wrapping_column(field: Str, label: Str) -> Column {
  data_table.column(field, label, sortable: false, cell_class: "wrap")
}

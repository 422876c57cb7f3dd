// A batch's lists. Its cycles and replacements can run to thousands, so except on paper those are
// in pages.
import extra/data_table { Query }
import ../rules/batch { Batch }
import ../rules/batch_rows
import ../rules/durations { clock }
import ../state/plan
import ./symbols
import ./tables { all_rows, fixed_column, wrapping_column }

const rows_in_a_page = Query {}.page_size

// With no query, a table keeps track of its own page.
fn query_for(is_printed: Bool) -> Query? {
  if is_printed { all_rows } else { none }
}

// A long list keeps its footer even when it all fits, so that its pages can be made shorter again.
fn has_footer(rows: Size, pages: Size, is_printed: Bool) -> Bool {
  pages > 1 or (rows > rows_in_a_page and not is_printed)
}

pub view CycleTable(batch: Batch, is_printed: Bool = false) {
  live rows = batch_rows.cycle_rows(plan.job, batch)
  live columns = [
    fixed_column("number", "Cycle"), fixed_column("start", "Start"), fixed_column("load", "Load"),
    fixed_column("parts", "Parts"), wrapping_column("clamping", "Clamping"),
  ]
  live table =
    data_table.table(@rows, row => "{row.number}", @columns, query: query_for(is_printed))

  <data_table.Table
    table={@table}
    label="Cycles"
    empty="There are no cuts yet."
    cards={false}
    class="cycles"
  >
    view cell(row, field) {
      if field == "start" { "{clock(row.start)}" } else { "{@table.cell_text(row, field)}" }
    }
  </data_table.Table>
  if has_footer(@rows.size, @table.page_count, is_printed) {
    <data_table.Footer table={@table} label="Pages of cycles"/>
  }
}

pub view ReplacementTable(batch: Batch, is_printed: Bool = false) {
  live rows = batch_rows.replacement_rows(plan.job, batch)
  live columns = [
    fixed_column("cycle", "Cycle"), wrapping_column("tool", "Tool"),
    wrapping_column("cut", "Before"), fixed_column("part", "Part"), fixed_column("step", "Step"),
  ]
  live table =
    data_table.table(@rows, row => "{row.part} {row.step}", @columns, query: query_for(is_printed))

  <data_table.Table
    table={@table}
    label="Worn tools to replace"
    empty="No tool has to be replaced."
    cards={false}
    class="replacements"
  />
  if has_footer(@rows.size, @table.page_count, is_printed) {
    <data_table.Footer table={@table} label="Pages of worn tools"/>
  }
}

pub view DrawTable(batch: Batch) {
  live rows = batch_rows.draw_rows(plan.job, batch)
  live columns = [wrapping_column("tool", "Tool"), fixed_column("count", "Draw")]
  live table = data_table.table(@rows, row => "{row.id}", @columns, query: all_rows)

  <data_table.Table
    table={@table}
    label="Tools to draw"
    empty="No tool is used yet."
    cards={false}
    class="draws"
  >
    view cell(row, field) {
      if field == "tool" {
        <span class="swatch" data-tint={symbols.tint(row.id)}></span>
        " {row.tool}"
      } else {
        "{row.count}"
      }
    }
  </data_table.Table>
}

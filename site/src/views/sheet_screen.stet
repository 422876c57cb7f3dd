// The setup sheet, which is laid out for paper.
import extra/data_table
import ../rules/clamping_order { is_after }
import ../rules/durations { clock }
import ../rules/job { Clamping }
import ../rules/loads { Loads, by_size }
import ../rules/nesting
import ../rules/sheet { StepRow }
import ../rules/wording
import ../state/plan
import ../state/production
import ./batch_lists { CycleTable, DrawTable, ReplacementTable }
import ./scene { SeatedPart }
import ./symbols
import ./tables { all_rows, fixed_column, wrapping_column }

pub view SheetScreen() {
  <article class="sheet panel light" aria-label="Setup sheet">
    <TitleBlock/>
    if production.is_on_sheet { <BatchBlock/> }
    if not plan.flagged.is_empty() { <Warnings/> }
    <div class="equipment">
      <div>
        <h3>"Clampings"</h3>
        for clamping in plan.job.clampings
            if plan.job.cuts.any(cut => cut.clamping == clamping.id) {
          <ClampingNote clamping={clamping}/>
        }
      </div>
      <div><h3>"Tools"</h3><ToolTable/></div>
    </div>
    for loads in by_size(plan.job) { <Sequence loads={loads}/> }
    if production.is_on_sheet and production.chosen is some(chosen) {
      <h3>"Tools to draw for the batch"</h3>
      <DrawTable batch={chosen}/>
      <h3>"Cycles"</h3>
      <CycleTable batch={chosen} is_printed/>
      <h3>"Worn tools to replace"</h3>
      <ReplacementTable batch={chosen} is_printed/>
    }
  </article>
}

view TitleBlock() {
  <dl class="title-block">
    <div class="title"><dt>"Setup sheet"</dt><dd>{plan.job.name}</dd></div>
    <div class="nesting"><dt>"Nesting"</dt><dd>{nesting.describe(plan.grouping.nesting)}</dd></div>
    <div><dt>"Parts"</dt><dd>"{plan.job.parts}"</dd></div>
    <div><dt>"Run time"</dt><dd>{clock(plan.seconds)}</dd></div>
    <div><dt>"Tool changes"</dt><dd>"{plan.schedule.times(:tool_change)}"</dd></div>
    <div><dt>"Rotations"</dt><dd>"{plan.schedule.times(:rotation)}"</dd></div>
    <div><dt>"Set up by"</dt><dd></dd></div>
    <div><dt>"Date"</dt><dd></dd></div>
  </dl>
}

view BatchBlock() {
  <dl class="title-block batch-block">
    <div><dt>"Quantity"</dt><dd>"{plan.job.batch_size()}"</dd></div>
    <div><dt>"Way"</dt><dd>{production.way.label}</dd></div>
    <div>
      <dt>"Batch total"</dt>
      <dd>
        if production.chosen is some(chosen) {
          {clock(chosen.total())}
        } else {
          "None, as a cut is longer than its tool's life"
        }
      </dd>
    </div>
  </dl>
  <p class="scope">
    "The parts, run time, tool changes, rotations and the Tools table are for one full load, without wear. "
    if plan.job.batch_size() < plan.job.parts { "This batch has no full load. " }
    "The batch total, the tools to draw, the cycles and the worn tools are for the whole batch."
  </p>
}

view Warnings() {
  <div class="warnings">
    <strong>"Do not run this sequence"</strong>
    <ul>
      for i, problem in plan.flagged key i { <li>{wording.explain(plan.job, problem)}</li> }
    </ul>
    if not plan.circle.is_empty() {
      <b>"These cuts wait for each other in a circle:"</b>
      <ol class="circle">
        for wait in plan.circle key wait.cut.id { <li>{wording.explain_wait(plan.job, wait)}</li> }
      </ol>
    }
  </div>
}

view ClampingNote(clamping: Clamping) {
  // Indirect waits are spelled out, since the clamping in between may be empty and so not shown.
  live awaited =
    plan.job.clampings.filter(other => is_after(plan.job.clampings, clamping.id, other.id))

  <div class="clamping">
    <SeatedPart seating={clamping.seating}/>
    <div>
      <strong>{clamping.name}</strong>
      <p>"{wording.seating(clamping.seating)}. {wording.grip(plan.job, clamping)}."</p>
      <p>"Reaches {wording.reach(clamping.seating)}."</p>
      if not @awaited.is_empty() {
        <p>"Comes after {@awaited.map(other => "“{other.name}”").join(", ")}."</p>
      }
    </div>
  </div>
}

view ToolTable() {
  live rows = sheet.tool_rows(plan.job, plan.schedule)
  live columns = [
    fixed_column("label", "Tool"),
    fixed_column("cuts", "Cuts"),
    fixed_column("times_in_spindle", "Times in spindle"),
    fixed_column("seconds", "In cut"),
  ]
  live table = data_table.table(@rows, row => "{row.id}", @columns, query: all_rows)

  <data_table.Table
    table={@table}
    label="Tools"
    empty="No tool is used yet."
    cards={false}
    class="tools"
  >
    view cell(row, field) {
      match field {
        "label" => {
          <span class="swatch" data-tint={symbols.tint(row.id)}></span>
          " {row.label}"
        }
        "seconds" => "{clock(row.seconds)}"
        else => "{@table.cell_text(row, field)}"
      }
    }
  </data_table.Table>
}

view Sequence(loads: Loads) {
  <h3 class="sequence">"Sequence for {wording.loads_and_parts(plan.job, loads)}"</h3>
  if loads.places < plan.job.parts {
    <p class="scope">
      "It skips the steps of its empty places, and the rest keep their numbers. It's timed from 0:00, without wear."
    </p>
  } else if loads.last > loads.first {
    <p class="scope">
      "Its part numbers are load 1's, and go up by {plan.job.parts} with each load. Each load is timed from 0:00, without wear."
    </p>
  }
  <StepTable loads={loads}/>
}

view StepTable(loads: Loads) {
  live rows = sheet.step_rows(plan.job, plan.schedule.steps, loads)
  live columns = [
    fixed_column("number", "Step"),
    fixed_column("start", "From"),
    data_table.column("before", "First", cell_class: "wrap", has_data: false),
    wrapping_column("cut", "Then cut"),
    fixed_column("part", "Part"),
    fixed_column("tool", "Tool"),
    fixed_column("position", "Table"),
    fixed_column("seconds", "In cut"),
    data_table.column("done", "Done", has_data: false),
  ]
  live table = data_table.table(@rows, row => "{row.number}", @columns, query: all_rows)

  <data_table.Table
    table={@table}
    label="Steps"
    empty="There are no cuts yet."
    cards={false}
    class="steps"
  >
    view cell(row, field) {
      match field {
        "start" => "{clock(row.start)}"
        "before" => for i, words in row.instructions key i { <b>{words}</b> }
        "cut" => <CutCell row={row}/>
        "seconds" => "{clock(row.seconds)}"
        "done" => <span class="tick-box"></span>
        else => "{@table.cell_text(row, field)}"
      }
    }
  </data_table.Table>
}

view CutCell(row: StepRow) {
  {row.cut}
  if not row.removes.is_empty() { <em>" (removes {row.removes})"</em> }
  if row.frees_part {
    <b>"Part {row.part} is now loose. Lift it off before the table turns."</b>
  }
  if plan.problems_by_step.get(row.number - 1)?.first() is some(problem) {
    <b class="flag">"⚠ {wording.headline(problem)}"</b>
  }
}

import ../rules/sample_jobs
import ../rules/sequences

const old_download: [u8] = embed "bracket_before_clamping_order.json"

fn why_refused(text: Str) -> Text {
  _ = from_file(text) catch error { return "{error}" }
  "It was accepted."
}

test "a file is refused if any one of its names is unknown, and the reason has that name" {
  worn = sample_jobs.with_life(Job { ..examples.hinge_bracket(), quantity: 10 }, 5, 90)
  ticked = sample_jobs.ticked(examples.hinge_bracket(), [7])
  written = starting_from(each(examples.hinge_bracket(), examples.faulty_clip(), worn, ticked))
  text = json.encode(written)
  expect from_file(text) == written

  // Each piece but the last ends in a name.
  pieces = text.split_text(`":`).map(piece => Text(piece))
  for at in 0..pieces.size - 1 {
    (start, some(name)) = pieces[at].cut_last('"') else panic("this isn't a name")
    for wrong in ["{name}x", "mes étapes"] {
      var changed = copy pieces
      changed[at] = "{start}\"{wrong}"
      expect why_refused(changed.join(`":`)).contains(wrong)
    }
  }
}

test "a file is refused if a second list of waits would replace the first" {
  text = json.encode(starting_from(examples.hinge_bracket()))
  expect why_refused(text.replace(`"after":[8]`, `"after":[8],"after":[]`)).contains("after")
}

test "a bracket from before clampings had an order opens with none, and with the same times" {
  opened = from_file(old_download.utf8_lossy()).job
  expect opened == sample_jobs.unordered_bracket()
  expect sequences.usual_and_best_times(opened) == ["58:42", "48:30", "40:51"]
  expect sequences.usual_and_best_times(examples.hinge_bracket()) == ["58:42", "48:30", "40:51"]
}

test "a file is refused if a tool's life is out of range" {
  text = json.encode(starting_from(sample_jobs.with_life(examples.hinge_bracket(), 5, 90)))
  for life in [1, 86_400] {
    expect from_file(text.replace(`"life":90`, "\"life\":{life}")).job.tool(5).life == life
  }

  for life in ["0", "-1", "86401", "1.5"] {
    expect why_refused(text.replace(`"life":90`, "\"life\":{life}")).contains("life")
  }
}

test "a file is refused if its quantity is out of range" {
  text = json.encode(starting_from(Job { ..examples.hinge_bracket(), quantity: 10 }))
  for quantity in [1, 500] {
    expect from_file(text.replace(`"quantity":10`, "\"quantity\":{quantity}")).job.quantity
      == quantity
  }

  for quantity in ["0", "501", "2.5"] {
    expect why_refused(text.replace(`"quantity":10`, "\"quantity\":{quantity}"))
      .contains("quantity")
  }
}

test "a bracket from before batches opens with the defaults" {
  text = json.encode(starting_from(examples.hinge_bracket()))
  older = text.replace(`,"replacement":120`, "").replace(`,"way":"load_by_load"`, "")
  for name in ["replacement", "way", "quantity", "life"] { expect not older.contains(name) }
  expect from_file(older) == starting_from(examples.hinge_bracket())
  for opened in [from_file(older), from_file(old_download.utf8_lossy())] {
    expect opened.way == :load_by_load and opened.job.machine.replacement == 120
    expect opened.job.quantity is none and opened.job.tools.all(tool => tool.life is none)
  }
}

test "a bracket from before cuts could run last opens with nothing ticked" {
  text = json.encode(starting_from(examples.hinge_bracket()))
  older = text.replace(`,"runs_last":false`, "")
  expect older != text and not older.contains("runs_last")
  expect from_file(older) == starting_from(examples.hinge_bracket())
  expect not from_file(old_download.utf8_lossy()).job.cuts.any(cut => cut.runs_last)
}

test "a file is refused if its way is unknown, or its time for a replacement is out of range" {
  text = json.encode(starting_from(examples.hinge_bracket()))
  expect why_refused(text.replace("load_by_load", "all_at_once")).contains("way")
  for seconds in ["-1", "86401"] {
    expect why_refused(text.replace(`"replacement":120`, "\"replacement\":{seconds}"))
      .contains("replacement")
  }
}

// Starts another job, and carries jobs in and out as files.
import browser
import json
import widgets/dialog
import widgets/toasts
import ../rules/examples
import ../rules/job { Job }
import ./document { Document }
import ./playhead
import ./screens

// The job as it was last opened or downloaded, which can be replaced without losing anything.
var on_file: Job? = none

pub action start(job: Job) {
  skip if running

  await replace_with(document.starting_from(job))
}

pub action open(file: File) {
  queue if running

  text = await Files.read_text(file) else ""
  opened = document.from_file(text) catch error {
    return toasts.show(
      "That file isn't a job that this page can open: {error}",
      kind: :error,
      duration: 12s,
    )
  }

  await replace_with(opened)
}

fn replace_with(next: Document) {
  if has_unsaved_work() {
    detail = "This browser keeps one job at a time. To keep this one, cancel and download it first."
    title = "Replace “{document.current.job.name}”?"
    if not await dialog.confirm(title, detail: detail, accept: "Replace", is_destructive: true) {
      return
    }
  }

  playhead.rewind()
  document.set(next)
  @on_file = next.job
  screens.show(:plan)
}

fn has_unsaved_work() -> Bool {
  shown = document.current.job
  @on_file != shown
    and not [examples.hinge_bracket(), examples.faulty_clip(), examples.blank()].has(shown)
}

pub fn download() {
  text = json.pretty(json.encode(document.current))
  Files.download(File([text], "{document.current.job.name}.json"))
  @on_file = document.current.job
}

// The job, its grouping and the way that its batch is run, which are saved in the browser. Every
// change can be undone.
import json { Json }
import storage
import extra/undo
import ../rules/examples
import ../rules/job { Job, Tool }
import ../rules/loads { Way }
import ../rules/nesting { Grouping }

pub data Document is Json { job: Job, grouping: Grouping, way: Way = :load_by_load }

// A job opens halfway between the two usual ways of working, so there's a saving to see and a
// larger one to find.
pub fn starting_from(job: Job) -> Document {
  Document { job, grouping: Grouping { nesting: [:clamping, :part, :position, :tool] } }
}

pub data UnknownName { name: Text }

UnknownName is Shown {
  fn text(self) -> LogLine { "it has the unknown name “{@name}”." }
}

// An unknown name could be a misspelled "after", whose waits would be lost. json.decode_strict
// refuses such names too, but only says which it was if that's close to a known one.
pub fn from_file(text: Str) -> Document {
  model = json.parse(json.encode(with_every_name()))

  // A repeated name is left for `decode` to refuse, since that says where it is.
  given = json.parse_with(text, json.Options { allow_duplicates: true })
  refuse_unknown_names(given.root(), model.root())
  json.decode<Document>(text)
}

// A setting that's blank isn't written, so this has none that is.
fn with_every_name() -> Document {
  bracket = examples.hinge_bracket()
  tools = bracket.tools.map(tool => Tool { ..tool, life: 1 })
  starting_from(Job { ..bracket, quantity: 1, tools })
}

// The model has every name that's known, in the first item of each of its lists.
fn refuse_unknown_names(given: json.Node, model: json.Node) fails UnknownName {
  match given.value() {
    :object(members) => for member in members {
      known = model.get(member.name) else fail UnknownName { name: member.name }
      refuse_unknown_names(member.value, known)
    }
    :list(items) => for item in items { refuse_unknown_names(item, model.item(0)) }
    else => {}
  }
}

var history = undo.History<Document>.new(max_steps: 200)

live slot = storage.slot(
  "document",
  starting_from(examples.hinge_bracket()),
  on.outside_change: @history.clear(),
)

pub live current = @slot.value
pub live is_unreadable = @slot.is_unreadable
pub live can_undo = @history.can_undo()
pub live can_redo = @history.can_redo()

pub fn set(next: Document) {
  if next == @current { return }
  @history.record(@current)
  @slot.set(next)
}

pub fn set_job(next: Job) { set(Document { ..@current, job: next }) }

pub fn set_grouping(next: Grouping) { set(Document { ..@current, grouping: next }) }

pub fn set_way(next: Way) { set(Document { ..@current, way: next }) }

// One Undo takes back both.
pub fn set_grouping_and_way(grouping: Grouping, way: Way) {
  set(Document { ..@current, grouping, way })
}

pub fn step_back() {
  var document = copy @current
  if @history.undo(edit document) { @slot.set(document) }
}

pub fn step_forward() {
  var document = copy @current
  if @history.redo(edit document) { @slot.set(document) }
}

// The steps that Undo and Redo go through. This only keeps their order, and changes no book.
import extra/undo
import ./rules/step { Step }

// `latest` is the step that Undo would take back, and `others` has those before and after it.
pub type History { latest: Step?, others: undo.History<Step?> }

pub fn History.new() -> History {
  History { latest: none, others: undo.History<Step?>.new(max_steps: 100) }
}

pub fn History.can_undo(self) -> Bool { @others.can_undo() }

pub fn History.can_redo(self) -> Bool { @others.can_redo() }

pub fn History.record(edit self, take made: Step) {
  if not made.changes_nothing() { @others.record(replace(edit @latest, made)) }
}

// Returns the step to undo.
pub fn History.go_back(edit self) -> Step? {
  undone = copy @latest
  if @others.undo(edit @latest) { undone } else { none }
}

// Returns the step to redo.
pub fn History.go_forward(edit self) -> Step? {
  if @others.redo(edit @latest) { @latest } else { none }
}

pub fn History.clear(edit self) { @others.clear() }

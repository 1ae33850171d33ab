// The sketch that's open, and its history.
import extra/undo
import ./rules/examples
import ./rules/sketch { Sketch }

var kept = examples.first()

// A gesture that's under way shows a draft, which becomes one step of the history when it ends.
var draft: Sketch? = none
var history = undo.History<Sketch>.new()

pub live current = @draft else @kept
pub live solution = @current.solve()
pub live is_previewing = @draft is not none
pub live can_undo = @history.can_undo() or @current != @kept
pub live can_redo = @history.can_redo()

pub fn preview(next: Sketch) { @draft = next }

pub fn cancel_preview() { @draft = none }

pub fn keep_preview() { change(@current) }

pub fn change(next: Sketch) {
  if next != @kept {
    @history.record(@kept)
    @kept = next
  }

  @draft = none
}

pub fn step_back() {
  keep_preview()
  @history.undo(edit @kept)
}

pub fn step_forward() {
  keep_preview()
  @history.redo(edit @kept)
}

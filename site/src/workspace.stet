// The sketch that's open, and its history.
import extra/undo
import ./rules/examples
import ./rules/sketch { Sketch, Wording }

var kept = examples.coffee()

// A gesture that's under way shows a draft, which becomes one step of the history when it ends.
var draft: Sketch? = none
var history = undo.History<Sketch>.new()
var is_rewording = false

pub live current = @draft else @kept
pub live solution = @current.solve()
pub live is_previewing = @draft is not none
pub live can_undo = @history.can_undo() or @current != @kept
pub live can_redo = @history.can_redo()

pub fn preview(next: Sketch) { @draft = next }

pub fn cancel_preview() { @draft = none }

pub fn keep_preview() { change(@current) }

pub fn change(next: Sketch) {
  if next != @kept {
    @history.record(@kept)
    @kept = next
  }

  @draft = none
  @is_rewording = false
}

// A run of changes to the wording, such as each key of a title, is one step.
pub fn reword(wording: Wording) {
  next = @current.with_wording(wording)
  if next == @current { return }
  if @is_rewording { @kept = next }
  change(next)
  @is_rewording = true
}

pub fn step_back() {
  keep_preview()
  @history.undo(edit @kept)
}

pub fn step_forward() {
  keep_preview()
  @history.redo(edit @kept)
}

// The exam's Undo and Redo, which are apart from the sketch's, so that undoing a sketch never
// changes the exam.
//
// Each change closes one exam and opens another, and this file says where the closed one is listed.
// An edit doesn't list it, and a replacement lists it first. Undo puts it back where it came from,
// and Redo does as the step did.
import extra/undo
import ./exam_store
import ./rules/earlier_exams { Place }
import ./rules/exam { Exam }
import ./version_finder

// Where a step put the exam that it closed, and where it found the one that it opened.
data Places { closed: Place = :unlisted, opened: Place = :unlisted }

// `exam` is the one that the step opened.
data Step { exam: Exam, places: Places }

var history = undo.History<Step>.new()
var latest_places = Places {}
var is_retitling = false

pub live can_undo = @history.can_undo()
pub live can_redo = @history.can_redo()

pub fn record_edit(next: Exam) { record(next, :unlisted) }

// Returns false if that changed nothing.
pub fn record_replacement(next: Exam) -> Bool { record(next, :first) }

// A run of keys in the title is one step.
pub fn record_retitling(next: Exam) {
  if @is_retitling {
    // If the title matched a listed exam's partway through, that exam goes back.
    go_to(step_to(next, :unlisted), @latest_places.opened)
  } else {
    record_edit(next)
  }

  @is_retitling = true
}

pub fn step_back() {
  // A swap that came after this would wipe out Redo.
  version_finder.stop_looking()
  exam_store.catch_up()
  var step = latest_step()
  if @history.undo(edit step) and not go_to(step, @latest_places.opened) {
    @history.redo(edit step)
  }

  @is_retitling = false
}

pub fn step_forward() {
  version_finder.stop_looking()
  exam_store.catch_up()
  var step = latest_step()
  if @history.redo(edit step) and not go_to(step, step.places.closed) { @history.undo(edit step) }
  @is_retitling = false
}

pub fn clear() {
  @history.clear()
  @is_retitling = false
}

fn record(next: Exam, closed_place: Place) -> ignorable Bool {
  @is_retitling = false
  before = latest_step()
  if next == before.exam or not go_to(step_to(next, closed_place), closed_place) { return false }
  @history.record(before)
  true
}

fn latest_step() -> Step { Step { exam: exam_store.current, places: @latest_places } }

fn step_to(next: Exam, closed_place: Place) -> Step {
  Step { exam: next, places: Places { closed: closed_place, opened: exam_store.place_of(next) } }
}

// Returns false if the browser has no room, and then nothing has changed.
fn go_to(step: Step, closed_place: Place) -> ignorable Bool {
  if not exam_store.save(step.exam, closed_place) { return false }
  @latest_places = step.places
  true
}

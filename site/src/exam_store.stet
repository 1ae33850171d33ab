// The open exam and the list of earlier ones, which the browser saves apart.
import storage
import widgets/toasts
import ./exam_history
import ./rules/earlier_exams { EarlierExams, Place }
import ./rules/exam { Exam }
import ./slots

const exam_key = "exam"
const earlier_key = "exams"

// Once another tab has changed either, Undo here would erase its work.
live saved = storage.slot(exam_key, Exam(), on.outside_change: exam_history.clear())

// Undo lasts only as long as its tab, and so can't be counted on to bring back a replaced exam.
live saved_earlier =
  storage.slot(earlier_key, EarlierExams(), on.outside_change: exam_history.clear())

pub live current = @saved.value

// The saved list can have the open exam in it. The list is saved first, so another tab may hear of
// it before the new exam, and the second save may fail.
pub live earlier = @saved_earlier.value.exams.filter(it => it != @current)

pub fn place_of(exam: Exam) -> Place { @saved_earlier.value.place_of(exam) }

// A tab that was frozen may have missed another's changes.
pub fn catch_up() {
  @saved.read_again()
  @saved_earlier.read_again()
}

// Makes an exam the open one, and puts the one that it closes at that place in the list. This
// refuses, and returns false, if a failed save would leave a saved exam in neither. It's for
// exam_history to call, so that Undo knows of each change.
pub fn save(opened: Exam, closed_place: Place) -> Bool {
  (closed, before) = (copy @current, copy @saved_earlier.value)
  after = before.exchanged(opened, closed, closed_place)
  if after != before { @saved_earlier.set(after) }

  // If no exam is saved, there's none to lose. To refuse then would keep every link from opening in
  // a browser that can't save at all.
  if after.exams.has(closed) and @saved_earlier.has_failed and has_saved_exam() {
    @saved_earlier.set(before)
    return refuse()
  }

  @saved.set(opened)
  if before.exams.has(opened) and @saved.has_failed and not @saved_earlier.has_failed {
    // The list goes first, while it still has the room that it gave up.
    @saved_earlier.set(before)
    @saved.set(closed)
    return refuse()
  }

  true
}

fn has_saved_exam() -> Bool { Storage.get(:local, exam_key) is not none }

fn refuse() -> Bool {
  toasts.show("This browser has no room to keep both exams, so the open one stays.", kind: :warning)
  false
}

pub fn forget_current() {
  @saved.set(Exam())
  erase(exam_key)
}

pub fn forget_earlier() {
  @saved_earlier.set(EarlierExams())
  erase(earlier_key)
}

// Other tabs hear a slot's key go even if it was empty already, and so clear their history too.
fn erase(key: Str) {
  _ = Storage.set(:local, key, none)
  slots.erase_hidden_copies(key)
  exam_history.clear()
}

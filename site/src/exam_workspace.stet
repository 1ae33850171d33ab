// The exam, which the browser saves, and its history. That's apart from the sketch's, so that
// undoing a sketch never changes the exam.
import router
import storage
import extra/undo
import widgets/dialog
import widgets/toasts
import ./rules/blanks { Blank }
import ./rules/earlier_exams { EarlierExams, Newer }
import ./rules/exam { Exam, Press, VersionCount, max_questions }
import ./rules/exam_link
import ./rules/question { Marks, Question, Refusal, starting_marks }
import ./rules/sketch { Sketch }
import ./rules/versions { Versions }
import ./screens
import ./version_finder
import ./workspace

live saved = storage.slot("exam", Exam(), on.outside_change: forget_history())

// Undo lasts only as long as its tab, and so can't be counted on to bring back a replaced exam.
live saved_earlier = storage.slot("exams", EarlierExams(), on.outside_change: forget_history())

// How an exam came to be the open one, which tells Undo and Redo what to do to the list.
// If it was taken from the list, `was_behind` marks its place.
data Arrival { is_replacement: Bool = false, was_behind: Newer? = none }

data Step { exam: Exam, arrival: Arrival }

var history = undo.History<Step>.new()
var arrival = Arrival {}
var is_retitling = false
var viewed_id: Int? = none

pub live current = @saved.value
pub live earlier = @saved_earlier.value.exams.filter(it => it != @current)
pub live can_undo = @history.can_undo()
pub live can_redo = @history.can_redo()

// The position of the question that's showing, which is the first until she picks one.
pub live viewed = @current.questions.find_where(it => it.id == @viewed_id) else 0

pub fn view_question(id: Int) { @viewed_id = id }

// A tab that was frozen may have missed another's changes.
fn catch_up() {
  @saved.read_again()
  @saved_earlier.read_again()
}

// Makes an exam the open one, and lists the one before if it's given a place. The two are saved
// apart, so this refuses if a failed save would leave a saved exam in neither.
fn arrive_at(step: Step, place: Newer?) -> ignorable Bool {
  (closed, before) = (copy @current, copy @saved_earlier.value)
  after = before.exchanged(step.exam, closed, place)
  if after != before { @saved_earlier.set(after) }
  if after.exams.has(closed) and @saved_earlier.has_failed and has_saved_exam() {
    @saved_earlier.set(before)
    return refuse()
  }

  @saved.set(step.exam)
  if before.exams.has(step.exam) and @saved.has_failed and not @saved_earlier.has_failed {
    // The list goes first, while it still has the room that it gave up.
    @saved_earlier.set(before)
    @saved.set(closed)
    return refuse()
  }

  @arrival = step.arrival
  true
}

fn has_saved_exam() -> Bool { Storage.get(:local, "exam") is not none }

fn refuse() -> Bool {
  toasts.show("This browser has no room to keep both exams, so the open one stays.", kind: :warning)
  false
}

fn current_step() -> Step { Step { exam: @current, arrival: @arrival } }

fn step_to(next: Exam, is_replacement: Bool = false) -> Step {
  Step {
    exam: next,
    arrival: Arrival { is_replacement, was_behind: @saved_earlier.value.newer_than(next) },
  }
}

fn advance(step: Step) -> Bool {
  arrive_at(step, if step.arrival.is_replacement { some([]) } else { none })
}

// Returns false if that changed nothing.
fn record(step: Step) -> ignorable Bool {
  @is_retitling = false
  before = current_step()
  if step.exam == before.exam or not advance(step) { return false }
  @history.record(before)
  true
}

// Makes a change as one step of the history, or else says why it can't be made.
fn change(make_change: fn(edit Exam) fails Refusal) -> ignorable Bool {
  catch_up()
  var next = copy @current
  make_change(edit next) catch refusal {
    toasts.show(explain(refusal), kind: :warning)
    return false
  }

  record(step_to(next))
  true
}

// Puts a whole exam in place of the one that's open. Returns false if that changed nothing.
fn open(next: Exam) -> ignorable Bool {
  version_finder.stop_looking()
  catch_up()
  record(step_to(next, is_replacement: true))
}

pub fn open_earlier(listed: Exam) {
  catch_up()
  if @earlier.has(listed) and open(listed) { Window.scroll_to("top") }
}

fn explain(refusal: Refusal) -> Text {
  rule = "Only a figure that's ready can go in the exam."
  match refusal {
    :not_ready(:no_trade) => "{rule} This one has no free-market trade."
    :not_ready(:runs_off) => "{rule} This one runs off the curves, so try Tidy up."
    :not_ready(:awkward | :ready) => "{rule} This one is awkward, so try Tidy up."
    :exam_is_full => "An exam can have {max_questions} questions. Remove one to add this."
    :no_answer => "That blank has no answer, so it can't be asked."
    :only_part => "A question needs at least one part. Choose another before you take this away."
  }
}

fn revise(id: Int, revised: fn(Question) -> Question fails Refusal) -> ignorable Bool {
  view_question(id)
  change(it => if it.position_of(id) is some(at) { it.update(revised(it.questions[at])) })
}

pub fn add_open_sketch() {
  sketch = copy workspace.current
  if change(it => it.add(sketch)) {
    @viewed_id = @current.questions.last()?.id
    toasts.show("Added to the exam as question {@current.questions.size}.", kind: :success)
  }
}

pub fn replace_with_open_sketch(id: Int) {
  (sketch, before) = (copy workspace.current, copy @current)
  if not revise(id, it => it.replaced(sketch)) { return }
  toasts.show(
    if @current == before {
      "That question is already the open sketch."
    } else {
      "The question is replaced. Undo brings back the one before."
    }
  )
}

pub fn remove(id: Int) {
  change(it => it.remove(id))
  toasts.show("The question is removed. Undo brings it back.")
}

pub fn move(id: Int, to: Size) { change(it => it.move(id, to)) }

// She may be viewing another question by now, so this doesn't turn back to the one that changes.
pub fn swap(press: Press, sketch: Sketch, found: [Versions]) {
  change(it => it.swap(press, sketch, found))
}

pub fn set_version_count(count: VersionCount) { change(it => it.set_version_count(count)) }

pub fn choose(id: Int, blank: Blank, is_asked: Bool) {
  revise(id, it => if is_asked {
    it.asking(blank, starting_marks(blank))
  } else {
    it.without(blank)
  })
}

pub fn set_marks(id: Int, blank: Blank, typed: Str) {
  marks = Marks.of(typed.trim().to_int() else 0)
    else return toasts.show("Marks are a whole number from 1 to 9.", kind: :warning)
  revise(id, it => it.asking(blank, marks))
}

// A run of keys in the title is one step.
pub fn retitle(title: Str) {
  catch_up()
  if title == @current.title { return }
  var next = copy @current
  next.retitle(title)

  // If the title matched a listed exam's partway through, that exam goes back.
  if @is_retitling { arrive_at(step_to(next), @arrival.was_behind) } else { record(step_to(next)) }
  @is_retitling = true
}

pub fn step_back() {
  // A swap that came after this would wipe out Redo.
  version_finder.stop_looking()
  catch_up()
  var step = current_step()
  if @history.undo(edit step) and not arrive_at(step, @arrival.was_behind) {
    @history.redo(edit step)
  }

  @is_retitling = false
}

pub fn step_forward() {
  version_finder.stop_looking()
  catch_up()
  var step = current_step()
  if @history.redo(edit step) and not advance(step) { @history.undo(edit step) }
  @is_retitling = false
}

pub action ask_to_forget() {
  skip if running

  is_sure = await dialog.confirm(
    "Forget this exam?",
    detail: "It's removed for good, in every tab. Any earlier exams stay. The open sketch stays, "
      + "and so do those listed under Examples, even if they were questions.",
    accept: "Forget it",
    decline: "Keep it",
    is_destructive: true,
  )

  if is_sure { forget() }
}

fn forget() {
  @saved.set(Exam())
  erase("exam")
}

pub action ask_to_forget_earlier() {
  skip if running

  is_sure = await dialog.confirm(
    "Forget the earlier exams?",
    detail: "They're removed for good, in every tab. The open exam stays, but its Undo and Redo "
      + "are cleared.",
    accept: "Forget them",
    decline: "Keep them",
    is_destructive: true,
  )

  if is_sure {
    @saved_earlier.set(EarlierExams())
    erase("exams")
  }
}

// Other tabs hear a slot's key go even if it was empty already, and so drop their history too.
// A slot sets aside any text that it couldn't read in full.
fn erase(slot: Str) {
  for ending in ["", ".unread", ".replaced"] { _ = Storage.set(:local, "{slot}{ending}", none) }
  forget_history()
}

// Once another tab has changed the exam, Undo here would erase its work.
fn forget_history() {
  @history.clear()
  @is_retitling = false
}

task open_link {
  restart on router.fragment()

  if not router.fragment().starts_with(exam_link.prefix) { return }
  if exam_link.read(router.fragment()) is some(linked) {
    kept = if @current.questions.is_empty() { "" } else { ", which is kept under Earlier exams" }
    if open(linked) {
      toasts.show("This is the link's exam. Undo brings back the one before{kept}.")
    }

    screens.show(:exam)
  } else {
    toasts.show(
      "That link is damaged, or breaks the rules for an exam, so it wasn't opened.",
      kind: :warning,
    )
  }

  // Otherwise a reload would open the link again, over any changes made since.
  router.replace("/")
}

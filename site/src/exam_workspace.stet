// The exam, which the browser saves, and its history. That's apart from the sketch's, so that
// undoing a sketch never changes the exam.
import router
import storage
import extra/undo
import widgets/dialog
import widgets/toasts
import ./rules/blanks { Blank }
import ./rules/exam { Exam, Press, VersionCount, max_questions }
import ./rules/exam_link
import ./rules/question { Marks, Question, Refusal, starting_marks }
import ./rules/sketch { Sketch }
import ./rules/versions { Versions }
import ./screens
import ./version_finder
import ./workspace

live saved = storage.slot("exam", Exam(), on.outside_change: forget_history())

var history = undo.History<Exam>.new()
var is_retitling = false
var viewed_id: Int? = none

pub live current = @saved.value
pub live can_undo = @history.can_undo()
pub live can_redo = @history.can_redo()

// The position of the question that's showing, which is the first until she picks one.
pub live viewed = @current.questions.find_where(it => it.id == @viewed_id) else 0

pub fn view_question(id: Int) { @viewed_id = id }

// Makes a change as one step of the history, or else says why it can't be made.
fn change(make_change: fn(edit Exam) fails Refusal) -> ignorable Bool {
  @saved.read_again()
  var next = copy @current
  make_change(edit next) catch refusal {
    toasts.show(explain(refusal), kind: :warning)
    return false
  }

  if next != @current {
    @history.record(@current)
    @saved.set(next)
  }

  @is_retitling = false
  true
}

fn explain(refusal: Refusal) -> Text {
  rule = "Only a figure that's ready can go in the exam."
  match refusal {
    :not_ready(:no_trade) => "{rule} This one has no free-market trade."
    :not_ready(:runs_off) => "{rule} This one runs off the curves, so try Tidy up."
    :not_ready(:awkward | :ready) => "{rule} This one is awkward, so try Tidy up."
    :exam_is_full => "An exam can have {max_questions} questions. Remove one to add this."
    :no_answer => "That blank has no answer, so it can't be asked."
    :only_part => "A question needs at least one part. Choose another before you take this away."
  }
}

fn revise(id: Int, revised: fn(Question) -> Question fails Refusal) -> ignorable Bool {
  view_question(id)
  change(it => if it.position_of(id) is some(at) { it.update(revised(it.questions[at])) })
}

pub fn add_open_sketch() {
  sketch = copy workspace.current
  if change(it => it.add(sketch)) {
    @viewed_id = @current.questions.last()?.id
    toasts.show("Added to the exam as question {@current.questions.size}.", kind: :success)
  }
}

pub fn replace_with_open_sketch(id: Int) {
  (sketch, before) = (copy workspace.current, copy @current)
  if not revise(id, it => it.replaced(sketch)) { return }
  toasts.show(
    if @current == before {
      "That question is already the open sketch."
    } else {
      "The question is replaced. Undo brings back the one before."
    }
  )
}

pub fn remove(id: Int) {
  change(it => it.remove(id))
  toasts.show("The question is removed. Undo brings it back.")
}

pub fn move(id: Int, to: Size) { change(it => it.move(id, to)) }

// She may be viewing another question by now, so this doesn't turn back to the one that changes.
pub fn swap(press: Press, sketch: Sketch, found: [Versions]) {
  change(it => it.swap(press, sketch, found))
}

pub fn set_version_count(count: VersionCount) { change(it => it.set_version_count(count)) }

pub fn choose(id: Int, blank: Blank, is_asked: Bool) {
  revise(id, it => if is_asked {
    it.asking(blank, starting_marks(blank))
  } else {
    it.without(blank)
  })
}

pub fn set_marks(id: Int, blank: Blank, typed: Str) {
  marks = Marks.of(typed.trim().to_int() else 0)
    else return toasts.show("Marks are a whole number from 1 to 9.", kind: :warning)
  revise(id, it => it.asking(blank, marks))
}

// A run of keys in the title is one step.
pub fn retitle(title: Str) {
  if title == @current.title { return }
  if @is_retitling {
    @saved.change(it => it.retitle(title))
  } else {
    change(it => it.retitle(title))
  }

  @is_retitling = true
}

pub fn step_back() {
  // A swap that came after this would wipe out Redo.
  version_finder.stop_looking()
  @saved.read_again()
  var restored = copy @current
  if @history.undo(edit restored) { @saved.set(restored) }
  @is_retitling = false
}

pub fn step_forward() {
  version_finder.stop_looking()
  @saved.read_again()
  var restored = copy @current
  if @history.redo(edit restored) { @saved.set(restored) }
  @is_retitling = false
}

pub action ask_to_forget() {
  skip if running

  is_sure = await dialog.confirm(
    "Forget this exam?",
    detail: "It's removed for good, in every tab. The open sketch stays, and so do those listed "
      + "under Examples, even if they were questions.",
    accept: "Forget it",
    decline: "Keep it",
    is_destructive: true,
  )

  if is_sure { forget() }
}

fn forget() {
  @saved.set(Exam())

  // Other tabs hear the key go even if the exam was empty already, and so drop their history too.
  // A slot sets aside any text that it couldn't read in full.
  for key in ["exam", "exam.unread", "exam.replaced"] { _ = Storage.set(:local, key, none) }
  forget_history()
}

// Once another tab has changed the exam, Undo here would erase its work.
fn forget_history() {
  @history.clear()
  @is_retitling = false
}

task open_link {
  restart on router.fragment()

  if not router.fragment().starts_with(exam_link.prefix) { return }
  if exam_link.read(router.fragment()) is some(linked) {
    if linked != @current {
      toasts.show("This is the link's exam. Undo brings back the one before.")
    }

    version_finder.stop_looking()
    change(it => it = copy linked)
    screens.show(:exam)
  } else {
    toasts.show(
      "That link is damaged, or breaks the rules for an exam, so it wasn't opened.",
      kind: :warning,
    )
  }

  // Otherwise a reload would open the link again, over any changes made since.
  router.replace("/")
}

// The commands that edit the open exam, and which of its questions is showing.
import widgets/toasts
import ./exam_history
import ./exam_store
import ./rules/blanks { Blank }
import ./rules/exam { Exam, Press, VersionCount, max_questions }
import ./rules/question { Marks, Question, Refusal, starting_marks }
import ./rules/sketch { Sketch }
import ./rules/versions { Versions }
import ./workspace

var viewed_id: Int? = none

// The position of the question that's showing, which is the first until she picks one.
pub live viewed = exam_store.current.questions.find_where(it => it.id == @viewed_id) else 0

pub fn view_question(id: Int) { @viewed_id = id }

// Makes a change as one step of the history, or else says why it can't be made.
fn change(make_change: fn(edit Exam) fails Refusal) -> ignorable Bool {
  exam_store.catch_up()
  var next = copy exam_store.current
  make_change(edit next) catch refusal {
    toasts.show(explain(refusal), kind: :warning)
    return false
  }

  exam_history.record_edit(next)
  true
}

fn explain(refusal: Refusal) -> Text {
  rule = "Only a figure that's ready can go in the exam."
  match refusal {
    :not_ready(:no_trade) => "{rule} This one has no free-market trade."
    :not_ready(:runs_off) => "{rule} This one runs off the curves, so try Tidy up."
    :not_ready(:awkward | :ready) => "{rule} This one is awkward, so try Tidy up."
    :exam_is_full => "An exam can have {max_questions} questions. Remove one to add this."
    :no_answer => "That blank has no answer, so it can't be asked."
    :only_part => "A question needs at least one part. Choose another before you take this away."
  }
}

fn revise(id: Int, revised: fn(Question) -> Question fails Refusal) -> ignorable Bool {
  view_question(id)
  change(it => if it.position_of(id) is some(at) { it.update(revised(it.questions[at])) })
}

pub fn add_open_sketch() {
  sketch = copy workspace.current
  if change(it => it.add(sketch)) {
    @viewed_id = exam_store.current.questions.last()?.id
    toasts.show(
      "Added to the exam as question {exam_store.current.questions.size}.",
      kind: :success,
    )
  }
}

pub fn replace_with_open_sketch(id: Int) {
  (sketch, before) = (copy workspace.current, copy exam_store.current)
  if not revise(id, it => it.replaced(sketch)) { return }
  toasts.show(
    if exam_store.current == before {
      "That question is already the open sketch."
    } else {
      "The question is replaced. Undo brings back the one before."
    }
  )
}

pub fn remove(id: Int) {
  change(it => it.remove(id))
  toasts.show("The question is removed. Undo brings it back.")
}

pub fn move(id: Int, to: Size) { change(it => it.move(id, to)) }

// She may be viewing another question by now, so this doesn't turn back to the one that changes.
pub fn swap(press: Press, sketch: Sketch, found: [Versions]) {
  change(it => it.swap(press, sketch, found))
}

pub fn set_version_count(count: VersionCount) { change(it => it.set_version_count(count)) }

pub fn choose(id: Int, blank: Blank, is_asked: Bool) {
  revise(id, it => if is_asked {
    it.asking(blank, starting_marks(blank))
  } else {
    it.without(blank)
  })
}

pub fn set_marks(id: Int, blank: Blank, typed: Str) {
  marks = Marks.of(typed.trim().to_int() else 0)
    else return toasts.show("Marks are a whole number from 1 to 9.", kind: :warning)
  revise(id, it => it.asking(blank, marks))
}

pub fn retitle(title: Str) {
  exam_store.catch_up()
  if title == exam_store.current.title { return }
  var next = copy exam_store.current
  next.retitle(title)
  exam_history.record_retitling(next)
}

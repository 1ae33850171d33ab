import test_tabs { BrowserTab, css, open_tab }
import ../rules/exam { Exam }
import ../rules/exam_link
import ../rules/samples { exam_of, example, three_questions }
import ./exam_steps {
  await_versions, exam_marks, open_exam, part_answers, pick_versions, saved_files, show_exam,
  view_question,
}

with test_tabs

fn titled(title: Str) -> Exam {
  var built = exam_of([example("Rent")])
  built.retitle(title)
  built
}

fn link_to(linked: Exam) -> Text { "/#{exam_link.write(linked)}" }

fn listed(tab: BrowserTab) -> List<Text> { tab.texts(css(".earlier-exams .title")) }

test "an exam that a link replaced in a tab that's since closed can be had back, whole" {
  set_time_limit(5m)
  tab = open_exam(three_questions())
  pick_versions(tab, "Three")
  view_question(tab, 2)
  tab.click("Version C")
  tab.click("Try another")
  files = saved_files(tab)
  open_tab(link_to(titled("A colleague's"))).close()
  tab.reload()
  show_exam(tab)
  expect listed(tab) == ["Supply and demand exam"]

  tab.click("Open earlier exam 1")
  await_versions(tab)
  view_question(tab, 2)
  tab.click("Version C")
  expect part_answers(tab) == "30 | $1,000 | $1,000 | 60 | $22,500 | $4,500 | $0 | $9,000"
  expect exam_marks(tab) == "35 marks" and saved_files(tab) == files
  expect listed(tab) == ["A colleague's"]
}

// These exams differ only in how many questions they have, so that links and edits often meet.
type Count = Int where 0 <= it <= 7

fn exam_with(count: Int) -> Exam { exam_of(List.filled(count, example("coffee"))) }

type Change = add | remove | link(Count) | reopen(Count)

type Step = change(Change) | undo | redo | link_in_new_tab(Count) | reload | forget_open

// What she can get at, even after closing every tab.
data Kept { open: Int = 0, listed: List<Int> = [] }

fn kept_in(tab: BrowserTab) -> Kept {
  sizes = tab.texts(css(".earlier-exams .size"))
  Kept {
    open: tab.count(css(".question")),
    listed: sizes.map(it => it.cut(' ').0.to_int() else panic("it starts with a count")),
  }
}

fn Kept.after(self, change: Change) -> Kept {
  open = match change {
    :add => min(@open + 1, 10)
    :remove => max(@open - 1, 0)
    :link(count) | :reopen(count) => Int(count)
  }

  is_replaced = change is :link(_) | :reopen(_) and @open > 0
  var listed = if is_replaced { [@open] + @listed } else { copy @listed }
  listed.retain(it => it != open)
  listed.truncate(5)
  Kept { open, listed }
}

data Model { kept: Kept = Kept {}, done: List<(Kept, Change)> = [], undone: List<Change> = [] }

fn Model.make(edit self, change: Change) {
  @done.push((@kept, change))
  @kept = @kept.after(change)
}

// Undo puts all back as it was, apart from any exam that has dropped off the end of the list.
fn Model.undo(edit self) {
  (before, change) = @done.pop() else return
  listed = before.listed.filter(it => it == @kept.open or @kept.listed.has(it))
  @kept = Kept { open: before.open, listed }
  @undone.push(change)
}

fn Model.follow(edit self, step: Step) {
  match step {
    :change(change) => if @kept.after(change) != @kept {
      @make(change)
      @undone.clear()
    }
    :undo => @undo()
    :redo => @make(@undone.pop() else return)
    :link_in_new_tab(count) => if count != @kept.open {
      self = Model { kept: @kept.after(:link(count)) }
    }
    :reload => self = Model { kept: @kept }
    :forget_open => self = Model { kept: Kept { ..@kept, open: 0 } }
  }
}

// Returns false if the page has no button for the step.
fn perform(tab: BrowserTab, step: Step) -> Bool {
  Kept { open, listed } = kept_in(tab)
  match step {
    :change(:add) => tab.click("Add to exam")
    :change(:remove) => if open > 0 { tab.click("Remove question {open}") }
    :change(:link(count)) => tab.visit(link_to(exam_with(count)))
    :change(:reopen(count)) => {
      at = listed.find(count) else return false
      tab.click("Open earlier exam {at + 1}")
    }
    :undo => tab.press("ctrl+z")
    :redo => tab.press("ctrl+shift+z")
    :link_in_new_tab(count) => open_tab(link_to(exam_with(count))).close()
    :reload => tab.reload()
    :forget_open => {
      tab.click("Forget this exam")
      tab.click("Forget it")
    }
  }

  show_exam(tab)
  true
}

fn expect_nothing_lost(steps: [Step]) {
  tab = open_exam(Exam())
  var model = Model {}
  for step in steps {
    if perform(tab, step) { model.follow(step) }
    expect kept_in(tab) == model.kept
  }

  tab.close()
  later = open_tab("/")
  show_exam(later)
  expect kept_in(later) == model.kept
}

test "whatever she does, a link loses no exam until five more are replaced" (
  links: Count,
  steps: List<Step>,
) {
  set_time_limit(5m)
  expect_nothing_lost(List.filled_by(links, i => Step.change(:link(i + 1))) + steps)
}

test "Undo and Redo lose none either, however far back they go" (changes: List<Change>) {
  set_time_limit(5m)
  made = [Step.change(:add)] + changes.map(it => Step.change(it))
  expect_nothing_lost(
    made + List.filled(changes.size, Step.undo) + List.filled(changes.size, Step.redo)
  )
}

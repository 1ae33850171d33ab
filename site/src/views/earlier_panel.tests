import json
import random
import test_tabs { BrowserTab, css, open_tab, wait }
import ../rules/exam { Exam }
import ../rules/samples { exam_of, example, three_questions, titled }
import ./exam_steps {
  await_versions, bread, coffee, exam_marks, has_message, link_to, listed, open_exam, part_answers,
  pick_versions, questions, rent, saved_files, show_exam, view_question,
}
import ./steps { open_example }

with test_tabs

test "an exam that a link replaced in a tab that's since closed can be had back, whole" {
  set_time_limit(5m)
  tab = open_exam(three_questions())
  pick_versions(tab, "Three")
  view_question(tab, 2)
  tab.click("Version C")
  tab.click("Try another")
  files = saved_files(tab)
  open_tab(link_to(titled("A colleague's"))).close()
  tab.reload()
  show_exam(tab)
  expect listed(tab) == ["Supply and demand exam"]

  tab.click("Open earlier exam 1")
  await_versions(tab)
  view_question(tab, 2)
  tab.click("Version C")
  expect part_answers(tab) == "30 | $1,000 | $1,000 | 60 | $22,500 | $4,500 | $0 | $9,000"
  expect exam_marks(tab) == "35 marks" and saved_files(tab) == files
  expect listed(tab) == ["A colleague's"]
}

fn open_links(tab: BrowserTab, last: Int) {
  for number in 1..=last { tab.visit(link_to(titled("{number}"))) }
}

fn forget_listed(tab: BrowserTab, answer: Str) {
  tab.click("Forget these exams")
  tab.click(answer)
}

test "the last five are listed in every tab, and each Forget removes just its own" {
  (tab, other) = (open_exam(Exam()), open_exam(Exam()))
  expect not tab.is_visible("Earlier exams")
  open_links(tab, 7)
  expect tab.is_visible("Earlier exams") and has_message(tab, "kept under Earlier exams")
  expect listed(tab) == ["6", "5", "4", "3", "2"] and listed(other) == listed(tab)
  tab.click("Undo")
  expect tab.value("Exam title") == "6" and listed(tab) == ["5", "4", "3", "2"]
  tab.click("Forget this exam")
  tab.click("Forget it")
  forget_listed(tab, "Keep them")
  for it in [tab, other] {
    expect questions(it) == [] and listed(it) == ["5", "4", "3", "2"]
  }

  forget_listed(each(tab, other), "Forget them")
  for it in [tab, other] {
    expect listed(it) == [] and it.is_disabled("Undo") and it.is_disabled("Redo")
  }

  expect tab.stored_keys(:local) == []
}

test "once the list is forgotten, neither Undo nor Redo brings an exam back" {
  (tab, other) = (open_exam(Exam()), open_exam(Exam()))
  open_links(tab, 3)
  tab.click("Open earlier exam 2")
  tab.click("Undo")
  expect listed(tab) == ["2", "1"] and tab.is_enabled("Undo") and tab.is_enabled("Redo")
  forget_listed(each(tab, other), "Forget them")
  tab.press(each("ctrl+z", "ctrl+shift+z"))
  expect tab.value("Exam title") == "3" and listed(tab) == []
}

test "a tab that missed the list's forgetting can't bring an exam back" {
  tab = open_exam(Exam())
  open_links(tab, 3)
  tab.store(:local, "exams", none, is_heard: false)
  tab.click(each("Undo", "Open earlier exam 1"))
  expect tab.value("Exam title") == "3" and listed(tab) == []
}

test "forgetting the sketches or the exams leaves the other list, and its Undo, alone" {
  tab = open_tab(link_to(titled("First")))
  tab.reload()
  for title in ["First", "Second"] { tab.visit(link_to(titled(title))) }
  expect listed(tab) == ["First"]
  tab.click("Sketch")
  tab.click("Quota")
  open_example(tab, "Rent control")
  tab.click("Examples")
  tab.click("Forget these sketches")
  show_exam(tab)
  expect listed(tab) == ["First"] and tab.is_enabled("Undo")

  tab.click("Sketch")
  tab.click("Free")
  open_example(tab, "A minimum wage")
  show_exam(tab)
  forget_listed(tab, "Forget them")
  expect tab.value("Exam title") == "Second" and listed(tab) == [] and tab.is_disabled("Undo")
  tab.click("Sketch")
  expect tab.is_enabled("Undo")
  tab.click("Examples")
  expect tab.texts(css(".earlier button")) == ["Rent control (free market)"]
}

test "a row says what's in its exam" {
  tab = open_exam(three_questions())
  open_links(tab, 2)
  expect tab.texts(css(".earlier-exams .size")) == ["1 question, 12 marks", "3 questions, 35 marks"]
  expect tab.texts(css(".earlier-exams .figures")) == [rent, "{coffee}, {rent}, {bread}"]
}

test "a title that matches a listed exam's only partway through doesn't lose that exam" {
  tab = open_exam(titled("Mid"))
  tab.visit(link_to(titled("Mi")))
  tab.focus("Exam title")
  tab.press("end")
  tab.press("d")
  expect listed(tab) == []
  tab.press("t")
  expect tab.value("Exam title") == "Midt" and listed(tab) == ["Mid"]
}

test "a saved exam isn't replaced if there's no room to list it" {
  tab = open_exam(titled("Hers"))
  open_links(tab, 2)
  tab.click("Undo")
  tab.set_storage_full(true)
  if each(true, false) { tab.click("Redo") } else { tab.visit(link_to(titled("3"))) }
  expect has_message(tab, "no room") and tab.is_enabled("Redo")
  expect tab.value("Exam title") == "1" and listed(tab) == ["Hers"]
  tab.set_storage_full(false)
  tab.click("Redo")
  tab.reload()
  show_exam(tab)
  expect tab.value("Exam title") == "2" and listed(tab) == ["1", "Hers"]
}

test "a listed exam that's opened while storage is full is still there after a reload" {
  tab = open_exam(titled("Hers"))
  tab.visit(link_to(each(Exam(), titled("A link with a longer title"))))
  tab.set_storage_full(true)
  tab.click(each("Open earlier exam 1", "Undo"))
  tab.reload()
  show_exam(tab)
  expect ([tab.value("Exam title")] + listed(tab)).count(it => it == "Hers") == 1
}

test "links still open in a browser that has never been able to save" {
  tab = open_tab("/")
  tab.set_storage_full(true)
  open_links(tab, 3)
  expect tab.value("Exam title") == "3" and listed(tab) == ["2", "1"]
}

test "a tab that missed another's link lists that link's exam too" {
  (tab, other) = (open_exam(titled("Hers")), open_tab(link_to(titled("Hers")), browser: "other"))
  open_links(other, 1)
  for key in ["exams", "exam"] {
    tab.store(:local, key, other.stored(:local, key), is_heard: false)
  }

  tab.visit(link_to(titled("2")))
  expect listed(tab) == ["1", "Hers"]
}

test "opening a listed exam stops a search, so that no late figure lands in it" {
  set_time_limit(120s)
  var hers = titled("Hers"), linked = titled("Linked")
  hers.set_version_count(2)
  linked.set_version_count(2)
  tab = open_exam(hers)
  tab.visit(link_to(linked))
  await_versions(tab)
  tab.click("Version B")
  tab.click("Try another")
  tab.click("Open earlier exam 1")
  wait(1m)
  expect tab.stored(:local, "exam") == json.encode(hers)
}

// These exams differ only in how many questions they have, so that links and edits often meet.
type Count = Int where 0 <= it <= 7

fn exam_with(count: Int) -> Exam { exam_of(List.filled(count, example("coffee"))) }

type Change = add | remove | link(Count) | reopen(Count)

type Step = change(Change) | undo | redo | link_in_new_tab(Count) | reload | forget_open

// What she can get at, even after closing every tab.
data Kept { open: Int = 0, listed: List<Int> = [] }

fn kept_in(tab: BrowserTab) -> Kept {
  sizes = tab.texts(css(".earlier-exams .size"))
  Kept {
    open: tab.count(css(".question")),
    listed: sizes.map(it => it.cut(' ').0.to_int() else panic("it starts with a count")),
  }
}

fn Kept.after(self, change: Change) -> Kept {
  open = match change {
    :add => min(@open + 1, 10)
    :remove => max(@open - 1, 0)
    :link(count) | :reopen(count) => Int(count)
  }

  is_replaced = change is :link(_) | :reopen(_) and @open > 0
  var listed = if is_replaced { [@open] + @listed } else { copy @listed }
  listed.retain(it => it != open)
  listed.truncate(5)
  Kept { open, listed }
}

data Model { kept: Kept = Kept {}, done: List<(Kept, Change)> = [], undone: List<Change> = [] }

fn Model.make(edit self, change: Change) {
  @done.push((@kept, change))
  @kept = @kept.after(change)
}

// Undo puts all back as it was, apart from any exam that has dropped off the end of the list.
fn Model.undo(edit self) {
  (before, change) = @done.pop() else return
  listed = before.listed.filter(it => it == @kept.open or @kept.listed.has(it))
  @kept = Kept { open: before.open, listed }
  @undone.push(change)
}

fn Model.follow(edit self, step: Step) {
  match step {
    :change(change) => if @kept.after(change) != @kept {
      @make(change)
      @undone.clear()
    }
    :undo => @undo()
    :redo => @make(@undone.pop() else return)
    :link_in_new_tab(count) => if count != @kept.open {
      self = Model { kept: @kept.after(:link(count)) }
    }
    :reload => self = Model { kept: @kept }
    :forget_open => self = Model { kept: Kept { ..@kept, open: 0 } }
  }
}

// Returns false if the page has no button for the step.
fn perform(tab: BrowserTab, step: Step) -> Bool {
  Kept { open, listed } = kept_in(tab)
  match step {
    :change(:add) => tab.click("Add to exam")
    :change(:remove) => if open > 0 { tab.click("Remove question {open}") }
    :change(:link(count)) => tab.visit(link_to(exam_with(count)))
    :change(:reopen(count)) => {
      at = listed.find(count) else return false
      tab.click("Open earlier exam {at + 1}")
    }
    :undo => tab.press("ctrl+z")
    :redo => tab.press("ctrl+shift+z")
    :link_in_new_tab(count) => open_tab(link_to(exam_with(count))).close()
    :reload => tab.reload()
    :forget_open => {
      tab.click("Forget this exam")
      tab.click("Forget it")
    }
  }

  show_exam(tab)
  true
}

fn expect_nothing_lost(steps: [Step]) {
  tab = open_exam(Exam())
  var model = Model {}
  for step in steps {
    if perform(tab, step) { model.follow(step) }
    expect kept_in(tab) == model.kept
  }

  tab.close()
  later = open_tab("/")
  show_exam(later)
  expect kept_in(later) == model.kept
}

fn any_change(edit rng: random.Rng) -> Change {
  count: Count = rng.below(8)
  [Change.add, :remove, :link(count), :link(count), :reopen(count)][rng.below(5)]
}

// The steps that clear Undo are the rarest.
fn any_step(edit rng: random.Rng) -> Step {
  match rng.below(20) {
    0 => :reload
    1 => :forget_open
    2 => :link_in_new_tab(rng.below(8))
    3..=7 => :undo
    8..=10 => :redo
    else => :change(any_change(edit rng))
  }
}

// A page is slow to open, so these two draw a few long runs, and not many short ones.
test "whatever she does, a link loses no exam until five more are replaced" {
  set_time_limit(5m)
  var rng = random.new(each(1, 2, 3, 4))
  expect_nothing_lost(List.filled_by(80, _ => any_step(edit rng)))
}

test "Undo and Redo lose no exam, however far back they go" {
  set_time_limit(5m)
  var rng = random.new(each(1, 2, 3))
  made = List.filled_by(30, _ => Step.change(any_change(edit rng)))
  expect_nothing_lost(made + List.filled(30, Step.undo) + List.filled(30, Step.redo))
}

test "Undo puts exams back in their order, even after those ahead of them have dropped off" {
  changes: List<Change> = [
    :link(1), :link(2), :link(3), :link(4), :reopen(2), :reopen(1), :link(5), :link(6), :link(7),
  ]

  expect_nothing_lost(changes.map(it => Step.change(it)) + List.filled(5, Step.undo))
}

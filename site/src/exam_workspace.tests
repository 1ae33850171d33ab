import json
import test_tabs { BrowserTab, css, open_tab }
import ./rules/link
import ./rules/samples { exam_of, example, three_questions }
import ./views/exam_steps {
  bread, coffee, exam_marks, expect_questions, has_message, open_exam, questions, rent, show_exam,
  sizes,
}
import ./views/steps { enter, open_example, policy_tag }

with test_tabs

test "a fresh exam is empty and says how to begin, and sketches go in as its next questions" {
  tab = open_tab("/")
  show_exam(tab)
  expect questions(tab) == [] and tab.has_text(css(".empty"), "press Add to exam")
  tab.click("Add to exam")
  for title in ["Rent control", "A generous cap on bread"] {
    open_example(tab, title)
    tab.click("Add to exam")
  }

  expect has_message(tab, "as question 3")
  show_exam(tab)
  expect_questions(tab, [coffee, rent, bread])
  expect sizes(tab) == ["7 parts, 11 marks", "8 parts, 12 marks", "8 parts, 12 marks"]
  expect exam_marks(tab) == "35 marks" and tab.count(css(".empty")) == 0
}

test "a figure that isn't ready can't be added or replace a question, and the page says why" {
  (sketch, reason) = each(
    (example("fixed supply").with_policy(:subsidy, 1100), "This one runs off the curves"),
    (example("coffee").with_amount(500), "This one is awkward"),
    (example("coffee").with_curve(samples.demand([(0, 1), (20, 1)])), "has no free-market trade"),
  )

  tab = open_exam(three_questions())
  tab.visit("/#{link.write(sketch)}")
  show_exam(tab)
  tab.click(each("Add to exam", "Replace question 2 with the open sketch"))
  expect has_message(tab, reason) and tab.is_disabled("Undo")
  expect_questions(tab, [coffee, rent, bread])
}

test "an eleventh question can't be added" {
  tab = open_exam(exam_of(List.filled(9, example("Rent"))))
  tab.click("Add to exam")
  tab.click("Add to exam")
  expect questions(tab).size == 10 and has_message(tab, "An exam can have 10 questions")
}

test "a question opens as a sketch, and editing or undoing that leaves the exam alone" {
  tab = open_tab("/")
  tab.click("Add to exam")
  open_example(tab, "Rent control")
  show_exam(tab)
  tab.click("Open question 1")
  expect policy_tag(tab) == "Tax $6"
  enter(tab, "Tax per unit", "3")
  show_exam(tab)
  expect_questions(tab, [coffee])
  tab.click("Sketch")
  while tab.is_enabled("Undo") { tab.click("Undo") }
  show_exam(tab)
  expect_questions(tab, [coffee])
}

test "questions can be moved, removed and replaced, and each can be undone and redone" {
  (button, changed): (Text, List<Text>) = each(
    ("Move question 3 up", [coffee, bread, rent]),
    ("Move question 1 down", [rent, coffee, bread]),
    ("Remove question 2", [coffee, bread]),
    ("Replace question 3 with the open sketch", [coffee, rent, coffee]),
  )

  tab = open_exam(three_questions())
  tab.click(button)
  expect_questions(tab, changed)
  tab.press("ctrl+z")
  expect_questions(tab, [coffee, rent, bread])
  tab.click("Redo")
  tab.reload()
  show_exam(tab)
  expect_questions(tab, changed)
}

test "a question can be dragged to the top" {
  set_time_limit(120s)
  tab = open_exam(three_questions())
  tab.drag(css(".questions li:nth-child(3) > button"), css(".questions li:nth-child(1) > button"))
  expect_questions(tab, [bread, coffee, rent])
}

test "typing the title is one step" {
  tab = open_exam(three_questions())
  tab.type("Exam title", "Midterm")
  tab.click("Undo")
  expect tab.value("Exam title") == "" and tab.is_disabled("Undo")
}

test "two tabs show one exam, and neither can undo the other's work" {
  (first, second) = (open_exam(three_questions()), open_tab("/"))
  first.click("Remove question 1")
  second.click("Add to exam")
  expect first.is_disabled("Undo")
  first.type("Exam title", "Midterm")
  show_exam(second)
  for tab in [first, second] {
    expect_questions(tab, [rent, bread, coffee])
    expect tab.value("Exam title") == "Midterm"
  }
}

test "a tab that missed another's change builds on it" {
  tab = open_exam(three_questions())
  tab.store(:local, "exam", json.encode(exam_of([example("Rent")])), is_heard: false)
  tab.click("Add to exam")
  expect_questions(tab, [rent, coffee])
  tab.click("Undo")
  expect_questions(tab, [rent])
}

fn answer_forgetting(tab: BrowserTab, answer: Str) {
  tab.click("Forget this exam")
  tab.click(answer)
}

test "forgetting the sketches, or declining to forget the exam, leaves its questions" {
  tabs = [open_exam(three_questions()), open_tab("/")]
  tabs[1].click("Quota")
  open_example(tabs[1], "Rent control")
  tabs[1].click("Examples")
  tabs[1].click("Forget these sketches")
  answer_forgetting(tabs[0], "Keep it")
  show_exam(tabs[1])
  for tab in tabs { expect_questions(tab, [coffee, rent, bread]) }
}

test "a forgotten exam is gone from every tab, for good, and the open sketch stays" {
  tabs = [open_exam(three_questions()), open_tab("/")]
  tabs[1].click("Quota")
  show_exam(tabs[1])
  tabs[0].type("Exam title", "Midterm")
  tabs[0].click("Remove question 1")
  tabs[0].click("Undo")
  answer_forgetting(tabs[each(0, 1)], "Forget it")
  for is_reloaded in [false, true] {
    for tab in tabs {
      if is_reloaded { tab.reload() }
      show_exam(tab)
      tab.press("ctrl+z")
      expect questions(tab) == [] and tab.value("Exam title") == ""
      expect tab.is_disabled("Undo") and tab.is_disabled("Redo")
      tab.click("Sketch")
      expect policy_tag(tab) == "Quota 30 units"
    }
  }
}

test "questions that were all removed in one tab can be forgotten from another" {
  (first, second) = (open_exam(exam_of([example("Rent")])), open_tab("/"))
  first.click("Remove question 1")
  show_exam(second)
  answer_forgetting(second, "Forget it")
  expect first.is_disabled("Undo")
}

test "a tab that missed the forgetting can't bring the exam back" {
  tab = open_exam(three_questions())
  tab.click("Remove question 1")
  tab.type("Exam title", "Mid")
  tab.store(:local, "exam", none, is_heard: false)
  if each(true, false) { tab.click("Undo") } else { tab.press("t") }
  if tab.is_enabled("Undo") { tab.click("Undo") }
  expect questions(tab) == []
}

test "no copy of a forgotten exam is left in storage, even one that was damaged" {
  tab = open_tab("/")
  tab.store(:local, "exam", `{"title":"An exam on tea"`)
  tab.reload()
  show_exam(tab)
  expect questions(tab) == []
  tab.click("Add to exam")
  expect tab.stored_keys(:local).size == 2
  answer_forgetting(tab, "Forget it")
  expect tab.stored_keys(:local) == []
}

test "an exam can be set and forgotten while nothing can be saved" {
  tab = open_tab("/")
  tab.set_storage_full(true)
  tab.click("Add to exam")
  tab.click("Add to exam")
  show_exam(tab)
  expect_questions(tab, [coffee, coffee])
  answer_forgetting(tab, "Forget it")
  expect questions(tab) == []
}

test "random use of an exam breaks nothing" {
  set_time_limit(5m)
  tab = open_exam(three_questions())
  tab.click("Three")
  tab.run_random_steps(80)
}

test "a question that's opened from far down the list shows its figure" {
  set_time_limit(120s)
  tab = open_exam(exam_of(List.filled(10, example("Rent"))))
  tab.click("Open question 10")
  expect tab.bounding_box(css(".board")).y > 0.0
}

import test_tabs { css, open_tab }
import ./rules/link
import ./rules/samples { exam_of, example, three_questions }
import ./views/exam_steps {
  bread, coffee, exam_marks, expect_questions, has_message, open_exam, questions, rent, show_exam,
  sizes,
}
import ./views/steps { enter, open_example, policy_tag }

with test_tabs

test "a fresh exam is empty and says how to begin, and sketches go in as its next questions" {
  tab = open_tab("/")
  show_exam(tab)
  expect questions(tab) == [] and tab.has_text(css(".empty"), "press Add to exam")
  tab.click("Add to exam")
  for title in ["Rent control", "A generous cap on bread"] {
    open_example(tab, title)
    tab.click("Add to exam")
  }

  expect has_message(tab, "as question 3")
  show_exam(tab)
  expect_questions(tab, [coffee, rent, bread])
  expect sizes(tab) == ["7 parts, 11 marks", "8 parts, 12 marks", "8 parts, 12 marks"]
  expect exam_marks(tab) == "35 marks" and tab.count(css(".empty")) == 0
}

test "a figure that isn't ready can't be added or replace a question, and the page says why" {
  (sketch, reason) = each(
    (example("fixed supply").with_policy(:subsidy, 1100), "This one runs off the curves"),
    (example("coffee").with_amount(500), "This one is awkward"),
    (example("coffee").with_curve(samples.demand([(0, 1), (20, 1)])), "has no free-market trade"),
  )

  tab = open_exam(three_questions())
  tab.visit("/#{link.write(sketch)}")
  show_exam(tab)
  tab.click(each("Add to exam", "Replace question 2 with the open sketch"))
  expect has_message(tab, reason) and tab.is_disabled("Undo")
  expect_questions(tab, [coffee, rent, bread])
}

test "an eleventh question can't be added" {
  tab = open_exam(exam_of(List.filled(9, example("Rent"))))
  tab.click("Add to exam")
  tab.click("Add to exam")
  expect questions(tab).size == 10 and has_message(tab, "An exam can have 10 questions")
}

test "a question opens as a sketch, and editing or undoing that leaves the exam alone" {
  tab = open_tab("/")
  tab.click("Add to exam")
  open_example(tab, "Rent control")
  show_exam(tab)
  tab.click("Open question 1")
  expect policy_tag(tab) == "Tax $6"
  enter(tab, "Tax per unit", "3")
  show_exam(tab)
  expect_questions(tab, [coffee])
  tab.click("Sketch")
  while tab.is_enabled("Undo") { tab.click("Undo") }
  show_exam(tab)
  expect_questions(tab, [coffee])
}

test "questions can be moved, removed and replaced, and each can be undone and redone" {
  (button, changed): (Text, List<Text>) = each(
    ("Move question 3 up", [coffee, bread, rent]),
    ("Move question 1 down", [rent, coffee, bread]),
    ("Remove question 2", [coffee, bread]),
    ("Replace question 3 with the open sketch", [coffee, rent, coffee]),
  )

  tab = open_exam(three_questions())
  tab.click(button)
  expect_questions(tab, changed)
  tab.press("ctrl+z")
  expect_questions(tab, [coffee, rent, bread])
  tab.click("Redo")
  tab.reload()
  show_exam(tab)
  expect_questions(tab, changed)
}

test "a question can be dragged to the top" {
  set_time_limit(120s)
  tab = open_exam(three_questions())
  tab.drag(css(".questions li:nth-child(3) > button"), css(".questions li:nth-child(1) > button"))
  expect_questions(tab, [bread, coffee, rent])
}

test "typing the title is one step" {
  tab = open_exam(three_questions())
  tab.type("Exam title", "Midterm")
  tab.click("Undo")
  expect tab.value("Exam title") == "" and tab.is_disabled("Undo")
}

test "random use of an exam breaks nothing" {
  set_time_limit(5m)
  tab = open_exam(three_questions())
  tab.click("Three")
  tab.run_random_steps(80)
}

test "a question that's opened from far down the list shows its figure" {
  set_time_limit(120s)
  tab = open_exam(exam_of(List.filled(10, example("Rent"))))
  tab.click("Open question 10")
  expect tab.bounding_box(css(".board")).y > 0.0
}

import json
import test_tabs { BrowserTab, open_tab }
import ./rules/samples { exam_of, example, three_questions }
import ./views/exam_steps { bread, coffee, expect_questions, open_exam, questions, rent, show_exam }
import ./views/steps { open_example, policy_tag }

with test_tabs

test "two tabs show one exam, and neither can undo the other's work" {
  (first, second) = (open_exam(three_questions()), open_tab("/"))
  first.click("Remove question 1")
  second.click("Add to exam")
  expect first.is_disabled("Undo")
  first.type("Exam title", "Midterm")
  show_exam(second)
  for tab in [first, second] {
    expect_questions(tab, [rent, bread, coffee])
    expect tab.value("Exam title") == "Midterm"
  }
}

test "a tab that missed another's change builds on it" {
  tab = open_exam(three_questions())
  tab.store(:local, "exam", json.encode(exam_of([example("Rent")])), is_heard: false)
  tab.click("Add to exam")
  expect_questions(tab, [rent, coffee])
  tab.click("Undo")
  expect_questions(tab, [rent])
}

fn answer_forgetting(tab: BrowserTab, answer: Str) {
  tab.click("Forget this exam")
  tab.click(answer)
}

test "forgetting the sketches, or declining to forget the exam, leaves its questions" {
  tabs = [open_exam(three_questions()), open_tab("/")]
  tabs[1].click("Quota")
  open_example(tabs[1], "Rent control")
  tabs[1].click("Examples")
  tabs[1].click("Forget these sketches")
  answer_forgetting(tabs[0], "Keep it")
  show_exam(tabs[1])
  for tab in tabs { expect_questions(tab, [coffee, rent, bread]) }
}

test "a forgotten exam is gone from every tab, for good, and the open sketch stays" {
  tabs = [open_exam(three_questions()), open_tab("/")]
  tabs[1].click("Quota")
  show_exam(tabs[1])
  tabs[0].type("Exam title", "Midterm")
  tabs[0].click("Remove question 1")
  tabs[0].click("Undo")
  answer_forgetting(tabs[each(0, 1)], "Forget it")
  for is_reloaded in [false, true] {
    for tab in tabs {
      if is_reloaded { tab.reload() }
      show_exam(tab)
      tab.press("ctrl+z")
      expect questions(tab) == [] and tab.value("Exam title") == ""
      expect tab.is_disabled("Undo") and tab.is_disabled("Redo")
      tab.click("Sketch")
      expect policy_tag(tab) == "Quota 30 units"
    }
  }
}

test "questions that were all removed in one tab can be forgotten from another" {
  (first, second) = (open_exam(exam_of([example("Rent")])), open_tab("/"))
  first.click("Remove question 1")
  show_exam(second)
  answer_forgetting(second, "Forget it")
  expect first.is_disabled("Undo")
}

test "a tab that missed the forgetting can't bring the exam back" {
  tab = open_exam(three_questions())
  tab.click("Remove question 1")
  tab.type("Exam title", "Mid")
  tab.store(:local, "exam", none, is_heard: false)
  if each(true, false) { tab.click("Undo") } else { tab.press("t") }
  if tab.is_enabled("Undo") { tab.click("Undo") }
  expect questions(tab) == []
}

test "no copy of a forgotten exam is left in storage, even one that was damaged" {
  tab = open_tab("/")
  tab.store(:local, "exam", `{"title":"An exam on tea"`)
  tab.reload()
  show_exam(tab)
  expect questions(tab) == []
  tab.click("Add to exam")
  expect tab.stored_keys(:local).size == 2
  answer_forgetting(tab, "Forget it")
  expect tab.stored_keys(:local) == []
}

test "an exam can be set and forgotten while nothing can be saved" {
  tab = open_tab("/")
  tab.set_storage_full(true)
  tab.click("Add to exam")
  tab.click("Add to exam")
  show_exam(tab)
  expect_questions(tab, [coffee, coffee])
  answer_forgetting(tab, "Forget it")
  expect questions(tab) == []
}

import test_tabs { css }
import ./rules/examples
import ./rules/samples { exam_of, example, level, three_questions }
import ./views/exam_steps {
  answers_by_version, await_versions, choose_three_parts, open_exam, part_answers, pick_versions,
  show_exam, view_question,
}
import ./views/steps { enter, policy_tag }

with test_tabs

test "each version can be viewed, with its own figure and answers" {
  tab = open_exam(three_questions())
  expect tab.is_visible("Version A") and not tab.is_visible("Version B")
  pick_versions(tab, "Three")

  // B's demand runs from (0, $19) through (10, $14) to (80, $0), and its supply starts at $1.
  expect answers_by_version(tab, 1) == [
    "30 | $12 | $6 | $97.50 | $45 | $180 | $60",
    "15 | $13 | $3 | $37.50 | $15 | $150 | $150",
    "50 | $9 | $5 | $300 | $125 | $200 | $20",
  ]

  expect policy_tag(tab) == "Tax $4"
  pick_versions(tab, "Two")
  expect policy_tag(tab) == "Tax $6" and not tab.is_visible("Version C")
  tab.click("Version B")
  expect policy_tag(tab) == "Tax $10"
}

test "replacing a question changes its versions alone, and Undo brings the old ones back" {
  set_time_limit(120s)
  tab = open_exam(three_questions())
  choose_three_parts(tab)
  pick_versions(tab, "Three")
  before = [1, 2, 3].map(number => answers_by_version(tab, number))
  tab.click("Open question 1")
  enter(tab, "Tax per unit", "3")
  show_exam(tab)
  expect answers_by_version(tab, 1) == before[0]

  tab.click("Replace question 1 with the open sketch")
  after = [1, 2, 3].map(number => answers_by_version(tab, number))
  expect after[0][0] == "$257.50 | $15 | +$2" and after[1..] == before[1..]
  tab.click("Undo")
  expect answers_by_version(tab, 1) == before[0]
}

test "the exam can be changed while its versions are being found" {
  tab = open_exam(exam_of(examples.all()))
  tab.click("Three")
  expect tab.has_text(css(".progress"), "Finding versions")
  tab.click("Remove question 1")
  tab.click("Move question 2 up")
  expect answers_by_version(tab, 1).map(it => it.cut(' ').0) == ["40", "70", "60"]
}

test "a question that has too few versions is named, until fewer are picked" {
  set_time_limit(120s)
  tab = open_exam(exam_of([example("coffee"), level()]))
  pick_versions(tab, "Two")
  expect tab.texts(css(".too-few")) == [
    "No version B was found for question 2, Untitled (free market). "
      + "Replace or remove it, or pick fewer versions.",
  ]

  view_question(tab, 2)
  tab.click("Version B")
  expect tab.is_visible("No version B of this question was found.") and part_answers(tab) == ""
  pick_versions(tab, "One")
  expect tab.count(css(".too-few")) == 0
    and part_answers(tab) == "100 | $10 | $10 | $0 | $0 | $0 | $0"
}

test "the buttons for saving stay put when a search ends" {
  set_time_limit(120s)
  tab = open_exam(three_questions())
  tab.resize(each(1280, 360), 2000)
  before = tab.bounding_box("Save the keys").y
  tab.click("Three")
  expect tab.count(css(".spinner")) == 1 and tab.bounding_box("Save the keys").y == before
  await_versions(tab)
  expect tab.bounding_box("Save the keys").y == before
}

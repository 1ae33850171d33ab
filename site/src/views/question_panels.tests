import test_tabs { css }
import ../rules/samples { exam_of, example, level, textbook, three_questions }
import ./exam_steps {
  choose_three_parts, exam_marks, has_message, open_exam, part_answers, show_exam, sizes,
  view_question,
}
import ./steps { enter, open_example }
import ../rules/sketch

with test_tabs

test "each question starts with its policy's column" {
  tab = open_exam(three_questions())
  expect tab.texts(css(".preview h2")) == ["Question 1 (11 marks)"]
  expect tab.texts(css(".part-number")).join(" ") == "1.1 1.2 1.3 1.4 1.5 1.6 1.7"
  expect part_answers(tab) == "30 | $12 | $6 | $97.50 | $45 | $180 | $60"
  view_question(tab, 2)
  expect part_answers(tab) == "40 | $800 | $800 | 80 | $40,000 | $8,000 | $0 | $16,000"
  view_question(tab, 3)
  expect part_answers(tab) == "100 | $3.50 | $3.50 | 0 | $250 | $125 | $0 | $0"
  expect tab.texts(css(".preview h2")) == ["Question 3 (12 marks)"]
}

test "chosen parts are numbered down each column in turn, and follow their question" {
  tab = open_exam(three_questions())
  choose_three_parts(tab)
  expect part_answers(tab) == "$257.50 | $60 | +$4" and exam_marks(tab) == "32 marks"
  expect tab.texts(css(".part-answer .letters")) == ["A + B + E", "E + F"]
  expect tab.texts(css(".part-marks")) == ["3 marks", "4 marks", "1 mark"]
  tab.click("Move question 3 up")
  tab.click("Move question 2 up")
  expect part_answers(tab) == "$257.50 | $60 | +$4"
  expect tab.texts(css(".part-number")) == ["2.1", "2.2", "2.3"]
}

test "marks that aren't a whole number from 1 to 9 are refused" {
  (tab, field) = (open_exam(three_questions()), "Marks for Lost value with the policy")
  enter(tab, field, each("0", "10", "1.5", "", "-2", "two"))
  expect tab.value(field) == "2" and exam_marks(tab) == "35 marks"
  expect has_message(tab, "whole number from 1 to 9")
  enter(tab, field, "9")
  expect exam_marks(tab) == "42 marks"
}

test "a question's only part can't be taken away" {
  tab = open_exam(three_questions())
  choose_three_parts(tab)
  tab.click("Price buyers pay as a change")
  tab.click("Buyers' gains in the free market")
  tab.click("Lost value with the policy")
  expect tab.is_checked("Lost value with the policy") and has_message(tab, "at least one part")
  expect sizes(tab)[0] == "1 part, 4 marks"
}

test "where nothing is sold, the changes in the two prices can't be chosen" {
  tab = open_exam(exam_of([textbook(:ceiling, 200)]))
  expect part_answers(tab) == "0 | No sales | No sales | 80 | $0 | $0 | $0 | $375"
  expect tab.is_disabled("Price buyers pay as a change")
  expect tab.is_disabled("Price sellers keep as a change")
  expect tab.count(css(".choice input:disabled")) == 2
}

test "a free market has only its own column" {
  tab = open_exam(exam_of([level()]))
  expect sizes(tab) == ["7 parts, 11 marks"] and tab.count(css(".choice")) == 8
}

test "replacing keeps the choices for the same kind of policy, and otherwise starts afresh" {
  tab = open_exam(three_questions())
  choose_three_parts(tab)
  tab.click("Open question 1")
  enter(tab, "Tax per unit", "3")
  show_exam(tab)
  expect part_answers(tab) == "$257.50 | $60 | +$4"
  tab.click("Replace question 1 with the open sketch")
  expect part_answers(tab) == "$257.50 | $15 | +$2" and sizes(tab)[0] == "3 parts, 8 marks"
  open_example(tab, "A minimum wage")
  show_exam(tab)
  tab.click("Replace question 1 with the open sketch")
  expect sizes(tab)[0] == "8 parts, 12 marks"
}

test "the exam fits a phone, even with a long title and large sums" {
  set_time_limit(120s)
  long = example("Rent").with_wording(sketch.Wording { title: "W".repeat(90) })
  tab = open_exam(exam_of([long, example("coffee")]))
  tab.resize(each(360, 700, 960), 740)
  tab.click("Sellers' gains as a change")
  expect not tab.overflows_horizontally(css("html, .panel"))
}

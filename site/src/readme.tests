// If this fails, mend the example in README.md too.
import test_tabs { css, open_tab }
import ./report/html_reader { read_document }
import ./views/exam_steps {
  exam_marks, part_answers, pick_versions, saved_files, show_exam, view_question,
}
import ./views/steps { enter, open_example, policy_tag }

with test_tabs

test "README.md's example runs as it's shown" {
  set_time_limit(120s)
  tab = open_tab("/")
  expect policy_tag(tab) == "Tax $6"
  enter(tab, "Tax per unit", "5")
  expect tab.is_visible("Exact, but awkward") and tab.is_visible("Lines cross between units.")

  tab.click("Tidy up")
  expect policy_tag(tab) == "Tax $4.50" and tab.is_visible("Ready for an exam")
  expect tab.texts(css(".after strong")).join(" ")
    == "35 $11 $6.50 $130 $61.25 $157.50 $33.75 $382.50"

  tab.click("Add to exam")
  open_example(tab, "Rent control")
  tab.click("Add to exam")
  show_exam(tab)
  tab.type("Exam title", "Midterm")
  expect exam_marks(tab) == "23 marks"

  pick_versions(tab, "Two")
  view_question(tab, 2)
  expect policy_tag(tab) == "Ceiling $800" and part_answers(tab).starts_with("40 |")
  tab.click("Version B")
  expect policy_tag(tab) == "Ceiling $900" and part_answers(tab).starts_with("70 |")

  files = saved_files(tab)
  expect files.map(file => file.name) == ["Midterm (papers).html", "Midterm (keys).html"]
  for file in files {
    expect read_document(file.text()).sections.map(it => it.contains("Version B"))
      == [false, false, true, true]
  }
}

import test_tabs { BrowserTab, css, open_tab }
import ../rules/exam { Exam }
import ../rules/exam_link
import ../rules/samples { exam_of, example, three_questions }
import ./exam_steps {
  await_versions, exam_marks, open_exam, part_answers, pick_versions, saved_files, show_exam,
  view_question,
}

with test_tabs

fn titled(title: Str) -> Exam {
  var built = exam_of([example("Rent")])
  built.retitle(title)
  built
}

fn link_to(linked: Exam) -> Text { "/#{exam_link.write(linked)}" }

fn listed(tab: BrowserTab) -> List<Text> { tab.texts(css(".earlier-exams .title")) }

test "an exam that a link replaced in a tab that's since closed can be had back, whole" {
  set_time_limit(5m)
  tab = open_exam(three_questions())
  pick_versions(tab, "Three")
  view_question(tab, 2)
  tab.click("Version C")
  tab.click("Try another")
  files = saved_files(tab)
  open_tab(link_to(titled("A colleague's"))).close()
  tab.reload()
  show_exam(tab)
  expect listed(tab) == ["Supply and demand exam"]

  tab.click("Open earlier exam 1")
  await_versions(tab)
  view_question(tab, 2)
  tab.click("Version C")
  expect part_answers(tab) == "30 | $1,000 | $1,000 | 60 | $22,500 | $4,500 | $0 | $9,000"
  expect exam_marks(tab) == "35 marks" and saved_files(tab) == files
  expect listed(tab) == ["A colleague's"]
}

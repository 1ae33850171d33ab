import test_tabs { BrowserTab, css, open_tab }
import ../rules/examples
import ../rules/samples { exam_of, example, level, three_questions }
import ../rules/link
import ../rules/sketch { Sketch, Wording }
import ../rules/version_search
import ./exam_steps { await_versions, open_exam, pick_versions, saved_files, show_exam }

with test_tabs

fn can_save(tab: BrowserTab) -> List<Bool> {
  [tab.is_enabled("Save the papers"), tab.is_enabled("Save the keys")]
}

test "an empty exam has nothing to save" {
  tab = open_tab("/")
  show_exam(tab)
  expect can_save(tab) == [false, false]
  tab.click("Add to exam")
  expect can_save(tab) == [true, true]
}

test "neither file is saved while a version is missing" {
  set_time_limit(120s)
  tab = open_exam(exam_of([example("coffee"), level()]))
  tab.click("Two")
  expect can_save(tab) == [false, false]
  await_versions(tab)
  expect can_save(tab) == [false, false]
  tab.click(each("One", "Remove question 2"))
  expect can_save(tab) == [true, true]
}

test "black and white applies to both files, whichever tab it was switched in" {
  tab = open_exam(three_questions())
  expect saved_files(tab).all(file => file.text().contains("#1d56c4"))
  if each(true, false) { tab.click("Sketch") }
  tab.click("Black and white")
  show_exam(tab)
  files = saved_files(tab).map(file => file.text())
  expect files[1].contains("url(#rising)") and not files.any(file => file.contains("#1d56c4"))
}

test "the files are the same after a reload, other counts of versions, and a move and back" {
  set_time_limit(5m)
  tab = open_exam(exam_of(examples.all()))
  pick_versions(tab, "Three")
  expect tab.texts(css(".exam-marks")) == ["91 marks"]
  first = saved_files(tab)
  tab.reload()
  show_exam(tab)
  pick_versions(tab, "One")
  pick_versions(tab, "Three")
  tab.click("Move question 1 down")
  tab.click("Move question 2 up")
  expect saved_files(tab) == first
}

// The page runs as JavaScript, and this test's own search doesn't.
test "the page finds the same versions as any other build does" {
  set_time_limit(5m)
  var exam = exam_of(examples.all())
  exam.set_version_count(each(2, 3))
  papers = paper.papers(exam, examples.all().map(it => version_search.find(it))) else []
  expect saved_files(open_exam(exam)).map(file => file.text())
    == Contents.all.map(contents => "{exam_file.document(papers, contents, :color).text()}")
}

fn coffee_titled(title: Str) -> Sketch {
  example("coffee").with_wording(Wording { ..example("coffee").wording, title })
}

fn warnings(tab: BrowserTab) -> List<Text> { tab.texts(css(".same-title")) }

test "a title with a number is warned of once there are versions, and can still be saved" {
  set_time_limit(120s)
  tab = open_exam(exam_of([example("bread"), coffee_titled("A $6 tax on coffee")]))
  expect warnings(tab) == []
  pick_versions(tab, "Two")
  expect warnings(tab) == [
    "Question 2 has a number in its title, “A $6 tax on coffee”. "
      + "Every version prints the same title, so it may not match the figure.",
  ]

  expect saved_files(tab).size == 2
  tab.visit("/#{link.write(coffee_titled("A tax on coffee"))}")
  show_exam(tab)
  tab.click("Replace question 2 with the open sketch")
  expect warnings(tab) == []
}

test "just the questions whose titles have a digit are named, in any script or place" {
  set_time_limit(5m)
  digits: List<Text> = ["0", "9", "६", "٣", "６"]
  others: List<Text> = ["", "six", "$", "六", "CO₂"]
  (before, after) = each(("", ""), ("Tax", ""), ("", "% कर"), ("市 $", ".x"))
  middles = List.filled_by(10, i => if i % 2 == 0 { digits[i / 2] } else { others[i / 2] })
  tab = open_exam(exam_of(middles.map(it => coffee_titled("{before}{it}{after}"))))
  for count in ["One", "Two", "Three", "One"] {
    tab.click(count)
    expect warnings(tab).map(it => "{it.cut_text(" has").0}")
      == if count == "One" { [] } else { [1, 3, 5, 7, 9].map(number => "Question {number}") }
  }
}

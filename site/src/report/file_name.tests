import test_tabs { open_tab }
import ../rules/link
import ../rules/samples { textbook, three_questions }
import ../rules/sketch { Wording }
import ../views/exam_steps { open_exam, saved_files, show_exam }
import ../views/steps { download, export }

with test_tabs

test "coffee's SVG is named for its whole title" {
  expect download(open_tab("/"), "Save the figure as SVG").name == "The market for coffee (key).svg"
}

test "an exam's two files are named for which they are" {
  (title, name) = each(
    ("", "Supply and demand exam"),
    (" Midterm ", "Midterm"),
    ("x".repeat(160), "x".repeat(150)),
  )

  var exam = three_questions()
  exam.retitle(title)
  [papers, keys] = saved_files(open_exam(exam)) else panic("there are two")
  expect papers.name == "{name} (papers).html" and keys.name == "{name} (keys).html"
  expect keys.text().contains("$97.50") and not papers.text().contains("$97.50")
}

// A disk allows 255 bytes, and Chromium may add " (100)" and ".crdownload" while it saves.
fn expect_name_to_save(name: Str, title: Str, ending: Str) {
  expect name.size + " (100).crdownload".size <= 255
  kept = name.strip_suffix(" {ending}") else panic("it doesn't say what's in it")
  expect kept == unicode.first_graphemes(title, max(unicode.grapheme_count(kept), 1))
    or (kept.starts_with("Supply and demand") and unicode.grapheme_count(title) == 1)
}

test "every file's name fits a disk, is cut between whole letters, and says what's in it" {
  set_time_limit(5m)

  // The last is one letter, with all the accents that the field has room for.
  title = each(
    "a".repeat(90),
    "д".repeat(90),
    "市".repeat(90),
    "a{"कि".repeat(44)}",
    "क्षि".repeat(22),
    "a{"👩‍🏫".repeat(17)}",
    "市{"\u{20D7}".repeat(89)}",
  )

  tab = open_tab("/#{link.write(textbook(:tax, 600).with_wording(Wording { title }))}")
  export(tab, "Save the figure as SVG")
  export(tab, "Save the question and its key")
  tab.click("Question")
  export(tab, "Save the figure as SVG")
  tab.click("Add to exam")
  show_exam(tab)
  tab.type("Exam title", title)
  _ = saved_files(tab)
  files = tab.downloads()
  for i, ending in [
    "(key).svg",
    "(question and key).html",
    "(question).svg",
    "(papers).html",
    "(keys).html",
  ] {
    expect_name_to_save(files[i].name, title, ending)
    expect files[i].text().contains(title)
  }

  // A title is only shortened if it has to be.
  expect title.size > 200 or files[..3].all(it => it.name.starts_with(title))
}

test "a sketch with no title is saved as Supply and demand" {
  tab = open_tab("/#{link.write(textbook(:tax, 600))}")
  expect download(tab, "Save the figure as SVG").name == "Supply and demand (key).svg"
}

test "a sketch's long title is cut as far as each name needs, and an exam's at 150 bytes" {
  title = "市".repeat(90)
  tab = open_tab("/#{link.write(textbook(:tax, 600).with_wording(Wording { title }))}")
  export(tab, "Save the figure as SVG")
  export(tab, "Save the question and its key")
  tab.click("Add to exam")
  show_exam(tab)
  tab.type("Exam title", title)
  _ = saved_files(tab)
  expect tab.downloads().map(file => file.name) == [
    "{"市".repeat(76)} (key).svg",
    "{"市".repeat(71)} (question and key).html",
    "{"市".repeat(50)} (papers).html",
    "{"市".repeat(50)} (keys).html",
  ]
}

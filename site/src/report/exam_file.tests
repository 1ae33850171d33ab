import crc
import ../rules/blanks { Blank, Column, Measure }
import ../rules/exam { Exam }
import ../rules/examples
import ../rules/samples { exam_of, three_questions }
import ../rules/version_search
import ./html_reader { all_between, read_document }
import ./printed { paragraph }
import ./story

fn papers_of(exam: Exam) -> List<Paper> {
  found = exam.questions.map(question => version_search.find(question.sketch))
  paper.papers(exam, found) else panic("the examples all have versions")
}

fn all_examples() -> Exam {
  var exam = exam_of(examples.all())
  exam.set_version_count(3)
  exam.retitle("Q&A <midterm>")
  exam
}

fn sections_of(papers: [Paper], contents: Contents, colors: Palette = :color) -> List<Text> {
  read_document(document(papers, contents, colors).text()).sections
}

fn words(html: Str) -> Text {
  "<>{html}".split('<').list().map(it => it.cut('>').1 else "").join("").words().list().join(" ")
}

test "each version has its heading, and each question names its version and its marks" {
  set_time_limit(120s)
  contents = each(Contents.papers, Contents.keys)
  sections = sections_of(papers_of(all_examples()), contents)
  expect sections.size == 24
  (key, name) = if contents == :keys { (" key", "") } else { ("", " Name:") }
  for i, section in sections {
    (version, at) = ("Version {["A", "B", "C"][i / 8]}{key}", i % 8)
    marks = [11, 11, 12, 12, 12, 11, 11, 11][at]
    expect all_between(section, "<header>", "</header>").map(it => words(it)).join("")
      == if at == 0 { "Q&amp;A &lt;midterm&gt; {version} · Total: 91 marks{name}" } else { "" }
    expect all_between(section, "<h2>", "</h2>").map(it => words(it))
      == ["Question {at + 1} {version} · {marks} marks"]
    expect all_between(section, `"marks">[`, " ").sum(it => it.to_int() else 0) == marks
    numbers = all_between(section, `"number">`, "<")
    expect numbers == List.filled_by(marks - 4, part => "{at + 1}.{part + 1}")
  }
}

test "each key answers the figure on its own version's paper" {
  set_time_limit(120s)
  (papers, colors) = (papers_of(all_examples()), each(Palette.color, Palette.black_and_white))
  (asked, answered) =
    (sections_of(papers, :papers, colors: colors), sections_of(papers, :keys, colors: colors))
  for i in 0..24 {
    sketch = version_search.find(examples.all()[i % 8]).sketches[i / 8]
    (solution, on_paper, on_key) = (sketch.solve(), asked[i], answered[i])
    todays = figure.draw(solution, Look { is_question: true, colors })
      .filter(mark => not (mark is :label(label) and label.text.starts_with("Complete the table")))
    expect on_paper.contains(svg.write(todays).text())
    expect on_key.contains(svg.write(figure.draw(solution, Look { colors })).text())
    for note in story.notes(solution, is_question: true) {
      expect on_paper.contains(paragraph(note).text())
    }

    expect on_key.contains(paragraph(story.tell(solution)).text())
    column = answers.rows(solution).filter(row => row.label != "Total").map(row => row.after)
    expect all_between(on_key, `"answer">`, "</div>").map(it => words(it.replace("><", "> <")))
      == column.map(
        it => words(([it.value, it.letters] + it.working).join(" ")).replace("'", "&#39;")
      )
  }
}

test "the papers' file has no shading, summary, answer or word on binding, even hidden" {
  set_time_limit(120s)
  var exam = all_examples()
  for question in copy exam.questions {
    var everything = copy question
    for column in Column.all {
      for measure in blanks.measures(question.sketch.policy.kind) {
        everything = everything.asking(Blank { column, measure }, 1)
      }
    }

    exam.update(everything)
  }

  papers = papers_of(exam)
  (asked, answered) =
    (document(papers, :papers, :color).text(), document(papers, :keys, :color).text())
  for secret in [
    "binding", "$97.50", "$257.50", "+$4", "A + B", "½", " = ", "cuts trade", "Shortage 80",
    `fill-opacity="0.38"`, "url(#", `class="answer"`,
  ] {
    expect answered.contains(secret) and not asked.contains(secret)
  }

  expect not asked.contains("Complete the table") and not answered.contains("Name:")
  expect asked.split_text(`class="room`).list().size == asked.split_text(`class="part"`).list().size
}

test "all three of bread's keys say that its ceiling doesn't bind, and no other does" {
  set_time_limit(120s)
  for i, section in sections_of(papers_of(all_examples()), :keys) {
    expect section.contains("not binding") == (i % 8 == 3)
  }
}

test "a key gives a part's letters and working, and keeps a signed sum on one line" {
  var exam = three_questions()
  exam.update(exam.questions[0].asking(Blank { column: :change, measure: :buyers_pay }, 1))
  key = sections_of(papers_of(exam), :keys)[0]
  expect key.contains("<b>$60</b><i>E + F</i>")
  expect key.contains(`<b><span class="sum">+$4</span></b>`)
  expect words(key).contains("From 30 to 50: ½ × 20 × ($12 − $6) = $60")
}

// Change these numbers only if the files are meant to change.
test "an exam in which no figure was swapped gives the same files from one release to the next" {
  set_time_limit(120s)
  papers = papers_of(all_examples())
  expect Contents.all.map(it => crc.crc32(0, document(papers, it, :color).text()))
    == [1_929_063_834, 3_510_885_293]
}

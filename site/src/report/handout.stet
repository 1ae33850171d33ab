// The figure with its table, in forms that can leave the page.
import markup
import extra/data_table/clipboard_text
import ../figure/figure { Look }
import ../figure/palette { Palette }
import ../figure/svg
import ../rules/solution { Solution }
import ./answers { Answer, Row }
import ./printed

const style: Html = embed "handout_style.html"

// One document to print, with the question on one sheet and its answer key on the next.
pub fn document(solution: Solution, colors: Palette) -> Html {
  question = sheet(solution, Look { is_question: true, colors })
  key = sheet(solution, Look { is_question: false, colors })
  printed.document(solution.sketch.wording.title, style, "{question}\n{key}")
}

fn sheet(solution: Solution, look: Look) -> Html {
  headings = answers.headings(solution, is_question: look.is_question)
  rows = answers.rows(solution).map(row => table_row(row, headings.size, look.is_question))
  """
    <section>
    {svg.write(figure.draw(solution, look))}
    <table><thead><tr>{headings.map(heading)}</tr></thead><tbody>{rows}</tbody></table>
    {printed.summary_and_notes(solution, look.is_question)}
    </section>
    """
}

fn table_row(row: Row, column_count: Int, is_blank: Bool) -> Html {
  shown = [row.before, row.after, Answer { value: row.change }]
  cells =
    shown[..column_count - 1].map(answer => if is_blank { blank_cell() } else { cell(answer) })
  "<tr><th>{row.label}{printed.small(row.term)}</th>{cells}</tr>\n"
}

fn cell(answer: Answer) -> Html { "<td>{printed.worked(answer)}</td>" }

fn blank_cell() -> Html { "<td class='blank'></td>" }

fn heading(text: Text) -> Html { "<th>{text}</th>" }

// The answer table, to paste into a spreadsheet, which would take a leading + for a formula.
pub fn table_text(solution: Solution) -> Text {
  headings = answers.headings(solution)
  var lines: List<List<Text>> = [copy headings]
  for row in answers.rows(solution) {
    var line: List<Text> = [
      row.label,
      on_one_line(row.before),
      on_one_line(row.after),
      row.change.replace("+", ""),
    ]
    line.truncate(headings.size)
    lines.push(line)
  }

  clipboard_text.write(lines)
}

fn on_one_line(answer: Answer) -> Text {
  details = ([answer.letters] + answer.working).filter(it => not it.is_empty())
  if details.is_empty() { answer.value } else { "{answer.value} [{details.join("; ")}]" }
}

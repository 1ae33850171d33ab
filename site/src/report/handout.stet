// The figure with its table, in forms that can leave the page.
import markup
import extra/data_table/clipboard_text
import ../figure/figure { Look }
import ../figure/palette { Palette }
import ../figure/svg
import ../rules/solution { Solution }
import ./answers { Answer, Row }
import ./runs { Run }
import ./story

const style: Html = embed "handout_style.html"

// One document to print, with the question on one sheet and its answer key on the next.
pub fn document(solution: Solution, colors: Palette) -> Html {
  """
    <!doctype html>
    <html lang="en">
    <meta charset="utf-8">
    <title>{solution.sketch.wording.title}</title>
    {style}
    {sheet(solution, Look { is_question: true, colors })}
    {sheet(solution, Look { is_question: false, colors })}
    </html>
    """
}

fn sheet(solution: Solution, look: Look) -> Html {
  headings = answers.headings(solution, is_question: look.is_question)
  rows = answers.rows(solution).map(row => table_row(row, headings.size, look.is_question))
  var remarks = story.notes(solution, is_question: look.is_question)
  if not look.is_question { remarks.insert(0, story.tell(solution)) }
  """
    <section>
    {svg.write(figure.draw(solution, look))}
    <table><thead><tr>{headings.map(heading)}</tr></thead><tbody>{rows}</tbody></table>
    {remarks.map(paragraph)}
    </section>
    """
}

fn table_row(row: Row, column_count: Int, is_blank: Bool) -> Html {
  shown = [row.before, row.after, Answer { value: row.change }]
  cells =
    shown[..column_count - 1].map(answer => if is_blank { blank_cell() } else { cell(answer) })
  "<tr><th>{row.label}{small(row.term)}</th>{cells}</tr>\n"
}

fn cell(answer: Answer) -> Html {
  "<td><b>{unbroken(answer.value)}</b><i>{answer.letters}</i>{answer.working.map(line => small(line))}</td>"
}

fn blank_cell() -> Html { "<td class='blank'></td>" }

fn heading(text: Text) -> Html { "<th>{text}</th>" }

pub fn paragraph(text: Text) -> Html { "<p>{unbroken(text)}</p>" }

pub fn small(text: Str) -> Html { "<small>{unbroken(text)}</small>" }

pub fn unbroken(text: Str) -> List<Html> { runs.split(text).map(marked_up) }

fn marked_up(run: Run) -> Html {
  if run.is_sum { "<span class=\"sum\">{run.text}</span>" } else { "{run.text}" }
}

// The answer table, to paste into a spreadsheet, which would take a leading + for a formula.
pub fn table_text(solution: Solution) -> Text {
  headings = answers.headings(solution)
  var lines: List<List<Text>> = [copy headings]
  for row in answers.rows(solution) {
    var line: List<Text> = [
      row.label,
      on_one_line(row.before),
      on_one_line(row.after),
      row.change.replace("+", ""),
    ]
    line.truncate(headings.size)
    lines.push(line)
  }

  clipboard_text.write(lines)
}

fn on_one_line(answer: Answer) -> Text {
  details = ([answer.letters] + answer.working).filter(it => not it.is_empty())
  if details.is_empty() { answer.value } else { "{answer.value} [{details.join("; ")}]" }
}

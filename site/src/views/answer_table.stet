// The worked answers, under the figure.
import extra/data_table
import ../report/answers { Answer }
import ../report/story
import ../rules/solution { Solution }
import ./unbroken { Unbroken }

const column_fields: List<Text> = ["label", "before", "after", "change"]

pub fn columns(solution: Solution, is_question: Bool) -> List<data_table.Column> {
  headings = answers.headings(solution, is_question: is_question)
  List.filled_by(
    headings.size,
    i => data_table.column(
      column_fields[i],
      headings[i],
      numeric: column_fields[i] == "change",
      cell_class: "wrap",
      has_data: false,
    ),
  )
}

pub view AnswerTable(solution: Solution, is_question: Bool) {
  live heading = if is_question { "Your answers" } else { "Worked answers" }
  live table =
    data_table.table(answers.rows(solution), row => row.label, columns(solution, is_question))

  <section id="answers" class="panel answers">
    <h2>{@heading}</h2>
    <data_table.Table table={@table} label={@heading}>
      view cell(row, field) {
        match field {
          "label" => <div><strong>{row.label}</strong><small>{row.term}</small></div>
          _ if is_question => <span class="blank"></span>
          "before" => <Worked answer={row.before} class="before"/>
          "after" => <Worked answer={row.after} class="after"/>
          else => <strong class="difference"><Unbroken text={row.change}/></strong>
        }
      }
    </data_table.Table>
    for note in story.notes(solution, is_question: is_question) {
      <p class="note muted"><Unbroken text={note}/></p>
    }
  </section>
}

pub view Worked(answer: Answer, ...div) {
  <div ...>
    <strong><Unbroken text={answer.value}/></strong>
    if not answer.letters.is_empty() { <wbr/><span class="letters">{answer.letters}</span> }
    for i, line in answer.working key i { <small><Unbroken text={line}/></small> }
  </div>
}

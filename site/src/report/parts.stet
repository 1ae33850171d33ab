// A blank of the table as a part of an exam question: what it asks, and its answer.
import ../rules/blanks { Blank, Measure }
import ../rules/policy { Kind }
import ../rules/question { Marks, Question }
import ../rules/solution { Solution }
import ./answers { Answer, Row }
import ./story

pub data WrittenPart { number: Text, sentence: Text, marks: Marks, is_area: Bool, answer: Answer }

// The screen, the papers and the keys all list these.
pub fn written(question: Question, number: Int) -> List<WrittenPart> {
  (solution, asked) = (question.sketch.solve(), question.parts())
  rows = answers.rows(solution)
  List.filled_by(asked.size, i => WrittenPart {
    number: "{number}.{i + 1}",
    sentence: sentence(asked[i].blank, solution),
    marks: asked[i].marks,
    is_area: asked[i].blank.is_area(),
    answer: answer(asked[i].blank, rows),
  })
}

pub fn in_marks(count: Int) -> Text { count.with_noun("mark", "marks") }

// This is the same for any answer, so it can't give away that an area is $0 and has no letters.
fn sentence(blank: Blank, solution: Solution) -> Text {
  (subject, policy) =
    (noun(blank.measure, solution.sketch.policy.kind), story.policy_phrase(solution))
  ending = if blank.is_area() { ", giving the area's letters, if any, and its value." } else { "." }
  match blank.column {
    :free => "Find {subject} in the free market{ending}"
    :policy => "Find {subject} with the {policy}{ending}"
    :change => "Find the change in {subject} caused by the {policy}{ending}"
  }
}

table noun(measure: Measure, kind: Kind) -> Str {
  :quantity    | _        => "the quantity traded"
  :buyers_pay  | _        => "the price buyers pay"
  :sellers_get | _        => "the price sellers keep"
  :excess      | :ceiling => "the shortage"
  :excess      | _        => "the number of unsold units"
  :buyers      | _        => "buyers' gains (consumer surplus)"
  :sellers     | _        => "sellers' gains (producer surplus)"
  :government  | _        => "the government's net revenue"
  :lost        | _        => "the lost value (deadweight loss)"
  :total       | _        => "the total of both sides' gains, net revenue and lost value"
}

// `rows` is the sketch's worked table. A key needn't have the two sides of a change, so it shows
// them as the working.
pub fn answer(blank: Blank, rows: [Row]) -> Answer {
  row = rows.first_where(it => it.measure == blank.measure) else panic("a part is in its table")
  match blank.column {
    :free => row.before
    :policy => row.after
    :change => Answer {
      value: row.change,
      working: ["{row.after.value} − {row.before.value} = {row.change}"],
    }
  }
}

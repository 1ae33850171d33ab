// The HTML that a handout and an exam's files have in common.
import markup
import ../rules/solution { Solution }
import ./answers { Answer }
import ./runs { Run }
import ./story

pub fn document(title: Str, style: Html, body: Html) -> Html {
  """
    <!doctype html>
    <html lang="en">
    <meta charset="utf-8">
    <title>{title}</title>
    {style}
    {body}
    </html>
    """
}

// A question has only the notes, since the summary gives answers away.
pub fn summary_and_notes(solution: Solution, is_question: Bool) -> List<Html> {
  var remarks = story.notes(solution, is_question: is_question)
  if not is_question { remarks.insert(0, story.tell(solution)) }
  remarks.map(paragraph)
}

// An answer's value and letters, with its working below. The exam's keys have a line break before
// the working and a handout doesn't. They look the same, but tests pin both to the byte.
pub fn worked(answer: Answer, before_working: Str = "") -> Html {
  working = answer.working.map(line => small(line))
  "<b>{unbroken(answer.value)}</b><i>{answer.letters}</i>{before_working}{working}"
}

pub fn paragraph(text: Text) -> Html { "<p>{unbroken(text)}</p>" }

pub fn small(text: Str) -> Html { "<small>{unbroken(text)}</small>" }

fn unbroken(text: Str) -> List<Html> { runs.split(text).map(marked_up) }

fn marked_up(run: Run) -> Html {
  if run.is_sum { "<span class=\"sum\">{run.text}</span>" } else { "{run.text}" }
}

// An exam's papers, or its keys, as one document to print.
import markup
import ../figure/figure { Look }
import ../figure/palette { Palette }
import ../figure/svg
import ../rules/paper { Paper }
import ./answers { Answer }
import ./parts { WrittenPart, in_marks }
import ./printed

const style: Html = embed "exam_style.html"

pub type Contents = papers | keys

pub fn heading(title: Str) -> Text {
  if title.is_blank() { "Supply and demand exam" } else { title.trim() }
}

pub fn document(papers: [Paper], contents: Contents, colors: Palette) -> Html {
  look = Look { is_question: contents == :papers, has_instruction: false, colors }
  sections =
    papers.flat_map(paper => List.filled_by(paper.questions.size, at => section(paper, at, look)))
  title = "{heading(papers.first()?.title else "")} ({contents.name})"
  printed.document(title, style, "{sections}")
}

// Each question starts a page, and a version's first has the version's heading above it.
fn section(paper: Paper, at: Size, look: Look) -> Html {
  question = paper.questions[at]
  solution = question.sketch.solve()
  top: Html = if at == 0 { front(paper, look) } else { "" }
  """
    <section>
    {top}
    <h2>Question {at + 1}
    <span>{version_name(paper, look)} · {in_marks(question.marks())}</span></h2>
    {svg.write(figure.draw(solution, look))}
    {printed.summary_and_notes(solution, look.is_question)}
    {parts.written(question, at + 1).map(it => part(it, look))}
    </section>
    """
}

fn version_name(paper: Paper, look: Look) -> Text {
  "Version {paper.version.letter}{if look.is_question { "" } else { " key" }}"
}

fn front(paper: Paper, look: Look) -> Html {
  name_line: Html = if look.is_question { "<p class=\"name\">Name:</p>" } else { "" }
  """
    <header>
    <h1>{heading(paper.title)}</h1>
    <p><b>{version_name(paper, look)}</b> · Total: {in_marks(paper.marks())}</p>
    {name_line}
    </header>
    """
}

fn part(written: WrittenPart, look: Look) -> Html {
  below = if look.is_question { room(written.is_area) } else { answer_box(written.answer) }
  """
    <div class="part">
    <b class="number">{written.number}</b><p>{written.sentence}</p>
    <span class="marks">[{in_marks(written.marks)}]</span>{below}
    </div>
    """
}

// The room depends only on what's asked, since the length of the working would be a hint.
fn room(is_area: Bool) -> Html {
  if is_area { "<div class=\"room tall\"></div>" } else { "<div class=\"room\"></div>" }
}

fn answer_box(answer: Answer) -> Html {
  "<div class=\"answer\">{printed.worked(answer, before_working: "\n")}</div>"
}

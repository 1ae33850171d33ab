// The ways to take the exam away, and to forget it.
import icons { Icon }
import unicode
import widgets/dialog
import ../exam_store
import ../figure/figure { Look }
import ../figure/palette { Palette }
import ../report/exam_file { Contents }
import ../report/file_name
import ../rules/exam_link
import ../rules/paper { Paper }
import ../version_finder
import ./export_menu { address }
import ./figure_bar { ColorSwitch }

pub view SavingPanel(edit look: Look) {
  live papers = if version_finder.presses.is_empty() {
    paper.papers(exam_store.current, version_finder.found)
  } else {
    none
  }

  <section class="panel">
    <h2>"Printing and sharing"</h2>
    <ColorSwitch look={edit @look}/>
    <div class="row">
      for contents in Contents.all {
        <button
          class.primary={contents == :papers}
          disabled={@papers is none}
          on.click={save(@papers else return, contents, @look.colors)}
        >
          <Icon name={icons.download}/>"Save the {contents.name}"
        </button>
      }
    </div>
    if exam_store.current.version_count > 1 { <TitleWarnings/> }
    <div class="row">
      <button
        class="ghost small"
        disabled={exam_store.current.questions.is_empty()}
        on.click={export_menu.copy_text("link", address(exam_link.write(exam_store.current)))}
      >
        <Icon name={icons.link}/>"Copy a link to this exam"
      </button>
      <button class="ghost small" on.click={ask_to_forget()}>
        <Icon name={icons.trash_2}/>"Forget this exam"
      </button>
    </div>
  </section>
}

// Each version has its own numbers, but keeps the original's wording.
view TitleWarnings() {
  for at, question in exam_store.current.questions key question.id {
    title = question.sketch.wording.title
    if title.char_list().any(unicode.is_digit) {
      <p class="alert warning same-title" role="status">
        "Question {at + 1} has a number in its title, “{title}”. "
        "Every version prints the same title, so it may not match the figure."
      </p>
    }
  }
}

// This is short enough to leave room for either ending, so a long title is cut at the same letter
// in both files' names.
const max_title_bytes = 150

fn save(papers: [Paper], contents: Contents, colors: Palette) {
  title = exam_file.heading(exam_store.current.title)
  name = file_name.write(title, " ({contents.name}).html", max_title_bytes: max_title_bytes)
  html = exam_file.document(papers, contents, colors)
  Files.download(Files.from_bytes(name, "text/html", html.text()))
}

action ask_to_forget() {
  skip if running

  is_sure = await dialog.confirm(
    "Forget this exam?",
    detail: "It's removed for good, in every tab. Any earlier exams stay. The open sketch stays, "
      + "and so do those listed under Examples, even if they were questions.",
    accept: "Forget it",
    decline: "Keep it",
    is_destructive: true,
  )

  if is_sure { exam_store.forget_current() }
}

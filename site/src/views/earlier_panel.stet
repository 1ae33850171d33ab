// The exams that were replaced, which she can open again.
import icons { Icon }
import widgets/dialog
import ../exam_opening
import ../exam_store
import ../report/exam_file
import ../report/parts { in_marks }
import ../report/story
import ../rules/exam { Exam }

pub view EarlierPanel() {
  if not exam_store.earlier.is_empty() {
    <section class="panel earlier-exams">
      <h2>"Earlier exams"</h2>
      <small class="muted">"The last five that were replaced are kept, newest first."</small>
      <ul class="list">
        for i, listed in exam_store.earlier key i {
          <ExamRow listed={listed} number={i + 1}/>
        }
      </ul>
      <div class="row">
        <button class="ghost small" on.click={ask_to_forget()}>
          <Icon name={icons.trash_2}/>"Forget these exams"
        </button>
      </div>
    </section>
  }
}

// Many exams have no title, so their questions are named too.
view ExamRow(listed: Exam, number: Int) {
  <li>
    <div>
      <strong class="title">{exam_file.heading(listed.title)}</strong>
      <small class="size">
        "{listed.questions.size.with_noun("question", "questions")}, {in_marks(listed.marks())}"
      </small>
      <small class="figures">
        {listed.questions.map(it => story.describe(it.sketch)).join(", ")}
      </small>
    </div>
    <button
      class="small"
      aria-label="Open earlier exam {number}"
      on.click={exam_opening.open_earlier(listed)}
    >
      "Open"
    </button>
  </li>
}

action ask_to_forget() {
  skip if running

  is_sure = await dialog.confirm(
    "Forget the earlier exams?",
    detail: "They're removed for good, in every tab. The open exam stays, but its Undo and Redo "
      + "are cleared.",
    accept: "Forget them",
    decline: "Keep them",
    is_destructive: true,
  )

  if is_sure { exam_store.forget_earlier() }
}

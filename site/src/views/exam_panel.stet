// The exam as a whole: its title and its list of questions.
import icons { Icon }
import extra/sortable { Sortable }
import ../exam_store
import ../exam_workspace
import ../report/parts { in_marks }
import ../report/story
import ../rules/question { Question }
import ../workspace

pub view ExamPanel() {
  exam = exam_store.current

  <section class="panel">
    <header>
      <h2>"The exam"</h2>
      if not exam.questions.is_empty() {
        <span class="badge primary exam-marks">{in_marks(exam.marks())}</span>
      }
    </header>
    <label>
      "Exam title"
      <input value={exam.title} on.input={exam_workspace.retitle(value)}/>
    </label>
    if exam.questions.size > 1 {
      <small class="muted">"Pick a question to see it, and to choose what it asks."</small>
    }
    <Sortable
      items={exam.questions}
      id={question => question.id}
      name={question => story.describe(question.sketch)}
      label="Questions"
      class="questions"
      by_handle_only={true}
      on.move={exam_workspace.move(value.id, value.to.index)}
    >
      view row(question) { <QuestionRow question={question}/> }
    </Sortable>
    <div class="open-sketch">
      <p><small class="muted">"The open sketch"</small>{story.describe(workspace.current)}</p>
      <AddToExam/>
    </div>
  </section>
}

pub view AddToExam() {
  <button on.click={exam_workspace.add_open_sketch()}>
    <Icon name={icons.list_plus}/>"Add to exam"
  </button>
}

view QuestionRow(question: Question) {
  at = exam_store.current.position_of(question.id) else return
  (number, count) = (at + 1, exam_store.current.questions.size)

  <div class="question">
    <button
      class="plain name"
      aria-current={at == exam_workspace.viewed}
      on.click={exam_workspace.view_question(question.id)}
    >
      "{number}. {story.describe(question.sketch)}"
    </button>
    <small class="muted size">
      "{question.asked.size.with_noun("part", "parts")}, {in_marks(question.marks())}"
    </small>
    <div class="row">
      <button
        class="small"
        aria-label="Open question {number}"
        data-tip="Open it as a sketch"
        on.click={workspace.open(question.sketch)}
      >
        "Open"
      </button>
      <button
        class="small"
        aria-label="Replace question {number} with the open sketch"
        data-tip="Replace it with the open sketch"
        on.click={exam_workspace.replace_with_open_sketch(question.id)}
      >
        "Replace"
      </button>
      <button
        class="ghost icon small end"
        aria-label="Move question {number} up"
        data-tip="Move up"
        disabled={at == 0}
        on.click={exam_workspace.move(question.id, at - 1)}
      >
        <Icon name={icons.arrow_up}/>
      </button>
      <button
        class="ghost icon small"
        aria-label="Move question {number} down"
        data-tip="Move down"
        disabled={number == count}
        on.click={exam_workspace.move(question.id, at + 1)}
      >
        <Icon name={icons.arrow_down}/>
      </button>
      <button
        class="ghost icon small"
        aria-label="Remove question {number}"
        data-tip="Remove"
        on.click={exam_workspace.remove(question.id)}
      >
        <Icon name={icons.trash_2}/>
      </button>
    </div>
  </div>
}

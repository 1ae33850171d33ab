// The exam's tab.
import ../exam_workspace
import ./exam_panel { ExamPanel }

pub view ExamScreen() {
  <main class="exam">
    <aside><ExamPanel/></aside>
    if exam_workspace.current.questions.is_empty() {
      <section class="panel empty">
        <h2>"This exam has no questions yet"</h2>
        <p>"To begin, sketch a figure that's ready for an exam, and press Add to exam."</p>
      </section>
    }
  </main>
}

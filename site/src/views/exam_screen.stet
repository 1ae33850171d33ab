// The exam's tab.
import ../exam_store
import ../exam_workspace
import ../figure/figure { Look }
import ../rules/versions { Version }
import ./earlier_panel { EarlierPanel }
import ./exam_panel { ExamPanel }
import ./question_panels { QuestionPanels }
import ./saving_panel { SavingPanel }
import ./versions_panel { VersionsPanel }

pub view ExamScreen(edit look: Look) {
  var version = Version.a

  <main class="exam">
    <aside class="screen-only">
      <ExamPanel/>
      <VersionsPanel/>
      <SavingPanel look={edit @look}/>
      <EarlierPanel/>
    </aside>
    if exam_store.current.questions.get(exam_workspace.viewed) is some(question) {
      <div class="viewed" key={question.id}>
        <QuestionPanels
          question={question}
          number={exam_workspace.viewed + 1}
          version={edit @version}
          colors={@look.colors}
        />
      </div>
    } else {
      <section class="panel empty">
        <h2>"This exam has no questions yet"</h2>
        <p>"To begin, sketch a figure that's ready for an exam, and press Add to exam."</p>
      </section>
    }
  </main>
}

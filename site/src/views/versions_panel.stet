// How many versions the exam has, and whether they've all been found.
import ../exam_store
import ../exam_workspace
import ../report/story
import ../rules/versions { Version }
import ../version_finder

table count_name(last: Version) -> Str {
  :a => "One"
  :b => "Two"
  :c => "Three"
}

pub view VersionsPanel() {
  exam = exam_store.current

  <section class="panel">
    <header>
      <h2>"Versions"</h2>
      <div class="segmented" role="group" aria-label="Number of versions">
        for i, last in Version.all key last {
          <button
            aria-pressed={exam.version_count == i + 1}
            on.click={exam_workspace.set_version_count(i + 1)}
          >
            {count_name(last)}
          </button>
        }
      </div>
    </header>
    <div class="progress" role="status">
      // There's always one line here, so that the buttons below don't jump when a search ends.
      if not version_finder.presses.is_empty() {
        <p class="muted"><span class="spinner"></span>" Looking for another figure…"</p>
      } else if version_finder.waiting.is_empty() {
        <p class="muted">"Each version gets its own numbers."</p>
      } else {
        <p class="muted">
          <span class="spinner"></span>
          " Finding versions, with {version_finder.waiting.size} to go…"
        </p>
      }
      for at, question in exam.questions key question.id {
        count = (question.versions_in(version_finder.found) else continue).sketches.size
        if count < exam.version_count {
          <p class="alert warning too-few">
            "No version {Version.all[count].letter} was found for question {at + 1}, "
            "{story.describe(question.sketch)}. Replace or remove it, or pick fewer versions."
          </p>
        }
      }
    </div>
  </section>
}

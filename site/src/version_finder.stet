// Finds the exam's versions in the background, one question at a time.
import worker
import ./exam_workspace
import ./rules/version_search
import ./rules/versions { Versions }

// This keeps those of questions that have gone, so that Undo has them at once.
pub var found = List<Versions>()

// The figures that are still to be searched.
pub live waiting = if exam_workspace.current.version_count == 1 {
  []
} else {
  exam_workspace.current.questions.filter(it => it.versions_in(@found) is none).map(it => it.sketch)
}

live next = @waiting.first()

task search {
  restart on @next

  sketch = copy @next else return

  // If a worker can't be loaded, a pause is better than no versions.
  versions = (await worker.run(() => version_search.find(sketch))) else version_search.find(sketch)
  @found.push(versions)
}

// Finds the exam's versions in the background, one question at a time, and other figures for them.
import worker
import widgets/toasts
import ./exam_store
import ./exam_workspace
import ./rules/exam { Press }
import ./rules/question { Question }
import ./rules/version_search
import ./rules/versions { Version, Versions }

// This keeps those of questions that have gone, so that Undo has them at once.
pub var found = List<Versions>()

// The figures that are still to be searched.
pub live waiting = if exam_store.current.version_count == 1 {
  []
} else {
  exam_store.current.questions.filter(it => it.versions_in(@found) is none).map(it => it.sketch)
}

live next = @waiting.first()

task search {
  restart on @next

  sketch = copy @next else return

  // If a worker can't be loaded, a pause is better than no versions.
  versions = (await worker.run(() => version_search.find(sketch))) else version_search.find(sketch)
  @found.push(versions)
}

// The presses of "Try another" that haven't been answered, oldest first.
pub var presses = List<Press>()

live next_press = @presses.first()

pub fn is_looking_for(id: Int) -> Bool { @presses.any(press => press.id == id) }

pub fn try_another(question: Question, version: Version) {
  if is_looking_for(question.id) { return }
  versions = question.versions_in(@found) else return
  @presses.push(Press { id: question.id, version, versions })
}

pub fn stop_looking() { @presses.clear() }

task drop_outdated_presses {
  restart on exam_store.current

  @presses.retain(press => exam_store.current.is_waiting_for(press, @found))
}

task answer_press {
  restart on @next_press

  press = copy @next_press else return
  other = (await worker.run(() => version_search.find_another(press.versions, press.version)))
    else version_search.find_another(press.versions, press.version)
  @presses.retain(it => it != press)
  if other is some(sketch) {
    exam_workspace.swap(press, sketch, @found)
  } else if exam_store.current.position_of(press.id) is some(at) {
    toasts.show(
      "No other figure was found for version {press.version.letter} of question {at + 1}, "
        + "so this one stays.",
      kind: :warning,
    )
  }
}

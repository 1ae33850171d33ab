// Puts a whole exam in place of the one that's open, from a link or from the list of earlier ones.
import router
import widgets/toasts
import ./exam_history
import ./exam_store
import ./rules/exam { Exam }
import ./rules/exam_link
import ./screens
import ./version_finder

// Returns false if that changed nothing.
fn open(next: Exam) -> Bool {
  version_finder.stop_looking()
  exam_store.catch_up()
  exam_history.record_replacement(next)
}

pub fn open_earlier(listed: Exam) {
  exam_store.catch_up()
  if exam_store.earlier.has(listed) and open(listed) { Window.scroll_to("top") }
}

task open_link {
  restart on router.fragment()

  if not router.fragment().starts_with(exam_link.prefix) { return }
  if exam_link.read(router.fragment()) is some(linked) {
    kept = if exam_store.current.questions.is_empty() {
      ""
    } else {
      ", which is kept under Earlier exams"
    }

    if open(linked) {
      toasts.show("This is the link's exam. Undo brings back the one before{kept}.")
    }

    screens.show(:exam)
  } else {
    toasts.show(
      "That link is damaged, or breaks the rules for an exam, so it wasn't opened.",
      kind: :warning,
    )
  }

  // Otherwise a reload would open the link again, over any changes made since.
  router.replace("/")
}

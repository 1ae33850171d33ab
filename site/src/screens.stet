// Whether the sketch or the exam is showing. Undo and Redo act on the one that is.
import ./exam_history
import ./workspace

pub table Screen | label: Str {
  sketch         | "Sketch"
  exam           | "Exam"
}

pub var showing = Screen.sketch

pub live can_undo = if @showing == :exam { exam_history.can_undo } else { workspace.can_undo }
pub live can_redo = if @showing == :exam { exam_history.can_redo } else { workspace.can_redo }

// Each starts at its top, even if it's opened from far down the other.
pub fn show(screen: Screen) {
  if screen != @showing { Window.scroll_to("top") }
  @showing = screen
}

pub fn step_back() {
  if @showing == :exam { exam_history.step_back() } else { workspace.step_back() }
}

pub fn step_forward() {
  if @showing == :exam { exam_history.step_forward() } else { workspace.step_forward() }
}

// The sketch that's open, which the browser saves, and its history.
import router
import storage
import extra/undo
import widgets/toasts
import ./rules/examples
import ./rules/link
import ./rules/sketch { Sketch, Wording }
import ./screens
import ./slots

const earlier_key = "earlier"

live saved = storage.slot("sketch", examples.coffee(), on.outside_change: forget_history())

// The sketches that links and examples have replaced, newest first. Undo lasts only as long as its
// tab, and so can't be counted on to bring one back.
live saved_earlier =
  storage.slot(earlier_key, List<Sketch>(), on.outside_change: follow_forgetting())

pub live earlier = @saved_earlier.value

const max_earlier = 20

// A gesture that's under way shows a draft, which becomes one step of the history when it ends.
var draft: Sketch? = none
var history = undo.History<Sketch>.new()
var is_rewording = false

pub live current = @draft else @saved.value
pub live solution = @current.solve()
pub live is_previewing = @draft is not none
pub live can_undo = @history.can_undo() or @current != @saved.value
pub live can_redo = @history.can_redo()

pub fn preview(next: Sketch) { @draft = next }

pub fn cancel_preview() { @draft = none }

pub fn keep_preview() { change(@current) }

pub fn change(next: Sketch) {
  if next != @saved.value {
    @history.record(@saved.value)
    @saved.set(next)
  }

  @draft = none
  @is_rewording = false
}

// Puts a whole sketch in place of the one that's open.
pub fn open(next: Sketch) {
  replaced = copy @current
  if replaced != next and not examples.all().has(replaced) {
    @saved_earlier.change(sketches => {
      sketches.retain(it => it != replaced)
      sketches.insert(0, replaced)
      sketches.truncate(max_earlier)
    })
  }

  change(next)
  screens.show(:sketch)
}

// The history goes too, since Undo or Redo would bring those sketches back.
pub fn forget_earlier() {
  @saved_earlier.set([])
  slots.erase_hidden_copies(earlier_key)
  forget_history()
}

// Nothing but forgetting empties the list.
fn follow_forgetting() {
  if @saved_earlier.value.is_empty() { forget_history() }
}

// A run of changes to the wording, such as each key of a title, is one step.
pub fn reword(wording: Wording) {
  next = @current.with_wording(wording)
  if next == @current { return }
  if @is_rewording and not @is_previewing { @saved.set(next) } else { change(next) }
  @is_rewording = true
}

pub fn step_back() {
  keep_preview()
  var restored = copy @saved.value
  if @history.undo(edit restored) { @saved.set(restored) }
}

pub fn step_forward() {
  keep_preview()
  var restored = copy @saved.value
  if @history.redo(edit restored) { @saved.set(restored) }
}

// Once another tab has changed the sketch, Undo here would erase its work.
fn forget_history() {
  @history.clear()
  @draft = none
  @is_rewording = false
}

task open_link {
  restart on router.fragment()

  if not router.fragment().starts_with(link.prefix) { return }
  if link.read(router.fragment()) is some(linked) {
    if linked != @current {
      toasts.show("This is the link's figure. Undo brings back the one before.")
    }

    open(linked)
  } else {
    toasts.show("That link is damaged, so its figure couldn't be opened.", kind: :warning)
  }

  // Otherwise a reload would open the link again, over any changes made since.
  router.replace("/")
}

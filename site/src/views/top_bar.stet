// The page's name, and the commands that act on the whole sketch.
import icons { Icon }
import widgets/menus
import ../figure/figure { Look }
import ../rules/examples
import ../rules/sketch { Sketch }
import ../workspace
import ./export_menu { ExportMenu }

pub view TopBar(look: Look) {
  <header class="screen-only">
    <h1>
      <img src="/icon.svg" alt=""/>
      "Supply and Demand Sketcher"
    </h1>
    <div class="row">
      <button
        class="ghost icon"
        aria-label="Undo"
        data-tip="Undo"
        disabled={not workspace.can_undo}
        on.click={workspace.step_back()}
      >
        <Icon name={icons.undo_2}/>
      </button>
      <button
        class="ghost icon"
        aria-label="Redo"
        data-tip="Redo"
        disabled={not workspace.can_redo}
        on.click={workspace.step_forward()}
      >
        <Icon name={icons.redo_2}/>
      </button>
      <ExamplesMenu/>
      <ExportMenu look={look}/>
    </div>
  </header>
}

view ExamplesMenu() {
  <menus.Menu>
    view label() { <Icon name={icons.book_open}/>"Examples" }
    for i, example in examples.all() key i {
      <menus.MenuItem on.click={workspace.open(example)}>{example.wording.title}</menus.MenuItem>
    }
    if not workspace.earlier.is_empty() {
      <div class="earlier" role="group" aria-label="Your earlier sketches">
        <small class="muted" aria-hidden="true">"Your earlier sketches"</small>
        for i, sketch in workspace.earlier key i {
          <menus.MenuItem on.click={workspace.open(sketch)}>{describe(sketch)}</menus.MenuItem>
        }
      </div>
      <menus.MenuItem on.click={workspace.forget_earlier()}>
        <Icon name={icons.trash_2}/>"Forget these sketches"
      </menus.MenuItem>
    }
  </menus.Menu>
}

// Sketches that began as the same example often still have its title.
fn describe(sketch: Sketch) -> Text {
  (title, kind) = (sketch.wording.title, sketch.policy.kind)
  amount = if kind == :free { "" } else { " of {sketch.amount_text()}" }
  "{if title.is_blank() { "Untitled" } else { title }} ({kind.noun}{amount})"
}

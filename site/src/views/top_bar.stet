// The page's name, and the commands that act on the whole sketch.
import icons { Icon }
import widgets/menus
import ../figure/figure { Look }
import ../rules/examples
import ../workspace
import ./export_menu { ExportMenu }

pub view TopBar(look: Look) {
  <header class="screen-only">
    <h1>
      <img src="/icon.svg" alt=""/>
      "Supply and Demand Sketcher"
    </h1>
    <div class="row">
      <button
        class="ghost icon"
        aria-label="Undo"
        data-tip="Undo"
        disabled={not workspace.can_undo}
        on.click={workspace.step_back()}
      >
        <Icon name={icons.undo_2}/>
      </button>
      <button
        class="ghost icon"
        aria-label="Redo"
        data-tip="Redo"
        disabled={not workspace.can_redo}
        on.click={workspace.step_forward()}
      >
        <Icon name={icons.redo_2}/>
      </button>
      <ExamplesMenu/>
      <ExportMenu look={look}/>
    </div>
  </header>
}

view ExamplesMenu() {
  <menus.Menu>
    view label() { <Icon name={icons.book_open}/>"Examples" }
    for i, example in examples.all() key i {
      <menus.MenuItem on.click={workspace.change(example)}>{example.wording.title}</menus.MenuItem>
    }
  </menus.Menu>
}

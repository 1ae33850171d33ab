// The page's name, its two tabs, and the commands that act on the whole sketch.
import icons { Icon }
import widgets/menus
import widgets/tabs
import ../exam_store
import ../figure/figure { Look }
import ../report/story
import ../rules/examples
import ../screens { Screen }
import ../workspace
import ./exam_panel { AddToExam }
import ./export_menu { ExportMenu }

pub view TopBar(look: Look) {
  <header id="top" class="screen-only">
    <h1>
      <img src="/icon.svg" alt=""/>
      "Supply and Demand Sketcher"
    </h1>
    <div class="screens">
      <ScreenTabs/>
      if screens.showing == :sketch { <AddToExam/> }
    </div>
    <div class="row">
      <button
        class="ghost icon"
        aria-label="Undo"
        data-tip="Undo"
        disabled={not screens.can_undo}
        on.click={screens.step_back()}
      >
        <Icon name={icons.undo_2}/>
      </button>
      <button
        class="ghost icon"
        aria-label="Redo"
        data-tip="Redo"
        disabled={not screens.can_redo}
        on.click={screens.step_forward()}
      >
        <Icon name={icons.redo_2}/>
      </button>
      if screens.showing == :sketch {
        <ExamplesMenu/>
        <ExportMenu look={look}/>
      }
    </div>
  </header>
}

view ScreenTabs() {
  count = exam_store.current.questions.size

  <tabs.Tabs
    id="screen"
    aria-label="Sketch or exam"
    items={Screen.all}
    selected={screens.showing}
    on.select={screens.show(value)}
  >
    view label(screen) {
      {screen.label}
      if screen == :exam and count > 0 { " " <span class="badge">"{count}"</span> }
    }
  </tabs.Tabs>
}

view ExamplesMenu() {
  <menus.Menu>
    view label() { <Icon name={icons.book_open}/>"Examples" }
    for i, example in examples.all() key i {
      <menus.MenuItem on.click={workspace.open(example)}>{example.wording.title}</menus.MenuItem>
    }
    if not workspace.earlier.is_empty() {
      <div class="earlier" role="group" aria-label="Your earlier sketches">
        <small class="muted" aria-hidden="true">"Your earlier sketches"</small>
        for i, sketch in workspace.earlier key i {
          <menus.MenuItem on.click={workspace.open(sketch)}>
            {story.describe(sketch)}
          </menus.MenuItem>
        }
      </div>
      <menus.MenuItem on.click={workspace.forget_earlier()}>
        <Icon name={icons.trash_2}/>"Forget these sketches"
      </menus.MenuItem>
    }
  </menus.Menu>
}

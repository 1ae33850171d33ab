import router
import widgets/dialog
import widgets/shortcuts
import widgets/tabs
import widgets/toasts
import widgets/tooltips
import ./figure/figure { Look }
import ./gestures
import ./screens
import ./views/answer_table { AnswerTable }
import ./views/board { Board, Hint }
import ./views/exam_screen { ExamScreen }
import ./views/figure_bar { FigureBar }
import ./views/gains_panel { GainsPanel }
import ./views/policy_panel { PolicyPanel }
import ./views/tidy_panel { TidyPanel }
import ./views/top_bar { TopBar }
import ./workspace

type Shortcut = undo | redo | cancel

const commands: List<shortcuts.Command<Shortcut>> = [
  shortcuts.Command { id: Shortcut.undo, label: "Undo", keys: "mod+z" },
  shortcuts.Command { id: Shortcut.redo, label: "Redo", keys: "mod+shift+z" },
  shortcuts.Command { id: Shortcut.cancel, label: "Cancel a drag", keys: "escape" },
]

fn run(shortcut: Shortcut) {
  match shortcut {
    :undo => screens.step_back()
    :redo => screens.step_forward()
    :cancel => gestures.abandon()
  }
}

// A reload can make the page too short for its old scroll position, which then keeps pulling it
// down. Going to the same address ends that, and adds nothing to the browser's history.
task start_at_top {
  if router.url == "/" { router.push("/") }
}

view Page() {
  var listener = shortcuts.Listener()
  var look = Look {}

  <div
    class="desk"
    on.keydown={if @listener.press(event, commands) is some(shortcut) { run(shortcut) }}
  >
    <TopBar look={@look}/>
    <tabs.Panel id="screen">
      match screens.showing {
        :sketch => <SketchScreen look={edit @look}/>
        :exam => <ExamScreen look={edit @look}/>
      }
    </tabs.Panel>
    <dialog.ConfirmDialog/>
    <tooltips.Tooltips/>
    <toasts.ToastList/>
  </div>
}

view SketchScreen(edit look: Look) {
  live marks = figure.draw(workspace.solution, @look)

  <main>
    <section class="panel drawing light">
      <FigureBar look={edit @look}/>
      <Board marks={@marks}/>
      <Hint/>
    </section>
    <aside class="screen-only">
      <PolicyPanel/>
      <GainsPanel solution={workspace.solution}/>
      <TidyPanel/>
    </aside>
    <AnswerTable solution={workspace.solution} is_question={@look.is_question}/>
  </main>
}

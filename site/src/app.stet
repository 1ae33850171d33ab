import widgets/shortcuts
import widgets/tooltips
import ./figure/figure
import ./figure/frame
import ./views/gains_panel { GainsPanel }
import ./views/picture { Picture }
import ./views/policy_panel { PolicyPanel }
import ./views/top_bar { TopBar }
import ./workspace

type Shortcut = undo | redo

const commands: List<shortcuts.Command<Shortcut>> = [
  shortcuts.Command { id: Shortcut.undo, label: "Undo", keys: "mod+z" },
  shortcuts.Command { id: Shortcut.redo, label: "Redo", keys: "mod+shift+z" },
]

fn run(shortcut: Shortcut) {
  match shortcut {
    :undo => workspace.step_back()
    :redo => workspace.step_forward()
  }
}

view Page() {
  var listener = shortcuts.Listener()

  <div
    class="desk"
    on.keydown={if @listener.press(event, commands) is some(shortcut) { run(shortcut) }}
  >
    <TopBar/>
    <main>
      <section class="panel drawing">
        <svg viewBox="0 0 {frame.width} {frame.height}" role="img" aria-label="Supply and demand">
          <Picture marks={figure.draw(workspace.solution, :color)}/>
        </svg>
      </section>
      <aside class="screen-only">
        <PolicyPanel/>
        <GainsPanel solution={workspace.solution}/>
      </aside>
    </main>
    <tooltips.Tooltips/>
  </div>
}

// Says whether the figure's answers would suit an exam, and offers to make them.
import icons { Icon }
import widgets/toasts
import ../rules/tidy
import ../rules/tidying
import ../workspace

pub view TidyPanel() {
  solution = workspace.solution

  <section class="panel readiness" class.ready={tidy.is_tidy(solution)}>
    if tidy.is_tidy(solution) {
      <Icon name={icons.circle_check}/>
      <p><strong>"Ready for an exam"</strong>"Nothing needs rounding."</p>
    } else if solution.free.trade.quantity == 0 {
      <Icon name={icons.triangle_alert}/>
      <p><strong>"There's no free-market trade"</strong>"Start demand higher than supply."</p>
    } else {
      <Icon name={icons.calculator}/>
      <p>
        <strong>"Exact, but awkward"</strong>
        if tidy.lands_on_whole_units(solution) {
          "Some answers have fractions."
        } else {
          "Lines cross between units."
        }
      </p>
      <button on.click={tidy_up()}><Icon name={icons.wand_sparkles}/>"Tidy up"</button>
    }
  </section>
}

fn tidy_up() {
  if tidying.nearest_tidy(workspace.current) is some(found) {
    workspace.change(found)
  } else {
    toasts.show("No tidy figure was found near this one. Try it with fewer corners.")
  }
}

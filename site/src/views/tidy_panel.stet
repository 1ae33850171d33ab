// Says whether the figure's answers would suit an exam, and offers to make them.
import icons { Icon }
import widgets/toasts
import ../rules/readiness
import ../rules/readings
import ../rules/solution { Solution }
import ../rules/tidying
import ../workspace

pub view TidyPanel() {
  solution = workspace.solution
  verdict = readiness.judge(solution)

  <section class="panel readiness" class.ready={verdict == :ready}>
    match verdict {
      :ready => {
        <Icon name={icons.circle_check}/>
        <p><strong>"Ready for an exam"</strong>"Nothing needs rounding."</p>
      }
      :no_trade => {
        <Icon name={icons.triangle_alert}/>
        <p><strong>"There's no free-market trade"</strong>"Start demand higher than supply."</p>
      }
      :runs_off => {
        <Icon name={icons.triangle_alert}/>
        <p><strong>"Runs off the curves"</strong>{what_to_try(solution)}</p>
      }
      :awkward => {
        <Icon name={icons.calculator}/>
        <p>
          <strong>"Exact, but awkward"</strong>
          if readiness.lands_on_whole_units(solution) {
            "Some answers have fractions."
          } else {
            "Lines cross between units."
          }
        </p>
      }
    }
    if verdict is :runs_off | :awkward {
      <button on.click={tidy_up()}><Icon name={icons.wand_sparkles}/>"Tidy up"</button>
    }
  </section>
}

fn what_to_try(solution: Solution) -> Str {
  if not readings.run_off(solution) { return "Try it with fewer corners." }

  // No amount helps unless the curves cross. If they do, one that's nearer the free market will.
  do_cross = readings.both_reach(solution, solution.free.trade)
  match if do_cross { solution.sketch.policy.kind } else { :free } {
    :free => "Try making them cross inside the paper."
    :tax => "Try a smaller tax."
    :subsidy => "Try a smaller subsidy."
    :ceiling => "Try a higher ceiling."
    :floor => "Try a lower floor."
    :quota => "Try a larger quota."
  }
}

fn tidy_up() {
  if tidying.nearest_ready(workspace.current) is some(found) {
    workspace.change(found)
  } else {
    toasts.show("No tidy figure was found near this one. {what_to_try(workspace.solution)}")
  }
}

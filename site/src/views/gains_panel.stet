// Who gains and who loses, at a glance.
import ../report/story
import ../rules/money { Money }
import ../rules/outcome { Outcome, Share }
import ../rules/solution { Solution }
import ./unbroken { Unbroken }

pub view GainsPanel(solution: Solution) {
  (free, outcome, kind) = (solution.free, solution.outcome, solution.sketch.policy.kind)

  // A subsidy's gains run past the free market's total, by just what it costs.
  span = free.total() + max(-outcome.government, 0)

  <section class="panel">
    <header>
      <h2>"Who gains, who loses"</h2>
      if solution.is_slack() {
        <span class="badge warning verdict">"Not binding"</span>
      } else if kind.is_limit() {
        <span class="badge primary verdict">"Binding"</span>
      }
    </header>
    <p class="story" role="status"><Unbroken text={story.tell(solution)}/></p>
    if span > 0 {
      <div class="bars" aria-hidden="true">
        <Bar label="Free" outcome={free} span={span}/>
        if kind != :free {
          <Bar label={kind.label} outcome={outcome} span={span}/>
        }
      </div>
    }
    <dl>
      for share in Share.all {
        change = outcome.of(share) - free.of(share)
        <div class="row-{share.name}">
          <dt><span class="dot fill-{share.name}"></span>{share.label}</dt>
          <dd class="change">
            if change != 0 { <Unbroken text={solution.write_change(change)}/> }
          </dd>
          <dd class="share"><Unbroken text={solution.write(outcome.of(share))}/></dd>
        </div>
      }
      <div>
        <dt class="total">"Free market's total"</dt>
        <dd class="total"><Unbroken text={solution.write(free.total())}/></dd>
      </div>
    </dl>
    <button class="link" on.click={Window.scroll_to("answers")}>"See the working ↓"</button>
  </section>
}

view Bar(label: Str, outcome: Outcome, span: Money) {
  <small class="muted">{label}</small>
  <div class="bar">
    for share in Share.all {
      percent = 100.0 * F64(outcome.of(share).abs()) / F64(span)
      <span
        class="fill-{share.name}"
        class.cost={outcome.of(share) < 0}
        style.width="{percent}%"
      ></span>
    }
  </div>
}

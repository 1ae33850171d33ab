// The controls for choosing a policy and its amount.
import widgets/tabs
import ../rules/amounts
import ../rules/policy { Kind }
import ../workspace

type TypedPrice = Decimal(2)

pub view PolicyPanel() {
  live chosen = workspace.current.policy

  <section class="panel">
    <h2>"Policy"</h2>
    <tabs.Tabs
      id="policy"
      aria-label="Policy"
      items={Kind.all}
      selected={@chosen.kind}
      on.select={workspace.change(amounts.introduce(workspace.current, value))}
    >
      view label(kind) { {kind.label} }
    </tabs.Tabs>
    <tabs.Panel id="policy" class="stack">
      if @chosen.kind == :free {
        <p class="muted">
          "Choose a policy, or pull the diamond out of the crossing: "
          "left for a tax, and right for a subsidy."
        </p>
      } else {
        <Amount key={@chosen.kind}/>
        <Suggestions/>
      }
      if @chosen.kind == :quota {
        <label>
          <input
            type="checkbox"
            role="switch"
            checked={@chosen.is_auctioned}
            on.change={workspace.change(workspace.current.with_auction(checked))}
          />
          "The government sells the licenses"
        </label>
      }
    </tabs.Panel>
  </section>
}

table amount_label(kind: Kind) -> Str {
  :free or :tax => "Tax per unit"
  :subsidy      => "Subsidy per unit"
  :ceiling      => "Highest legal price"
  :floor        => "Lowest legal price"
  :quota        => "Most units allowed"
}

fn set_amount(amount: Int) { workspace.change(workspace.current.with_amount(amount)) }

view Amount() {
  sketch = workspace.current
  (kind, amount) = (sketch.policy.kind, Int(sketch.policy.amount))

  <div class="amount">
    <label for="amount">{amount_label(kind)}</label>
    <span class="input">
      if kind == :quota {
        <input id="amount" inputmode="numeric" value={amount} on.change={set_amount(value)}/>
      } else {
        <span>{sketch.wording.currency.symbol}</span>
        <input
          id="amount"
          inputmode="decimal"
          value={TypedPrice.units(amount)}
          on.change={set_amount(value.units)}
        />
      }
    </span>
    <input
      type="range"
      aria-label="Slide the amount"
      aria-valuetext={sketch.amount_text()}
      min="0"
      max={kind.max_amount(sketch.axes)}
      step={amounts.step(kind, sketch.axes)}
      value={amount}
      on.input={workspace.preview(workspace.current.with_amount(value))}
      on.change={workspace.keep_preview()}
      on.pointerup={workspace.keep_preview()}
    />
  </div>
}

view Suggestions() {
  // The amount is left out, so that sliding it doesn't start the search again.
  live unset = workspace.current.with_amount(0)
  live found = amounts.suggested_amounts(@unset)

  <div class="suggestions">
    <small class="muted">
      if @found.is_empty() {
        "No round amount gives tidy answers on these curves."
      } else {
        "Amounts that give tidy answers"
      }
    </small>
    for i, sketch in @found key i {
      <button
        class="small"
        aria-pressed={sketch == workspace.current}
        on.click={set_amount(sketch.policy.amount)}
      >
        {sketch.amount_text()}
      </button>
    }
  </div>
}

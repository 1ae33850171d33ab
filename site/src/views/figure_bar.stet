// The controls above the figure, for how it's presented.
import icons { Icon }
import widgets/menus
import ../figure/figure { Look }
import ../rules/grid { Axes, PriceScale, QuantityScale, squares }
import ../rules/money { Currency }
import ../rules/sketch { Wording }
import ../workspace

pub view FigureBar(edit look: Look) {
  <div class="row screen-only">
    <div class="segmented" role="group" aria-label="Version">
      <button aria-pressed={not @look.is_question} on.click={@look.is_question = false}>
        "Answer key"
      </button>
      <button aria-pressed={@look.is_question} on.click={@look.is_question = true}>
        "Question"
      </button>
    </div>
    <ColorSwitch look={edit @look}/>
    <menus.Popover popup_label="Labels and scales" class="ghost end" aria-label="Labels and scales">
      view label() {
        <Icon name={icons.pencil_ruler}/><span class="wide-only">"Labels and scales"</span>
      }
      <div class="stack"><WordingFields/><ScaleFields/></div>
    </menus.Popover>
  </div>
}

pub view ColorSwitch(edit look: Look) {
  <label>
    <input
      type="checkbox"
      role="switch"
      checked={@look.colors == :black_and_white}
      on.change={@look.colors = if checked { :black_and_white } else { :color }}
    />
    "Black and white"
  </label>
}

view WordingFields() {
  wording = workspace.current.wording

  <Caption
    label="Title"
    text={wording.title}
    on.edit={workspace.reword(Wording { ..wording, title: value })}
  />
  <Caption
    label="Price axis"
    text={wording.price_axis}
    on.edit={workspace.reword(Wording { ..wording, price_axis: value })}
  />
  <Caption
    label="Quantity axis"
    text={wording.quantity_axis}
    on.edit={workspace.reword(Wording { ..wording, quantity_axis: value })}
  />
  <label>
    "Currency"
    <select
      value={wording.currency}
      on.change={workspace.reword(Wording { ..wording, currency: value })}
    >
      for currency in Currency.all { <option value={currency.name}>{currency.label}</option> }
    </select>
  </label>
}

// More than 90 letters wouldn't fit across the figure at a size that can be read.
view Caption(label: Str, text: Text, on.edit: Text) {
  <label>{label}<input maxlength="90" value={text} on.input={on.edit(value)}/></label>
}

fn rescale(axes: Axes) { workspace.change(workspace.current.with_axes(axes)) }

view ScaleFields() {
  axes = workspace.current.axes

  <label>
    "Prices go up to"
    <select value={axes.price} on.change={rescale(Axes { ..axes, price: value })}>
      for price in PriceScale.all {
        <option value={price.name}>
          {workspace.solution.write(Axes { price }.price_at(squares))}
        </option>
      }
    </select>
  </label>
  <label>
    "Quantities go up to"
    <select value={axes.quantity} on.change={rescale(Axes { ..axes, quantity: value })}>
      for quantity in QuantityScale.all {
        <option value={quantity.name}>"{Axes { quantity }.units_at(squares)} units"</option>
      }
    </select>
  </label>
}

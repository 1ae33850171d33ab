// All that a teacher sets up for one figure.
import json { Json }
import ./curve { Curve, Side }
import ./grid { Axes }
import ./market { Market }
import ./money { Currency }
import ./policy { Kind, Policy }
import ./solution { Solution }

pub data Wording {
  title: Text = "",
  price_axis: Text = "Price",
  quantity_axis: Text = "Quantity",
  currency: Currency = :dollar,
}

pub type Sketch {
  pub readonly demand: Curve,
  pub readonly supply: Curve,
  pub readonly axes: Axes,
  pub readonly policy: Policy,
  pub readonly wording: Wording,
}
  claim @demand.side == :demand and @supply.side == :supply
  claim @policy.amount <= @policy.kind.max_amount(@axes)

pub Sketch is Json

pub fn Sketch.new(
  demand: Curve,
  supply: Curve,
  axes: Axes = Axes {},
  wording: Wording = Wording {},
) -> Sketch {
  require demand.side == :demand and supply.side == :supply

  Sketch { demand, supply, axes, policy: Policy {}, wording }
}

pub fn Sketch.curve(self, side: Side) -> read Curve {
  if side == :demand { @demand } else { @supply }
}

pub fn Sketch.with_curve(self, curve: Curve) -> Sketch {
  match curve.side {
    :demand => Sketch { ..self, demand: curve }
    :supply => Sketch { ..self, supply: curve }
  }
}

// An amount that's off the paper stops at its edge.
pub fn Sketch.with_policy(self, kind: Kind, amount: Int) -> Sketch {
  kept = if kind == :free { 0 } else { amount.clamp(0, kind.max_amount(@axes)) }
  Sketch { ..self, policy: Policy { ..@policy, kind, amount: kept } }
}

pub fn Sketch.with_amount(self, amount: Int) -> Sketch { @with_policy(@policy.kind, amount) }

pub fn Sketch.with_auction(self, is_auctioned: Bool) -> Sketch {
  Sketch { ..self, policy: Policy { ..@policy, is_auctioned } }
}

pub fn Sketch.with_wording(self, wording: Wording) -> Sketch { Sketch { ..self, wording } }

// Renumbers the axes. The picture stays as it is, so the policy's amount is scaled too.
pub fn Sketch.with_axes(self, axes: Axes) -> Sketch {
  kind = @policy.kind
  (before, after) = (kind.max_amount(@axes), kind.max_amount(axes))
  emptied = Sketch { ..self, axes, policy: Policy { ..@policy, amount: 0 } }
  emptied.with_amount((@policy.amount * after + before / 2) / before)
}

// The policy's amount, as in "$6" or "30 units".
pub fn Sketch.amount_text(self) -> Text {
  if @policy.kind == :quota { return @policy.amount.with_noun("unit", "units") }
  @wording.currency.write(@policy.price())
}

pub fn Sketch.market(self) -> Market { Market(@demand, @supply, @axes) }

pub fn Sketch.solve(self) -> Solution {
  claim never panics
  claim result.sketch == self

  Solution(self)
}

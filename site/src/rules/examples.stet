// Figures to start from.
import ./curve { Curve, Side }
import ./grid { Axes, Corner, Gridline }
import ./sketch { Sketch, Wording }

pub fn first() -> Sketch {
  Sketch(
    curve(:demand, [(0, 19), (3, 15), (18, 0)]),
    curve(:supply, [(0, 3), (14, 10), (20, 17)]),
    wording: Wording {
      title: "The market for coffee",
      price_axis: "Price per bag",
      quantity_axis: "Bags per day",
    },
  ).with_policy(:tax, 600)
}

fn curve(side: Side, points: [(Gridline, Gridline)]) -> Curve {
  corners = points.map(((column, row)) => Corner { column, row })
  Curve.through(side, corners) else panic("an example's corners make a curve")
}

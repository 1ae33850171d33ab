// Short ways for tests to write curves and markets, and to generate them.
import ./curve { Curve, Side, max_corners }
import ./grid { Axes, Corner, Gridline, Units, squares }
import ./market { Market, Trade }
import ./money { Cents, from_cents }
import ./policy { Kind, Policy }
import ./sketch { Sketch }

pub fn corners(points: [(Gridline, Gridline)]) -> List<Corner> {
  points.map(((column, row)) => Corner { column, row })
}

pub fn demand(points: [(Gridline, Gridline)]) -> Curve {
  Curve.through(:demand, corners(points)) else panic("that isn't a demand curve")
}

pub fn supply(points: [(Gridline, Gridline)]) -> Curve {
  Curve.through(:supply, corners(points)) else panic("that isn't a supply curve")
}

// Makes a curve out of any points, by putting their columns and their rows in order.
pub fn any_curve(side: Side, points: [Corner]) -> Curve {
  kept = points[..min(points.size, max_corners)]
  var columns = kept.map(it => it.column).sorted()
  var rows = kept.map(it => it.row).sorted()
  if kept.size < 2 { (columns, rows) = ([0, squares], [1, 18]) }
  if side == :demand { rows.reverse() }
  columns[0] = 0
  columns[columns.size - 1] = squares

  var path = List<Corner>()
  for i, column in columns {
    corner = Corner { column, row: rows[i] }
    if not path.has(corner) { path.push(corner) }
  }

  Curve.through(side, path) else panic("sorted corners make a curve")
}

// Demand is P = 18 - Q/5 and supply is P = 3 + Q/10, so they cross at 50 units and $8.
pub fn textbook(kind: Kind, amount: Int) -> Sketch {
  Sketch(demand([(0, 18), (18, 0)]), supply([(0, 3), (20, 13)])).with_policy(kind, amount)
}

pub fn textbook_market() -> Market { textbook(:free, 0).market() }

pub fn trade(quantity: Units, buyers_pay: Cents, sellers_get: Cents) -> Trade {
  Trade { quantity, buyers_pay: from_cents(buyers_pay), sellers_get: from_cents(sellers_get) }
}

// A test that takes one of these gets a sketch of any shape, with its policy anywhere on the paper.
pub data AnySketch {
  demand: List<Corner>,
  supply: List<Corner>,
  axes: Axes,
  kind: Kind,
  reach: u8,
  is_auctioned: Bool,
}

pub fn AnySketch.sketch(self) -> Sketch {
  free = Sketch(any_curve(:demand, @demand), any_curve(:supply, @supply), axes: @axes)
  free.with_policy(@kind, @kind.max_amount(@axes) * @reach / 255).with_auction(@is_auctioned)
}

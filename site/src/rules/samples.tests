// Short ways for tests to write curves and markets, and to generate them.
import ./curve { Curve, Side, max_corners }
import ./grid { Axes, Corner, Gridline, Units, squares }
import ./market { Market, Trade }
import ./money { Cents, from_cents }

pub fn corners(points: [(Gridline, Gridline)]) -> List<Corner> {
  points.map(((column, row)) => Corner { column, row })
}

pub fn demand(points: [(Gridline, Gridline)]) -> Curve {
  Curve.through(:demand, corners(points)) else panic("that isn't a demand curve")
}

pub fn supply(points: [(Gridline, Gridline)]) -> Curve {
  Curve.through(:supply, corners(points)) else panic("that isn't a supply curve")
}

// Makes a curve out of any points, by putting their columns and their rows in order.
pub fn any_curve(side: Side, points: [Corner]) -> Curve {
  kept = points[..min(points.size, max_corners)]
  var columns = kept.map(it => it.column).sorted()
  var rows = kept.map(it => it.row).sorted()
  if kept.size < 2 { (columns, rows) = ([0, squares], [1, 18]) }
  if side == :demand { rows.reverse() }
  columns[0] = 0
  columns[columns.size - 1] = squares

  var path = List<Corner>()
  for i, column in columns {
    corner = Corner { column, row: rows[i] }
    if not path.has(corner) { path.push(corner) }
  }

  Curve.through(side, path) else panic("sorted corners make a curve")
}

// Demand is P = 18 - Q/5 and supply is P = 3 + Q/10, so they cross at 50 units and $8.
pub fn textbook_market() -> Market {
  Market(demand([(0, 18), (18, 0)]), supply([(0, 3), (20, 13)]), Axes {})
}

pub fn trade(quantity: Units, buyers_pay: Cents, sellers_get: Cents) -> Trade {
  Trade { quantity, buyers_pay: from_cents(buyers_pay), sellers_get: from_cents(sellers_get) }
}

import ./grid { squares }
import ./policy { Kind }
import ./samples { AnySketch }

// This model works in squares, from the corners alone.
const tolerance = 1e-9

// The bottom and the top of a curve, at a column that it reaches.
fn rows_at(curve: Curve, column: Int) -> (F64, F64) {
  var rows = curve.corners.filter(it => it.column == column).map(it => F64(it.row))
  for i in 1..curve.corners.size {
    (from, to) = (curve.corners[i - 1], curve.corners[i])
    if from.column < column < to.column {
      share = F64(column - from.column) / F64(to.column - from.column)
      rows.push(F64(from.row) + share * F64(to.row - from.row))
    }
  }

  (min(rows[0], rows[rows.size - 1]), max(rows[0], rows[rows.size - 1]))
}

fn has_row(curve: Curve, row: F64) -> Bool {
  (first, last) = (curve.corners[0], curve.last_corner())
  F64(min(first.row, last.row)) <= row <= F64(max(first.row, last.row))
}

// The gap between the curves only narrows, over the columns that both reach. Even where a wedge
// fits, a tie along the paper's edge can take the trade to a quantity or a price that they don't
// reach.
fn fits_between(sketch: Sketch, trade: Trade) -> Bool {
  (demand, supply, square) = (sketch.demand, sketch.supply, F64(sketch.axes.price_at(1)))
  (paid, kept) = (F64(trade.buyers_pay) / square, F64(trade.sellers_get) / square)
  first = max(demand.corners[0].column, supply.corners[0].column)
  last = min(demand.last_corner().column, supply.last_corner().column)
  first <= last
    and paid - kept <= rows_at(demand, first).1 - rows_at(supply, first).0 + tolerance
    and paid - kept >= rows_at(demand, last).0 - rows_at(supply, last).1 - tolerance
    and trade.quantity <= sketch.axes.units_at(last)
    and has_row(demand, paid)
    and has_row(supply, kept)
}

// A line along the edge that a curve ends on meets that edge as far as the side of the paper.
fn meets_row(curve: Curve, row: F64) -> Bool {
  has_row(curve, row) and (row != F64(curve.side.last_row) or curve.last_corner().column == squares)
}

fn stays_on(solution: Solution) -> Bool {
  (sketch, policy) = (solution.sketch, solution.sketch.policy)
  (free, trade) = (solution.free.trade, solution.outcome.trade)
  if free.quantity > 0 and not fits_between(sketch, free) { return false }
  row = F64(policy.amount) / F64(sketch.axes.price.per_square)
  is_stopped = trade.quantity == 0
  starts = Side.all.map(side => sketch.axes.units_at(sketch.curve(side).corners[0].column))
  solution.is_slack() or match policy.kind {
    :free | :tax | :subsidy => is_stopped or fits_between(sketch, trade)
    :ceiling => meets_row(sketch.demand, row) and (is_stopped or meets_row(sketch.supply, row))
    :floor => meets_row(sketch.supply, row) and (is_stopped or meets_row(sketch.demand, row))
    :quota => is_stopped
      or (starts[0] <= policy.amount and (starts[1] <= policy.amount or not policy.is_auctioned))
  }
}

test "a figure runs off just when its lines, as drawn, don't meet" (generated: AnySketch) {
  for kind in Kind.all {
    for reach in [generated.reach, generated.reach / 4, 0, 51, 102, 255] {
      solution = AnySketch { ..generated, kind, reach }.sketch().solve()
      expect run_off(solution) == not stays_on(solution)
    }
  }
}

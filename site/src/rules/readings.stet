// The points that the answer table reads from the curves. Past its ends, a curve is taken to run
// along the paper's edge, but a student can read only what's drawn.
import ./curve { Curve }
import ./grid { Axes, Corner }
import ./market { Trade }
import ./sketch { Sketch }
import ./solution { Solution }

// Each quantity and price that the table reads from a curve is a point of that curve as drawn.
pub spec fn are_on_curves(solution: Solution) -> Bool {
  (sketch, trade) = (solution.sketch, solution.outcome.trade)
  (demand, supply, axes) = (sketch.demand, sketch.supply, sketch.axes)
  wished = solution.wished_quantity() else trade.quantity
  is_on_both(sketch, solution.free.trade)
    and (solution.is_slack() or match sketch.policy.kind {
      :free | :tax | :subsidy => is_on_both(sketch, trade)
      :ceiling => is_on(demand, axes, wished, sketch.policy.price())
        and is_on(supply, axes, trade.quantity, sketch.policy.price())
      :floor => is_on(demand, axes, trade.quantity, sketch.policy.price())
        and is_on(supply, axes, wished, sketch.policy.price())
      :quota => is_on(demand, axes, trade.quantity, trade.buyers_pay)
        and (not sketch.policy.is_auctioned
          or is_on(supply, axes, trade.quantity, trade.sellers_get))
    })
}

spec fn is_on_both(sketch: Sketch, trade: Trade) -> Bool {
  is_on(sketch.demand, sketch.axes, trade.quantity, trade.buyers_pay)
    and is_on(sketch.supply, sketch.axes, trade.quantity, trade.sellers_get)
}

// A quantity of 0 needs no point.
spec fn is_on(curve: Curve, axes: Axes, quantity: Int, price: Int) -> Bool {
  quantity == 0 or any i in 1..curve.corners.size {
    is_on_line(curve.corners[i - 1], curve.corners[i], axes, quantity, price)
  }
}

spec fn is_on_line(from: Corner, to: Corner, axes: Axes, quantity: Int, price: Int) -> Bool {
  (left, right) = (axes.units_at(from.column), axes.units_at(to.column))
  (start, end) = (axes.price_at(from.row), axes.price_at(to.row))
  left <= quantity <= right
    and min(start, end) <= price <= max(start, end)
    and (price - start) * (right - left) == (end - start) * (quantity - left)
}

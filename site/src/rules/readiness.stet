// A figure is "Ready for an exam" if a student can work it out from the curves as they're drawn,
// with no rounding and no parts of a cent.
import ./market { Market, Trade }
import ./money { is_whole_cents }
import ./outcome { Share }
import ./readings
import ./shading { Shape }
import ./solution { Solution }

pub type Readiness = no_trade | runs_off | awkward | ready

pub fn judge(solution: Solution) -> Readiness {
  claim if result == :ready { readings.are_on_curves(solution) }

  if solution.free.trade.quantity == 0 { return :no_trade }
  if readings.run_off(solution) { return :runs_off }
  if lands_on_whole_units(solution) and is_in_whole_cents(solution) { :ready } else { :awkward }
}

pub fn is_ready(solution: Solution) -> Bool { judge(solution) == :ready }

pub fn is_in_whole_cents(solution: Solution) -> Bool {
  (free, outcome) = (solution.free, solution.outcome)
  is_whole_cents(free.trade.buyers_pay)
    and solution.marked_prices().all(price => is_whole_cents(price))
    and Share.all.all(share => is_whole_cents(free.of(share)) and is_whole_cents(outcome.of(share)))
    and Share.all.all(
      share => (solution.free_shapes(share) + solution.shapes(share)).all(is_worked_in_whole_cents)
    )
}

// Each shape is a line of the working, and their fractions can add up to a whole answer.
fn is_worked_in_whole_cents(shape: Shape) -> Bool {
  heights = [shape.top.left, shape.top.right, shape.bottom.left, shape.bottom.right]
  heights.all(height => is_whole_cents(height)) and is_whole_cents(shape.double_area() / 2)
}

// Whether every quantity is right where its lines cross, and wasn't rounded to the nearest unit.
pub fn lands_on_whole_units(solution: Solution) -> Bool {
  (market, trade) = (solution.market, solution.outcome.trade)
  if not is_on_both_curves(market, solution.free.trade) { return false }
  wished = solution.wished_quantity() else trade.quantity
  match solution.sketch.policy.kind {
    :free | :tax | :subsidy => is_on_both_curves(market, trade)
    :ceiling => market.supply.passes_through(trade.quantity, trade.sellers_get)
      and market.demand.passes_through(wished, trade.buyers_pay)
    :floor => market.demand.passes_through(trade.quantity, trade.buyers_pay)
      and market.supply.passes_through(wished, trade.sellers_get)
    :quota => true
  }
}

fn is_on_both_curves(market: Market, trade: Trade) -> Bool {
  market.demand.passes_through(trade.quantity, trade.buyers_pay)
    and market.supply.passes_through(trade.quantity, trade.sellers_get)
}

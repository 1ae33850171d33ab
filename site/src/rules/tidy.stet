// A figure is tidy if a student can work it out from the curves as they're drawn, with no rounding
// and no parts of a cent.
import ./grid { Axes }
import ./market { Market, Trade }
import ./money { is_whole_cents }
import ./outcome { Share }
import ./policy { Kind }
import ./readings
import ./shading { Shape }
import ./sketch { Sketch }
import ./solution { Solution }

pub type Readiness = no_trade | runs_off | awkward | ready

pub fn readiness(solution: Solution) -> Readiness {
  claim if result == :ready { readings.are_on_curves(solution) }

  if solution.free.trade.quantity == 0 { return :no_trade }
  if readings.run_off(solution) { return :runs_off }
  if lands_on_whole_units(solution) and is_in_whole_cents(solution) { :ready } else { :awkward }
}

pub fn is_tidy(solution: Solution) -> Bool { readiness(solution) == :ready }

pub fn is_in_whole_cents(solution: Solution) -> Bool {
  (free, outcome) = (solution.free, solution.outcome)
  is_whole_cents(free.trade.buyers_pay)
    and solution.marked_prices().all(price => is_whole_cents(price))
    and Share.all.all(share => is_whole_cents(free.of(share)) and is_whole_cents(outcome.of(share)))
    and Share.all.all(share => (solution.free_shapes(share) + solution.shapes(share)).all(is_round))
}

// Each shape is a line of the working, and their fractions can add up to a whole answer.
fn is_round(shape: Shape) -> Bool {
  heights = [shape.top.left, shape.top.right, shape.bottom.left, shape.bottom.right]
  heights.all(height => is_whole_cents(height)) and is_whole_cents(shape.double_area() / 2)
}

// Whether every quantity is right where its lines cross, and wasn't rounded to the nearest unit.
pub fn lands_on_whole_units(solution: Solution) -> Bool {
  (market, trade) = (solution.market, solution.outcome.trade)
  if not is_on_both_curves(market, solution.free.trade) { return false }
  wished = solution.wished_quantity() else trade.quantity
  match solution.sketch.policy.kind {
    :free | :tax | :subsidy => is_on_both_curves(market, trade)
    :ceiling => market.supply.passes_through(trade.quantity, trade.sellers_get)
      and market.demand.passes_through(wished, trade.buyers_pay)
    :floor => market.demand.passes_through(trade.quantity, trade.buyers_pay)
      and market.supply.passes_through(wished, trade.sellers_get)
    :quota => true
  }
}

fn is_on_both_curves(market: Market, trade: Trade) -> Bool {
  market.demand.passes_through(trade.quantity, trade.buyers_pay)
    and market.supply.passes_through(trade.quantity, trade.sellers_get)
}

// A policy that's dragged moves by a square's width, or by half a square's height.
pub fn step(kind: Kind, axes: Axes) -> Int {
  if kind == :quota { axes.quantity.per_square } else { axes.price.per_square / 2 }
}

// Solves a sketch under one kind of policy, for each step from nothing to the paper's edge.
pub fn at_each_step(sketch: Sketch, kind: Kind) -> List<Solution> {
  size = step(kind, sketch.axes)
  List.filled_by(
    kind.max_amount(sketch.axes) / size + 1,
    i => sketch.with_policy(kind, i * size).solve(),
  )
}

// A policy makes a good question if it changes the trade without ending it.
pub fn is_interesting(solution: Solution) -> Bool {
  solution.outcome.trade != solution.free.trade and solution.outcome.trade.quantity > 0
}

const max_suggestions = 5

// A few amounts that make the sketch's policy tidy and interesting, spread over all that do.
pub fn suggested_amounts(sketch: Sketch) -> List<Sketch> {
  claim every suggested in result { readings.are_on_curves(suggested.solve()) }

  found = at_each_step(sketch, sketch.policy.kind).filter(it => is_interesting(it) and is_tidy(it))
  count = min(found.size, max_suggestions)
  List.filled_by(count, i => found[(2 * i + 1) * found.size / (2 * count)].sketch)
}

// Switches to another kind of policy, with an amount that shows it well and is tidy if it can be.
pub fn introduce(sketch: Sketch, kind: Kind) -> Sketch {
  if kind == sketch.policy.kind { return sketch }
  best = at_each_step(sketch, kind).min_by(awkwardness) else panic("there's always a first step")
  best.sketch
}

fn awkwardness(solution: Solution) -> (Bool, Bool, Int, Int) {
  (policy, free_quantity) = (solution.sketch.policy, solution.free.trade.quantity)
  aim = if policy.kind == :subsidy { free_quantity * 13 / 10 } else { free_quantity * 6 / 10 }
  miss = (solution.outcome.trade.quantity - aim).abs()
  verdict = readiness(solution)
  penalty = if verdict == :ready { 0 } else { free_quantity / 4 + 1 }

  // An upright curve gives every amount the same quantity, and then a modest amount is best.
  modest = policy.kind.max_amount(solution.sketch.axes) / 5
  (
    verdict == :runs_off,
    not is_interesting(solution),
    miss + penalty,
    (policy.amount - modest).abs(),
  )
}

// The amounts that the page offers for a policy: a drag's steps, the suggestions, and the one that
// it starts with.
import ./grid { Axes }
import ./policy { Kind }
import ./readiness { is_ready }
import ./readings
import ./sketch { Sketch }
import ./solution { Solution }

// A policy that's dragged moves by a square's width, or by half a square's height.
pub fn step(kind: Kind, axes: Axes) -> Int {
  if kind == :quota { axes.quantity.per_square } else { axes.price.per_square / 2 }
}

// Solves a sketch under one kind of policy, for each step from nothing to the paper's edge.
pub fn at_each_step(sketch: Sketch, kind: Kind) -> List<Solution> {
  size = step(kind, sketch.axes)
  List.filled_by(
    kind.max_amount(sketch.axes) / size + 1,
    i => sketch.with_policy(kind, i * size).solve(),
  )
}

// A policy makes a good question if it changes the trade without ending it.
pub fn is_interesting(solution: Solution) -> Bool {
  solution.outcome.trade != solution.free.trade and solution.outcome.trade.quantity > 0
}

const max_suggestions = 5

// A few amounts that make the figure ready and interesting, spread over all that do.
pub fn suggested_amounts(sketch: Sketch) -> List<Sketch> {
  claim every suggested in result { readings.are_on_curves(suggested.solve()) }

  found = at_each_step(sketch, sketch.policy.kind).filter(it => is_interesting(it) and is_ready(it))
  count = min(found.size, max_suggestions)
  List.filled_by(count, i => found[(2 * i + 1) * found.size / (2 * count)].sketch)
}

// Switches to another kind of policy, with an amount that shows it well, and is ready if it can be.
pub fn introduce(sketch: Sketch, kind: Kind) -> Sketch {
  if kind == sketch.policy.kind { return sketch }
  best = at_each_step(sketch, kind).min_by(awkwardness) else panic("there's always a first step")
  best.sketch
}

fn awkwardness(solution: Solution) -> (Bool, Bool, Int, Int) {
  (policy, free_quantity) = (solution.sketch.policy, solution.free.trade.quantity)
  aim = if policy.kind == :subsidy { free_quantity * 13 / 10 } else { free_quantity * 6 / 10 }
  miss = (solution.outcome.trade.quantity - aim).abs()
  verdict = readiness.judge(solution)
  penalty = if verdict == :ready { 0 } else { free_quantity / 4 + 1 }

  // An upright curve gives every amount the same quantity, and then a modest amount is best.
  modest = policy.kind.max_amount(solution.sketch.axes) / 5
  (
    verdict == :runs_off,
    not is_interesting(solution),
    miss + penalty,
    (policy.amount - modest).abs(),
  )
}

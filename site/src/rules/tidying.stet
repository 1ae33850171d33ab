// "Tidy up", which looks for a ready figure that's close to the one that was drawn.
import ./amounts
import ./curve { Side }
import ./policy { Amount }
import ./readiness { is_ready }
import ./readings
import ./sketch { Sketch }
import ./solution { Solution }

// The search stops after this many pairs of curves, so that the page never seems to hang.
const max_tries = 2500

const directions: List<(Int, Int)> = [(0, 1), (0, -1), (1, 0), (-1, 0)]

// Tries the curves as they are, then with a corner moved by one square, then by two, and so on.
pub fn nearest_ready(sketch: Sketch) -> Sketch? {
  claim if result is some(found) {
    is_ready(found.solve())
      and has_same_setting(found, sketch)
      and is_same_sort(found.solve(), sketch.solve())
  }

  claim if result is some(found) { readings.are_on_curves(found.solve()) }

  effect = effect_of(sketch.solve())
  start = sketch.with_amount(amount_on_curves(sketch, effect) else sketch.policy.amount)
  var seen = Set.of([start]), queue = Deque<Sketch>()
  queue.push_back(start)
  for _ in 0..max_tries {
    invariant every waiting in queue { has_same_setting(waiting, sketch) }

    candidate = try queue.pop_front()
    if with_ready_amount(candidate, effect) is some(found) { return found }
    if seen.size >= max_tries { continue }
    for neighbor in neighbors(candidate) {
      if seen.add(neighbor) { queue.push_back(neighbor) }
    }
  }

  none
}

// Only the corners' places and the policy's amount may differ.
pub spec fn has_same_setting(a: Sketch, b: Sketch) -> Bool {
  a.policy.kind == b.policy.kind
    and a.policy.is_auctioned == b.policy.is_auctioned
    and a.axes == b.axes
    and a.wording == b.wording
    and a.demand.is_shaped_like(b.demand)
    and a.supply.is_shaped_like(b.supply)
}

// This checks `effect_of`, and so mustn't call it. A market with no free trade has none to stop.
pub spec fn is_same_sort(a: Solution, b: Solution) -> Bool {
  a.is_slack() == b.is_slack()
    and (a.outcome == a.free) == (b.outcome == b.free)
    and (b.free.trade.quantity == 0
      or (a.outcome.trade.quantity == 0) == (b.outcome.trade.quantity == 0))
}

// Tidying mustn't turn one sort of question into another.
pub type Effect = changes_nothing | changes_trade | stops_trade

pub fn effect_of(solution: Solution) -> Effect {
  if solution.outcome.trade == solution.free.trade { return :changes_nothing }
  if solution.outcome.trade.quantity > 0 { :changes_trade } else { :stops_trade }
}

// An amount can run off by far more than the few steps that the search tries. This is the nearest
// one that doesn't, if there is one.
fn amount_on_curves(sketch: Sketch, effect: Effect) -> Amount? {
  ([sketch.solve()] + amounts.at_each_step(sketch, sketch.policy.kind))
    .filter(it => not readings.run_off(it) and effect_of(it) == effect)
    .map(it => it.sketch.policy.amount)
    .min_by(amount => (amount - sketch.policy.amount).abs())
}

fn neighbors(sketch: Sketch) -> List<Sketch> {
  claim every neighbor in result { has_same_setting(neighbor, sketch) }

  var found = List<Sketch>()
  for side in Side.all {
    curve = sketch.curve(side)
    for corner in curve.corners {
      for (right, up) in directions {
        found.push(sketch.with_curve(curve.nudged_in_shape(corner, right, up) else continue))
      }
    }
  }

  found
}

// Keeps the policy's amount if that makes the figure ready, or else tries a few steps each way.
fn with_ready_amount(sketch: Sketch, effect: Effect) -> Sketch? {
  claim if result is some(found) {
    is_ready(found.solve())
      and has_same_setting(found, sketch)
      and effect_of(found.solve()) == effect
  }

  if not is_ready(sketch.with_policy(:free, 0).solve()) { return none }
  step = amounts.step(sketch.policy.kind, sketch.axes)
  rounded = (sketch.policy.amount + step / 2).round_down(step)
  candidates =
    [sketch] + [0, 1, -1, 2, -2, 3, -3].map(steps => sketch.with_amount(rounded + steps * step))
  for candidate in candidates {
    solution = candidate.solve()
    if is_ready(solution) and effect_of(solution) == effect { return candidate }
  }

  none
}

// Looks for a question's versions B and C. It only proposes figures, and Versions decides.
//
// Versions aren't saved until one is swapped, so the search has to find the same figures, in the
// same order, every time and in every browser. It counts its tries and not the time, and uses only
// whole numbers and fixed seeds. A change to any number here could part the keys that teachers
// print from the papers that they've already printed.
import random { Rng }
import ./amounts
import ./curve { Curve }
import ./grid { Axes, Units }
import ./jitter { jittered }
import ./market { Trade }
import ./money { Price, is_whole_cents, ticks_per_cent }
import ./policy { Policy }
import ./readiness { is_ready }
import ./schedule { Schedule }
import ./sketch { Sketch }
import ./solution { Solution }
import ./versions { Version, Versions, is_on_column, is_on_gridlines, is_on_row }

// Each round draws some curves for each side, and pairs every demand with every supply.
const rounds = 400
const draws_per_round = 60

// Only the pairs that cross at a promising point are tried, and this many at most.
const max_tries = 20_000

// The first B may leave no room for a C, so each new figure is tried after several.
const max_choices_of_b = 30

// Returns as many versions as it can find, up to three.
pub fn find(original: Sketch) -> Versions {
  require is_ready(original.solve())
  claim result.original() == original

  only_a = Versions(original)
  var with_b = List<Versions>()
  with_c = first_accepted(original, 1, sketch => {
    invariant every earlier in with_b { earlier.original() == original }

    two = try only_a.followed_by(sketch)
    for earlier in with_b {
      if earlier.followed_by(sketch) is some(three) { return three }
    }

    if with_b.size < max_choices_of_b { with_b.push(two) }
    none
  })

  with_c else with_b.first() else only_a
}

// Looks for a figure that can be swapped for one of these versions.
pub fn find_another(current: Versions, version: Version) -> Sketch? {
  claim if result is some(sketch) { current.swapped(version, sketch) is not none }

  // Each press has its own seed, so that it needn't go past all that the earlier ones found.
  seed = 2 + current.passed_over.size
  first_accepted(
    current.original(),
    seed,
    sketch => current.swapped(version, sketch).map(_ => sketch),
  )
}

// Proposes figures like the original, in an order that the seed fixes, until `accept` makes
// something of one. Returns none if the tries run out first.
fn first_accepted<T: Owned>(original: Sketch, seed: Int, accept: fn(Sketch) -> T?) -> T? {
  solution = original.solve()
  var rng = random.new(seed), tried = Set<Sketch>()
  for round in 0..rounds {
    if tried.size >= max_tries { break }
    reach = reach_in(round)
    for curves in promising_curves(solution, reach, edit rng) {
      if not tried.add(curves) { continue }
      for sketch in with_promising_amounts(curves, solution, reach) {
        if accept(sketch) is some(accepted) { return accepted }
      }
    }
  }

  none
}

// How many squares a corner may move, from 2 to 9. `round / 4` widens that slowly, so that the
// early rounds stay close to what she drew. `round % 8` keeps coming back to 2, so that the later
// ones don't try only figures that are far from it.
fn reach_in(round: Int) -> Int { 2 + min(round / 4, round % 8) }

// `bends` has the quantities at which an area's working would go on to another line.
data Variant { curve: Curve, schedule: Schedule, bends: List<Units> }

fn Variant.new(curve: Curve, axes: Axes) -> Variant {
  schedule = Schedule(curve, axes)
  corners = Set.of(curve.corners.map(corner => axes.units_at(corner.column))).keys()
  Variant { curve, schedule, bends: corners.filter(at => at > 0 and bends_at(schedule, at)) }
}

fn bends_at(schedule: Schedule, quantity: Units) -> Bool {
  (before, after) = (schedule.at(quantity - 1), schedule.at(quantity))
  before.end != after.start or before.end - before.start != after.end - after.start
}

fn Variant.bends_before(self, quantity: Units) -> Int { @bends.count(at => at < quantity) }

fn variants(curve: Curve, axes: Axes, reach: Int, edit rng: Rng) -> List<Variant> {
  var drawn = Set<Curve>()
  for _ in 0..draws_per_round {
    _ = drawn.add(jittered(curve, reach, edit rng) else continue)
  }

  drawn.keys().map(it => Variant(it, axes))
}

// The original with other curves, which cross at another easy point, after as many bends.
fn promising_curves(original: Solution, reach: Int, edit rng: Rng) -> List<Sketch> {
  (sketch, traded) = (original.sketch, original.free.trade.quantity)
  (axes, is_on_grid) = (sketch.axes, is_on_gridlines(original))
  demand_bends = Variant(sketch.demand, axes).bends_before(traded)
  supply_bends = Variant(sketch.supply, axes).bends_before(traded)
  demands = variants(sketch.demand, axes, reach, edit rng)
  supplies = variants(sketch.supply, axes, reach, edit rng)
  var found = List<Sketch>()
  for demand in demands {
    for supply in supplies {
      (quantity, price) = crossing(demand.schedule, supply.schedule) else continue
      if differ_or_are_both_zero(quantity, traded)
          and is_easy_to_read(quantity, price, axes, is_on_grid)
          and demand.bends_before(quantity) == demand_bends
          and supply.bends_before(quantity) == supply_bends {
        found.push(sketch.with_curve(demand.curve).with_curve(supply.curve))
      }
    }
  }

  found
}

// A point where the curves meet at a whole quantity. This is far quicker than solving a market.
fn crossing(demand: Schedule, supply: Schedule) -> (Units, Price)? {
  var quantity: Int = 0, most: Int = demand.strips.size
  while quantity < most {
    unit = (quantity + most) / 2
    if demand.at(unit).middle >= supply.at(unit).middle { quantity = unit + 1 } else { most = unit }
  }

  price = max(demand.at(quantity).start, supply.at(quantity - 1).end)
  do_meet = demand.passes_through(quantity, price) and supply.passes_through(quantity, price)
  if do_meet { (quantity, price) } else { none }
}

// This is `versions.are_apart` for one number, to rule a figure out before it's solved.
fn differ_or_are_both_zero(ours: Int, theirs: Int) -> Bool {
  if theirs == 0 { ours == 0 } else { ours != 0 and ours != theirs }
}

fn is_easy_to_read(quantity: Units, price: Price, axes: Axes, is_on_grid: Bool) -> Bool {
  if not is_on_grid { return is_whole_cents(price) }
  is_on_column(quantity, axes) and is_on_row(price, axes)
}

// The amounts that are most like the original's come first.
fn with_promising_amounts(sketch: Sketch, original: Solution, reach: Int) -> List<Sketch> {
  (policy, market) = (sketch.policy, sketch.market())
  (free, their_free) = (market.free_trade(), original.free.trade)
  if not is_promising(free, their_free, original) { return [] }
  if policy.kind == :free { return [sketch] }

  // A limit follows the crossing.
  aim = policy.amount + match policy.kind {
    :ceiling | :floor => (free.buyers_pay - their_free.buyers_pay) / ticks_per_cent
    :quota => free.quantity - their_free.quantity
    :free | :tax | :subsidy => 0
  }

  step = amounts.step(policy.kind, sketch.axes)

  // Each of two curves can move by `reach` squares, and a square's height is two steps, so this is
  // how much the gap between them can change. A quota's steps are whole squares, so it gets more.
  leeway = 4 * reach * step
  nearby = List
    .filled_by(policy.kind.max_amount(sketch.axes) / step + 1, i => i * step)
    .filter(amount => (amount - aim).abs() <= leeway)
    .sorted_by(amount => (amount - aim).abs())
  var found = List<Sketch>()
  for amount in nearby {
    trade = Policy { ..policy, amount }.trade_in(market)
    if (trade == free) != (original.outcome.trade == their_free) { continue }
    if not is_promising(trade, original.outcome.trade, original) { continue }
    solution = sketch.with_amount(amount).solve()
    if readiness.lands_on_whole_units(solution) and versions.are_apart(solution, original) {
      found.push(solution.sketch)
    }
  }

  found
}

fn is_promising(ours: Trade, theirs: Trade, original: Solution) -> Bool {
  if not differ_or_are_both_zero(ours.quantity, theirs.quantity) { return false }
  (axes, is_on_grid) = (original.sketch.axes, is_on_gridlines(original))
  ours.quantity == 0
    or (differ_or_are_both_zero(ours.buyers_pay, theirs.buyers_pay)
      and differ_or_are_both_zero(ours.sellers_get, theirs.sellers_get)
      and is_easy_to_read(ours.quantity, ours.buyers_pay, axes, is_on_grid)
      and is_easy_to_read(ours.quantity, ours.sellers_get, axes, is_on_grid))
}

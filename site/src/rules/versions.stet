// What it takes for figures to be versions of one question. The search for them only proposes.
import ./blanks { Blank, Column, Measure, Value }
import ./curve { Curve }
import ./grid { Axes }
import ./money { Price, from_cents, ticks_per_cent }
import ./outcome { Share }
import ./readiness { is_ready }
import ./sketch { Sketch }
import ./solution { Solution }
import ./tidying { effect_of, has_same_setting, is_same_sort }

pub table Version | letter: Str {
  a               | "A"
  b               | "B"
  c               | "C"
}

// A figure's gains, net revenue and lost value, without its policy and with it. They're in cents,
// which keeps a link short, and is exact for a figure that's ready.
pub data Areas { free: List<Int>, policy: List<Int> }

pub fn areas_of(sketch: Sketch) -> Areas {
  solution = sketch.solve()
  Areas {
    free: Share.all.map(share => solution.free.of(share) / ticks_per_cent),
    policy: Share.all.map(share => solution.outcome.of(share) / ticks_per_cent),
  }
}

// A comes first, as it was drawn. `passed_over` stands for the figures that were swapped out.
pub type Versions { pub readonly sketches: List<Sketch>, pub readonly passed_over: List<Areas> }
  claim 1 <= @sketches.size <= 3
  claim every sketch in @sketches { is_version_of(sketch, @sketches[0]) }
  claim every later in 0..@sketches.size {
    every earlier in 0..later { defeat_copying(@sketches[earlier], @sketches[later]) }
  }

pub data Saved { sketches: List<Sketch>, passed_over: List<Areas> }

// Versions that come from a link or from storage go through the same checks as the search's.
pub Versions is StandIn {
  fn stand_in(self) -> Saved { Saved { sketches: @sketches, passed_over: @passed_over } }

  fn from_stand_in(take saved: Saved) -> Versions? {
    Versions.of(saved.sketches, saved.passed_over)
  }
}

pub spec fn is_version_of(sketch: Sketch, original: Sketch) -> Bool {
  (ours, theirs) = (sketch.solve(), original.solve())
  is_ready(ours)
    and has_same_setting(sketch, original)
    and is_same_sort(ours, theirs)
    and every share: Share {
      ours.free_shapes(share).size == theirs.free_shapes(share).size
        and ours.shapes(share).size == theirs.shapes(share).size
    }
    and (not is_on_gridlines(theirs) or is_on_gridlines(ours))
}

// This checks `are_apart`, and so mustn't call it.
pub spec fn defeat_copying(a: Sketch, b: Sketch) -> Bool {
  opaque

  every blank: Blank {
    (ours, theirs) = (blank.value(a.solve()), blank.value(b.solve()))
    if is_nothing(ours) or is_nothing(theirs) { ours == theirs } else { ours != theirs }
  }
}

// This checks `areas_of`, and so mustn't call it.
spec fn differ_in_an_area(a: Sketch, b: Sketch) -> Bool {
  (ours, theirs) = (a.solve(), b.solve())
  any share: Share {
    ours.free.of(share) != theirs.free.of(share)
      or ours.outcome.of(share) != theirs.outcome.of(share)
  }
}

spec fn is_nothing(value: Value) -> Bool {
  value == :number(0) or value == :no_sales or value == :empty
}

pub fn Versions.new(original: Sketch) -> Versions {
  require is_ready(original.solve())
  claim result.sketches == [original]

  Versions { sketches: [original], passed_over: [] }
}

// Returns none unless the first is ready, and each of the others can follow those before it.
fn Versions.of(sketches: [Sketch], passed_over: [Areas]) -> Versions? {
  claim if result is some(all) { all.sketches == sketches and all.passed_over == passed_over }

  original = try sketches.first()
  if not is_ready(original.solve()) { return none }
  var all = Versions(original)
  for sketch in sketches[1..] { all = try all.followed_by(sketch) }
  Versions { ..all, passed_over }
}

pub fn Versions.original(self) -> read Sketch { @sketches[0] }

// Returns none unless the sketch can be the next version.
pub fn Versions.followed_by(self, sketch: Sketch) -> Versions? {
  claim if result is some(more) { more.sketches == @sketches + [sketch] }

  solution = sketch.solve()
  if @sketches.size == 3 or not is_fair(sketch, @original()) { return none }
  if not @sketches.all(earlier => are_apart(earlier.solve(), solution)) { return none }
  Versions { ..copy self, sketches: copy @sketches + [sketch] }
}

// Returns none unless the sketch can take the place of that version, and has areas that are new.
pub fn Versions.swapped(self, version: Version, sketch: Sketch) -> Versions? {
  spec at = Int(version)
  claim if result is some(after) {
    1 <= at < @sketches.size
      and after.sketches.size == @sketches.size
      and every i, before in @sketches {
        after.sketches[i] == if i == at { sketch } else { before }
      }
  }

  // The figure that goes is remembered with the earlier ones, and the new one is like none of them.
  claim if result is some(after) {
    after.passed_over == @passed_over + [areas_of(@sketches[at])]
      and not after.passed_over.has(areas_of(sketch))
  }

  // She's never given the same four amounts again, under other corners or prices.
  claim if result is not none {
    every earlier: Sketch {
      if earlier == @sketches[at] or @passed_over.has(areas_of(earlier)) {
        differ_in_an_area(sketch, earlier)
      }
    }
  }

  if version == :a { return none }
  passed_over = @passed_over + [areas_of(try @sketches.get(Int(version)))]
  if passed_over.has(areas_of(sketch)) { return none }
  var sketches = copy @sketches
  sketches[Int(version)] = sketch
  Versions.of(sketches, passed_over)
}

// Whether a figure is ready, asks the same sort of question as the original, and is as hard.
fn is_fair(ours: Sketch, theirs: Sketch) -> Bool {
  claim if result { is_version_of(ours, theirs) }

  (solution, original) = (ours.solve(), theirs.solve())
  ours.policy.kind == theirs.policy.kind
    and ours.policy.is_auctioned == theirs.policy.is_auctioned
    and ours.axes == theirs.axes
    and ours.wording == theirs.wording
    and have_like_pieces(ours.demand, theirs.demand)
    and have_like_pieces(ours.supply, theirs.supply)
    and effect_of(solution) == effect_of(original)
    and (is_on_gridlines(solution) or not is_on_gridlines(original))
    and (is_marked_on_gridlines(solution) or not is_marked_on_gridlines(original))
    and Share.all.all(
      share => lines_of_working(solution, share) == lines_of_working(original, share)
    )
    and is_ready(solution)
}

fn have_like_pieces(a: Curve, b: Curve) -> Bool {
  claim if result { a.is_shaped_like(b) }

  (ours, theirs) = (a.corners, b.corners)
  if ours.size != theirs.size { return false }
  for i in 1..ours.size {
    if (ours[i - 1].row == ours[i].row) != (theirs[i - 1].row == theirs[i].row)
        or (ours[i - 1].column == ours[i].column) != (theirs[i - 1].column == theirs[i].column) {
      return false
    }
  }

  true
}

fn lines_of_working(solution: Solution, share: Share) -> (Size, Size) {
  (solution.free_shapes(share).size, solution.shapes(share).size)
}

// The table's quantities and prices, with any units wanted or offered.
pub fn is_on_gridlines(solution: Solution) -> Bool {
  (axes, free, trade) = (solution.sketch.axes, solution.free.trade, solution.outcome.trade)
  is_on_column(free.quantity, axes)
    and is_on_row(free.buyers_pay, axes)
    and is_on_column(trade.quantity, axes)
    and (trade.quantity == 0
      or (is_on_row(trade.buyers_pay, axes) and is_on_row(trade.sellers_get, axes)))
    and is_on_column(solution.wished_quantity() else 0, axes)
}

// The axes also mark a limit's amount, and the other curve's height at the quantity traded.
fn is_marked_on_gridlines(solution: Solution) -> Bool {
  (axes, policy) = (solution.sketch.axes, solution.sketch.policy)
  is_on_gridlines(solution) and is_on_row(solution.far_price() else 0, axes) and match policy.kind {
    :free | :tax | :subsidy => true
    :ceiling | :floor => is_on_row(policy.price(), axes)
    :quota => is_on_column(policy.amount, axes)
  }
}

pub fn is_on_column(quantity: Int, axes: Axes) -> Bool { quantity % axes.quantity.per_square == 0 }

pub fn is_on_row(price: Price, axes: Axes) -> Bool {
  price % from_cents(axes.price.per_square) == 0
}

// Whether no answer can be copied from one to the other, unless it's 0 or isn't a number.
pub fn are_apart(a: Solution, b: Solution) -> Bool {
  Column.all.all(column => Measure.all.all(measure => {
    blank = Blank { column, measure }
    match (blank.value(a), blank.value(b)) {
      (:number(ours), :number(theirs)) if ours != 0 and theirs != 0 => ours != theirs
      (ours, theirs) => ours == theirs
    }
  }))
}

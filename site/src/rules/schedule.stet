// A curve cut into one strip for each unit. A strip is one unit wide, so its area is its height at
// the middle. That's what the unit is worth to its buyer, or what it costs its seller.
import ./curve { Curve, Side }
import ./grid { Axes, Corner, Gridline, Units, max_units, squares }
import ./money { Price, ticks_per_cent }

pub data Strip { start: Price, middle: Price, end: Price } where start + end == 2 * middle

pub fn Strip.level(price: Price) -> Strip { Strip { start: price, middle: price, end: price } }

fn is_in_order(side: Side, earlier: Price, later: Price) -> Bool {
  if side == :demand { earlier >= later } else { earlier <= later }
}

// `top` is the price at the top of the paper.
pub type Schedule {
  pub readonly side: Side,
  pub readonly top: Price,
  pub readonly strips: List<Strip>,
}
  claim @strips.size <= max_units
  claim is_one_way(@side, @strips) and fits_under(@top, @strips)

spec fn is_one_way(side: Side, strips: [Strip]) -> Bool {
  every later, strip in strips {
    is_in_order(side, strip.start, strip.end)
      and every earlier in 0..later { is_in_order(side, strips[earlier].end, strip.start) }
  }
}

spec fn fits_under(top: Price, strips: [Strip]) -> Bool {
  every strip in strips { strip.start <= top and strip.end <= top }
}

// Each unit's strip starts and ends on the curve as it's drawn. Past the curve's ends, it lies
// along the paper's edge.
pub spec fn Schedule.follows(self, curve: Curve, axes: Axes) -> Bool {
  (corners, top) = (curve.corners, axes.price_at(squares))
  (before, after) = if curve.side == :demand { (top, 0) } else { (0, top) }
  @top == top
    and @strips.size == axes.units_at(squares)
    and (every i in 1..corners.size { lie_along(@strips, corners[i - 1], corners[i], axes) })
    and every unit, strip in @strips {
      (unit >= axes.units_at(corners[0].column) or strip.middle == before)
        and (unit < axes.units_at(curve.last_corner().column) or strip.middle == after)
    }
}

pub spec fn lie_along(strips: [Strip], from: Corner, to: Corner, axes: Axes) -> Bool {
  (first, end) = (axes.units_at(from.column), axes.units_at(to.column))
  end <= strips.size
    and every unit in first..end { is_on_piece(strips[unit], unit - first, from, to, axes) }
}

// Whether a strip is on the straight line between two corners, this many units from the first.
spec fn is_on_piece(strip: Strip, along: Int, from: Corner, to: Corner, axes: Axes) -> Bool {
  width = axes.units_at(to.column) - axes.units_at(from.column)
  rise = axes.price_at(to.row) - axes.price_at(from.row)
  (strip.start - axes.price_at(from.row)) * width == rise * along
    and (strip.end - strip.start) * width == rise
}

pub fn Schedule.new(curve: Curve, axes: Axes) -> Schedule {
  claim result.side == curve.side and result.top == axes.price_at(squares)
  claim result.strips.size == axes.units_at(squares)
  claim result.follows(curve, axes)

  path = curve.path()
  var strips = List<Strip>()
  for i in 1..path.size {
    invariant strips.size == axes.units_at(path[i - 1].column)
    invariant every done in 1..i { lie_along(strips, path[done - 1], path[done], axes) }
    invariant every strip in strips {
      is_in_order(curve.side, strip.end, axes.price_at(path[i - 1].row))
    }

    strips.append(cut_piece(curve.side, path[i - 1], path[i], axes))
  }

  Schedule { side: curve.side, top: axes.price_at(squares), strips }
}

// Cuts the straight piece between two corners into strips.
fn cut_piece(side: Side, from: Corner, to: Corner, axes: Axes) -> List<Strip> {
  require side.allows(from, to)
  claim result.size == axes.units_at(to.column) - axes.units_at(from.column)
  claim every along, strip in result { is_on_piece(strip, along, from, to, axes) }
  claim is_one_way(side, result)
  claim every strip in result {
    is_in_order(side, axes.price_at(from.row), strip.start)
      and is_in_order(side, strip.end, axes.price_at(to.row))
  }

  step = rise_per_half_unit(from, to, axes)
  width = axes.units_at(to.column) - axes.units_at(from.column)
  var strips = List<Strip>(), height: Int = axes.price_at(from.row)
  for done in 0..width {
    invariant height == axes.price_at(from.row) + 2 * step * done
    invariant every strip in strips {
      if side == :demand { strip.end >= height } else { strip.end <= height }
    }

    strips.push(Strip { start: height, middle: height + step, end: height + 2 * step })
    height += 2 * step
  }

  strips
}

fn rise_per_half_unit(from: Corner, to: Corner, axes: Axes) -> Int {
  // The division leaves nothing over, so the strips reach the next corner exactly.
  claim if from.column < to.column {
    result * 2 * (axes.units_at(to.column) - axes.units_at(from.column))
      == axes.price_at(to.row) - axes.price_at(from.row)
  }

  if from.column >= to.column { return 0 }
  (to.row - from.row) * diagonal_cents(axes) * half_cent_over(to.column - from.column)
}

// How many cents a square's diagonal rises in one unit.
fn diagonal_cents(axes: Axes) -> Int {
  claim result * axes.quantity.per_square == axes.price.per_square

  axes.price.per_square / axes.quantity.per_square
}

fn half_cent_over(columns: Gridline) -> Int {
  require columns > 0
  claim result * 2 * columns == ticks_per_cent

  ticks_per_cent / (2 * columns)
}

// Returns a unit's strip, counting from 0. Before the first and after the last, the curve is at the
// edge of the paper.
pub fn Schedule.at(self, index: Int) -> Strip {
  if 0 <= index < @strips.size { return @strips[index] }
  Strip.level(if (index < 0) == (@side == :demand) { @top } else { 0 })
}

// Whether the curve goes through this very point, which may be on an upright piece.
pub fn Schedule.passes_through(self, quantity: Units, price: Price) -> Bool {
  is_in_order(@side, @at(quantity - 1).end, price)
    and is_in_order(@side, price, @at(quantity).start)
}

pub fn Schedule.is_upright_at(self, quantity: Units) -> Bool {
  @at(quantity - 1).end != @at(quantity).start
}

// The curve goes through this point, and through none that's right above it.
pub spec fn Schedule.is_highest_at(self, quantity: Units, price: Price) -> Bool {
  @passes_through(quantity, price) and every other: Price {
    if @passes_through(quantity, other) { other <= price }
  }
}

// How many units are wanted, or offered, at a price.
pub fn Schedule.quantity_at(self, price: Price) -> Units {
  claim result <= @strips.size
  claim every i, strip in @strips { (i < result) == is_in_order(@side, strip.middle, price) }

  @strips.find_where(strip => not is_in_order(@side, strip.middle, price)) else @strips.size
}

// The shapes that are shaded for each share. The figure draws them, and the answer table works out
// their areas, so the two can't disagree.
import ./grid { Units }
import ./market { Market, Trade }
import ./money { Money, Price }
import ./outcome { Share }
import ./schedule { Strip }

pub type Bound = demand | supply | price(Price)

pub fn Bound.at(self, market: Market, unit: Int) -> Strip {
  match self {
    :demand => market.demand.at(unit)
    :supply => market.supply.at(unit)
    :price(price) => Strip.level(price)
  }
}

// All that's between two bounds, over a range of units.
pub data Region { top: Bound, bottom: Bound, from: Units = 0, to: Units }

pub fn region_of(share: Share, market: Market, trade: Trade) -> Region {
  Trade { quantity, buyers_pay, sellers_get } = trade
  free_quantity = market.free_trade().quantity
  match share {
    :buyers => Region { top: :demand, bottom: :price(buyers_pay), to: quantity }
    :sellers => Region { top: :price(sellers_get), bottom: :supply, to: quantity }
    :government => Region {
      top: :price(max(buyers_pay, sellers_get)),
      bottom: :price(min(buyers_pay, sellers_get)),
      to: quantity,
    }
    :lost if quantity <= free_quantity => Region {
      top: :demand,
      bottom: :supply,
      from: quantity,
      to: free_quantity,
    }
    :lost => Region { top: :supply, bottom: :demand, from: free_quantity, to: quantity }
  }
}

// The heights of a shape's top or bottom, at its left and right.
pub data Edge { left: Price, right: Price }

// A trapezoid with upright sides, which may be a rectangle or a triangle. It's never twisted.
pub data Shape { from: Units, to: Units, top: Edge, bottom: Edge }
  where from < to and top.left >= bottom.left and top.right >= bottom.right

pub fn Shape.width(self) -> Units { @to - @from }

pub fn Shape.left_side(self) -> Price { @top.left - @bottom.left }

pub fn Shape.right_side(self) -> Price { @top.right - @bottom.right }

pub fn Shape.double_area(self) -> Money { (@left_side() + @right_side()) * @width() }

// Each shape is where a textbook puts the share, and they go from left to right with no overlap.
pub spec fn are_in_place(shapes: [Shape], share: Share, market: Market, trade: Trade) -> Bool {
  are_in_order(shapes) and every shape in shapes { shape.is_part_of(share, market, trade) }
}

spec fn are_in_order(shapes: [Shape]) -> Bool {
  every i in 1..shapes.size { shapes[i - 1].to <= shapes[i].from }
}

// This checks `region_of`, and so mustn't call it.
spec fn Shape.is_part_of(self, share: Share, market: Market, trade: Trade) -> Bool {
  (traded, free) = (trade.quantity, market.free_trade().quantity)
  (paid, kept) = (Bound.price(trade.buyers_pay), Bound.price(trade.sellers_get))
  match share {
    :buyers => @to <= traded and @spans(:demand, paid, market)
    :sellers => @to <= traded and @spans(kept, :supply, market)
    :government => @to <= traded and (@spans(paid, kept, market) or @spans(kept, paid, market))
    :lost => (traded <= @from and @to <= free and @spans(:demand, :supply, market))
      or (free <= @from and @to <= traded and @spans(:supply, :demand, market))
  }
}

// Its top and bottom lie along these bounds, or it's a level bar for one unit in which they cross.
spec fn Shape.spans(self, upper: Bound, lower: Bound, market: Market) -> Bool {
  every unit in @from..@to { @fills(unit, upper.at(market, unit), lower.at(market, unit)) }
}

// This checks `is_level_bar`, and so mustn't call it.
spec fn Shape.fills(self, unit: Int, upper: Strip, lower: Strip) -> Bool {
  (along, width) = (unit - @from, @to - @from)
  if upper.start < lower.start or upper.end < lower.end {
    @top.has(Edge { left: upper.middle, right: upper.middle }, along, width)
      and @bottom.has(Edge { left: lower.middle, right: lower.middle }, along, width)
  } else {
    @top.has(Edge { left: upper.start, right: upper.end }, along, width)
      and @bottom.has(Edge { left: lower.start, right: lower.end }, along, width)
  }
}

// Whether this is an edge's part over one unit, which is some way along its width.
spec fn Edge.has(self, part: Edge, along: Int, width: Int) -> Bool {
  opaque

  rise = part.right - part.left
  part.left == @left + rise * along and @right == @left + rise * width
}

// Returns the shapes to shade for a share, from left to right.
pub fn shapes_of(share: Share, market: Market, trade: Trade) -> List<Shape> {
  proved require market.is_voluntary(trade)
  claim never panics

  // Their area is exactly the answer. A subsidy's cost is the only one that's negative.
  claim result.sum(shape => shape.double_area())
    == 2 * outcome.settle(market, trade).of(share).abs()
  claim are_in_place(result, share, market, trade)

  region_of(share, market, trade).shapes(market)
}

fn Region.shapes(self, market: Market) -> List<Shape> {
  proved require @from <= @to <= market.size()
  proved require every unit in @from..@to {
    @top.at(market, unit).middle >= @bottom.at(market, unit).middle
  }

  claim result.sum(shape => shape.double_area())
    == 2 * (@area_up_to(market, @to) - @area_up_to(market, @from))
  claim are_in_order(result)
  claim every shape in result {
    @from <= shape.from and shape.to <= @to and shape.spans(@top, @bottom, market)
  }

  var shapes = List<Shape>()
  for unit in @from..@to {
    invariant shapes.sum(shape => shape.double_area())
      == 2 * (@area_up_to(market, unit) - @area_up_to(market, @from))
    invariant are_in_order(shapes)
    invariant every shape in shapes {
      @from <= shape.from and shape.to <= unit and shape.spans(@top, @bottom, market)
    }

    (top, bottom) = (@top.at(market, unit), @bottom.at(market, unit))
    if top.middle > bottom.middle { add_on(edit shapes, one_unit(unit, top, bottom)) }
  }

  shapes
}

// If its bounds cross partway through a unit, it's shaded and lettered as a level bar of the same
// area.
pub fn is_level_bar(top: Strip, bottom: Strip) -> Bool {
  top.start < bottom.start or top.end < bottom.end
}

fn one_unit(unit: Units, top: Strip, bottom: Strip) -> Shape {
  claim result.width() == 1 and result.double_area() == 2 * (top.middle - bottom.middle)
  claim result.from == unit and result.fills(unit, top, bottom)

  is_level = is_level_bar(top, bottom)
  Shape { from: unit, to: unit + 1, top: edge_of(top, is_level), bottom: edge_of(bottom, is_level) }
}

fn edge_of(strip: Strip, is_level: Bool) -> Edge {
  if is_level {
    Edge { left: strip.middle, right: strip.middle }
  } else {
    Edge { left: strip.start, right: strip.end }
  }
}

// Adds one unit's shape, by stretching the last shape if its edges run straight on.
fn add_on(edit shapes: List<Shape>, next: Shape) {
  proved require next.width() == 1
  claim shapes.sum(shape => shape.double_area())
    == (old shapes).sum(shape => shape.double_area()) + next.double_area()

  if shapes.last()?.joined(next) is some(wider) {
    shapes[shapes.size - 1] = wider
  } else {
    shapes.push(next)
  }
}

fn Shape.joined(self, next: Shape) -> Shape? {
  proved require next.width() == 1
  claim if result is some(wider) { wider.double_area() == @double_area() + next.double_area() }
  claim if result is some(wider) {
    wider.from == @from and wider.to == next.to and wider.includes(self) and wider.includes(next)
  }

  if @to != next.from
      or not @top.runs_into(next.top, @width())
      or not @bottom.runs_into(next.bottom, @width()) {
    return none
  }

  Shape {
    from: @from,
    to: next.to,
    top: Edge { left: @top.left, right: next.top.right },
    bottom: Edge { left: @bottom.left, right: next.bottom.right },
  }
}

// Over the units of a part, the whole has the same top and bottom.
spec fn Shape.includes(self, part: Shape) -> Bool {
  every unit in part.from..part.to {
    every upper: Strip {
      every lower: Strip {
        not part.fills(unit, upper, lower) or @fills(unit, upper, lower)
      }
    }
  }
}

fn Edge.runs_into(self, next: Edge, width: Units) -> Bool {
  proved require width > 0

  // The edge that the two make together goes wherever either of them did.
  spec whole = Edge { left: @left, right: next.right }
  claim every part: Edge {
    every along: Int {
      if result and @has(part, along, width) { whole.has(part, along, width + 1) }
    }
  }

  claim every part: Edge {
    if result and next.has(part, 0, 1) { whole.has(part, width, width + 1) }
  }

  @right == next.left and @right - @left == (next.right - next.left) * width
}

spec fn Region.area_up_to(self, market: Market, quantity: Int) -> Int {
  @top.area_under(market, quantity) - @bottom.area_under(market, quantity)
}

spec fn Bound.area_under(self, market: Market, quantity: Int) -> Int {
  match self {
    :demand => market.demand.strips[..quantity].sum(strip => strip.middle)
    :supply => market.supply.strips[..quantity].sum(strip => strip.middle)
    :price(price) => price * quantity
  }
}

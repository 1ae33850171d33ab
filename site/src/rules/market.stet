// Where buyers and sellers meet, with or without a wedge between their prices.
import ./curve { Curve }
import ./grid { Axes, Units, squares }
import ./money { Money, Price, ticks_per_cent }
import ./schedule { Schedule }

pub type Market { pub readonly demand: Schedule, pub readonly supply: Schedule }
  claim @demand.side == :demand and @supply.side == :supply
  claim @demand.strips.size == @supply.strips.size and @demand.top == @supply.top

pub data Trade { quantity: Units, buyers_pay: Price, sellers_get: Price }

pub fn Market.new(demand: Curve, supply: Curve, axes: Axes) -> Market {
  require demand.side == :demand and supply.side == :supply
  claim result.top() == axes.price_at(squares)
  claim result.demand.follows(demand, axes) and result.supply.follows(supply, axes)

  Market { demand: Schedule(demand, axes), supply: Schedule(supply, axes) }
}

// The most units that could be traded, which is the width of the paper.
pub fn Market.size(self) -> Units { @demand.strips.size }

pub fn Market.top(self) -> Price { @demand.top }

// What a unit is worth to its buyer. Units count from 0.
pub fn Market.value(self, unit: Int) -> Price { @demand.at(unit).middle }

// What a unit costs its seller.
pub fn Market.cost(self, unit: Int) -> Price { @supply.at(unit).middle }

// Nobody pays more than a unit is worth to them, or sells one for less than it cost.
pub spec fn Market.is_voluntary(self, trade: Trade) -> Bool {
  trade.quantity <= @size() and every unit in 0..trade.quantity {
    @value(unit) >= trade.buyers_pay and @cost(unit) <= trade.sellers_get
  }
}

// Nobody who's left out would have gained by trading at these prices.
pub spec fn Market.leaves_nobody_out(self, trade: Trade) -> Bool {
  every unit in trade.quantity..@size() {
    @value(unit) <= trade.buyers_pay and @cost(unit) >= trade.sellers_get
  }
}

// Buyers pay `wedge` more than sellers get, and just those units trade whose gain covers it.
pub spec fn Market.is_cleared_by(self, trade: Trade, wedge: Int) -> Bool {
  trade.buyers_pay - trade.sellers_get == wedge
    and trade.buyers_pay <= @top()
    and trade.sellers_get <= @top()
    and @is_voluntary(trade)
    and @leaves_nobody_out(trade)
    and every unit in 0..@size() {
      (unit < trade.quantity) == (@value(unit) - @cost(unit) >= wedge)
    }
}

pub fn Market.free_trade(self) -> Trade {
  claim @is_cleared_by(result, 0)

  @clear_near(0, @crossing_price(0))
}

// The trade under a tax, or under a subsidy, whose wedge is negative.
pub fn Market.clear(self, wedge: Money) -> Trade {
  require -@top() <= wedge <= @top()
  claim @is_cleared_by(result, wedge)

  // A tax never gives either side a better price, and a subsidy never gives either a worse one.
  claim min(result.buyers_pay, result.sellers_get) <= @free_trade().buyers_pay
  claim max(result.buyers_pay, result.sellers_get) >= @free_trade().buyers_pay

  // Rounding to the cent could otherwise move a price the wrong way.
  free_price = @free_trade().buyers_pay
  @clear_near(
    wedge,
    @crossing_price(wedge).clamp(free_price + min(wedge, 0), free_price + max(wedge, 0)),
  )
}

// Whole units clear at a range of prices. This takes the one that's nearest to `buyers_price`.
fn Market.clear_near(self, wedge: Money, buyers_price: Money) -> Trade {
  require -@top() <= wedge <= @top()
  claim @is_cleared_by(result, wedge)

  quantity = @units_worth_trading(wedge)
  lowest = max(@value(quantity), @cost(quantity - 1) + wedge)
  highest = min(@value(quantity - 1), @cost(quantity) + wedge)
  buyers_pay = buyers_price.clamp(lowest, highest)
  Trade { quantity, buyers_pay, sellers_get: buyers_pay - wedge }
}

fn Market.units_worth_trading(self, wedge: Money) -> Units {
  claim result <= @size()
  claim every unit in 0..@size() { (unit < result) == (@value(unit) - @cost(unit) >= wedge) }

  for unit in 0..@size() {
    if @value(unit) - @cost(unit) < wedge { return unit }
  }

  @size()
}

// The height at which demand meets supply, once that's lifted by the wedge. They meet at the
// quantity, or within the unit on one side of it. Where both are upright, it's their overlap's
// middle.
fn Market.crossing_price(self, wedge: Money) -> Money {
  require -@top() <= wedge <= @top()

  next = @units_worth_trading(wedge)
  last = next - 1
  if @crossed_unit(next, wedge) is some(unit) { return @crossing_within(unit, wedge) }
  lowest = max(@demand.at(next).start, @supply.at(last).end + wedge)
  highest = min(@demand.at(last).end, @supply.at(next).start + wedge)
  (lowest + highest) / 2
}

// The unit in which the curves cross, if they don't meet right at the quantity that's traded.
pub fn Market.crossed_unit(self, quantity: Units, wedge: Money) -> Int? {
  last = quantity - 1
  if @demand.at(last).end < @supply.at(last).end + wedge { return last }
  if @demand.at(quantity).start > @supply.at(quantity).start + wedge { return quantity }
  none
}

// Partway through a unit, the crossing is rounded to the nearest cent.
fn Market.crossing_within(self, unit: Int, wedge: Money) -> Money {
  proved require @demand.at(unit).start > @supply.at(unit).start + wedge
  proved require @demand.at(unit).end < @supply.at(unit).end + wedge

  (demand, supply) = (@demand.at(unit), @supply.at(unit))
  fall = demand.start - demand.end
  narrowing = fall + (supply.end - supply.start)
  gap = demand.start - supply.start - wedge
  height = demand.start - Int(i128(fall) * i128(gap) / i128(narrowing))
  (height + ticks_per_cent / 2).round_down(ticks_per_cent)
}

// A sketch with its answers worked out.
import ./grid { Units }
import ./market { Market }
import ./money { Money, Price }
import ./outcome { Outcome, Share }
import ./shading { Shape }
import ./sketch { Sketch }

pub type Solution {
  pub readonly sketch: Sketch,
  pub readonly market: Market,
  pub readonly free: Outcome,
  pub readonly outcome: Outcome,
}
  // The market is the one that was drawn, and the outcomes are those without and with its policy.
  claim @market.demand.follows(@sketch.demand, @sketch.axes)
  claim @market.supply.follows(@sketch.supply, @sketch.axes)
  claim @free == outcome.free_outcome(@market)
  claim @sketch.policy.fits(@market) and @outcome == outcome.outcome_under(@market, @sketch.policy)
  claim @market.is_voluntary(@free.trade) and @market.is_voluntary(@outcome.trade)
  // The page shows no answers but a Solution's, so its two main rules are repeated here.
  claim @outcome.buyers + @outcome.sellers + @outcome.government + @outcome.lost
    == @free.buyers + @free.sellers
  claim if @sketch.policy.is_slack(@market) { @outcome == @free }

pub fn Solution.new(sketch: Sketch) -> Solution {
  claim never panics
  claim result.sketch == sketch

  market = sketch.market()
  Solution {
    sketch,
    market,
    free: outcome.free_outcome(market),
    outcome: outcome.outcome_under(market, sketch.policy),
  }
}

// Every "not binding" on the page comes from here.
pub fn Solution.is_slack(self) -> Bool {
  claim result == (@sketch.policy.kind is :ceiling | :floor | :quota and @outcome == @free)

  @sketch.policy.is_slack(@market)
}

// That's one of the answers, so a question shows every limit as if it binds.
pub fn Solution.is_shown_slack(self, is_question: Bool) -> Bool { @is_slack() and not is_question }

pub fn Solution.shapes(self, share: Share) -> List<Shape> {
  claim never panics
  claim result.sum(shape => shape.double_area()) == 2 * @outcome.of(share).abs()
  claim shading.are_in_place(result, share, @market, @outcome.trade)

  shading.shapes_of(share, @market, @outcome.trade)
}

pub fn Solution.free_shapes(self, share: Share) -> List<Shape> {
  claim never panics
  claim result.sum(shape => shape.double_area()) == 2 * @free.of(share)
  claim shading.are_in_place(result, share, @market, @free.trade)

  shading.shapes_of(share, @market, @free.trade)
}

pub fn Solution.write(self, amount: Money) -> Text { @sketch.wording.currency.write(amount) }

pub fn Solution.write_change(self, amount: Money) -> Text {
  @sketch.wording.currency.write_change(amount)
}

// How many units buyers want under a ceiling that binds, or sellers offer under such a floor.
pub fn Solution.wished_quantity(self) -> Units? {
  spec policy = @sketch.policy
  claim (result is not none) == (policy.kind is :ceiling | :floor and @outcome != @free)
  claim if result is some(wished) {
    every unit in 0..@market.size() {
      (unit < wished)
        == if policy.kind == :ceiling {
          @market.value(unit) >= policy.price()
        } else {
          @market.cost(unit) <= policy.price()
        }
    }
  }

  // A shortage is never negative, or off the paper.
  claim if result is some(wished) { @outcome.trade.quantity <= wished <= @market.size() }

  if @is_slack() { return none }
  match @sketch.policy.kind {
    :ceiling => @market.demand.quantity_at(@sketch.policy.price())
    :floor => @market.supply.quantity_at(@sketch.policy.price())
    else => none
  }
}

// A ceiling's shortage, or a floor's unsold units. It's 0 unless such a limit binds, and can be 0
// even then.
pub fn Solution.excess_units(self) -> Int {
  (@wished_quantity() else return 0) - @outcome.trade.quantity
}

// A limit puts the price on one curve. A student needs the other's height there too, to find the
// areas. On an upright piece, it's the top that's marked.
pub fn Solution.far_price(self) -> Price? {
  spec kind = @sketch.policy.kind
  spec traded = @outcome.trade.quantity
  spec far_curve = if kind == :ceiling { @market.demand } else { @market.supply }
  claim (result is not none) == (kind.is_limit() and 0 < traded < @free.trade.quantity)
  claim if result is some(price) { far_curve.is_highest_at(traded, price) }

  quantity = @outcome.trade.quantity
  if not (0 < quantity < @free.trade.quantity) { return none }
  match @sketch.policy.kind {
    :ceiling => @market.demand.at(quantity - 1).end
    :floor | :quota => @market.supply.at(quantity).start
    else => none
  }
}

// The prices that are marked across to the quantity traded, from the lowest to the highest.
pub fn Solution.marked_prices(self) -> List<Price> {
  spec sale = @outcome.trade
  claim every i in 1..result.size { result[i - 1] < result[i] }
  claim every price: Price {
    result.has(price)
      == (sale.quantity > 0
        and (price == sale.buyers_pay or price == sale.sellers_get or @far_price() == price))
  }

  trade = @outcome.trade
  if trade.quantity == 0 { return [] }
  var prices = Set.of([trade.buyers_pay, trade.sellers_get])
  if @far_price() is some(price) { _ = prices.add(price) }
  prices.keys().sorted()
}

// The marked prices, and a ceiling's or a floor's, whose line is drawn whether or not it binds.
pub fn Solution.price_lines(self) -> List<Price> {
  var prices = @marked_prices()
  if @sketch.policy.kind is :ceiling | :floor { prices.push(@sketch.policy.price()) }
  prices
}

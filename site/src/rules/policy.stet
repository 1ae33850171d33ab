// What a government can do to a market, and the trade that follows.
import ./grid { Axes, squares }
import ./market { Market, Trade }
import ./money { Price, from_cents, max_cents, ticks_per_cent }

pub table Kind | label: Str | noun: Str {
  free         | "Free"     | "free market"
  tax          | "Tax"      | "tax"
  subsidy      | "Subsidy"  | "subsidy"
  ceiling      | "Ceiling"  | "price ceiling"
  floor        | "Floor"    | "price floor"
  quota        | "Quota"    | "quota"
}

// A quota's amount is in units, and any other policy's is in cents.
pub type Amount = Int where 0 <= it <= max_cents

// `is_auctioned` says that the government sells a quota's licenses, instead of giving them away.
pub data Policy { kind: Kind = :free, amount: Amount = 0, is_auctioned: Bool = false }

pub fn Kind.is_limit(self) -> Bool { self is :ceiling | :floor | :quota }

// The largest amount that's on the paper.
pub fn Kind.max_amount(self, axes: Axes) -> Amount {
  if self == :quota { axes.units_at(squares) } else { axes.cents_at(squares) }
}

pub fn Policy.price(self) -> Price { from_cents(@amount) }

pub fn Policy.fits(self, market: Market) -> Bool { @kind == :quota or @price() <= market.top() }

// Whether a trade is legal. If nothing is sold, no price is charged and so no limit is broken.
pub fn Policy.permits(self, trade: Trade) -> Bool {
  trade.quantity == 0 or match @kind {
    :ceiling => trade.buyers_pay <= @price()
    :floor => trade.sellers_get >= @price()
    :quota => trade.quantity <= @amount
    :free | :tax | :subsidy => true
  }
}

// Whether this is a limit that doesn't bind, because the free market already keeps to it.
pub fn Policy.is_slack(self, market: Market) -> Bool {
  @kind.is_limit() and @permits(market.free_trade())
}

// Under a limit, the units go to the buyers who value them most, from the sellers whose costs are
// lowest.
pub fn Policy.trade_in(self, market: Market) -> Trade {
  require @fits(market)
  claim @permits(result) and market.is_voluntary(result)
  claim if @kind == :free { result == market.free_trade() }

  // No sale breaks a limit. This doesn't call `permits`, since the code does.
  claim if @kind == :ceiling and result.quantity > 0 {
    result.buyers_pay <= @amount * ticks_per_cent
  }

  claim if @kind == :floor and result.quantity > 0 {
    result.sellers_get >= @amount * ticks_per_cent
  }

  claim if @kind == :quota { result.quantity <= @amount }

  // A limit changes nothing exactly when the free market keeps to it. This checks `permits`.
  spec free = market.free_trade()
  claim if @kind == :ceiling {
    (result == free) == (free.quantity == 0 or free.buyers_pay <= @amount * ticks_per_cent)
  }

  claim if @kind == :floor {
    (result == free) == (free.quantity == 0 or free.sellers_get >= @amount * ticks_per_cent)
  }

  claim if @kind == :quota { (result == free) == (free.quantity <= @amount) }

  // A ceiling never raises the price, and a floor never lowers it.
  claim if @kind == :ceiling { result.buyers_pay <= free.buyers_pay }
  claim if @kind == :floor { result.sellers_get >= free.sellers_get }

  // A limit is called slack exactly when it changes nothing.
  claim if @kind.is_limit() { @is_slack(market) == (result == market.free_trade()) }
  claim if @kind.is_limit() { result.quantity <= market.free_trade().quantity }
  claim if @kind == :tax { market.is_cleared_by(result, @price()) }
  claim if @kind == :subsidy { market.is_cleared_by(result, -@price()) }

  claim if @kind is :tax | :subsidy {
    min(result.buyers_pay, result.sellers_get) <= market.free_trade().buyers_pay
      and market.free_trade().buyers_pay <= max(result.buyers_pay, result.sellers_get)
  }

  // A price limit that binds sets the price, and stops no sale that both sides want at that price.
  claim if @kind is :ceiling | :floor and not @is_slack(market) {
    result.buyers_pay == @price()
      and result.sellers_get == @price()
      and every unit in result.quantity..market.size() {
        market.value(unit) < @price() or market.cost(unit) > @price()
      }
  }

  claim if @kind == :quota and not @is_slack(market) { result.quantity == @amount }

  // Its prices are where it meets the curves, and at the top of any upright piece.
  claim if @kind == :quota and not @is_slack(market) {
    market.demand.is_highest_at(@amount, result.buyers_pay)
      and if @is_auctioned {
        market.supply.is_highest_at(@amount, result.sellers_get)
      } else {
        result.sellers_get == result.buyers_pay
      }
  }

  // A quota never makes the goods cheaper, and nobody is paid to take a license.
  claim if @kind == :quota {
    result.buyers_pay >= market.free_trade().buyers_pay and result.buyers_pay >= result.sellers_get
  }

  if @is_slack(market) { return market.free_trade() }
  match @kind {
    :free => market.free_trade()
    :tax => market.clear(@price())
    :subsidy => market.clear(-@price())
    :ceiling | :floor => trade_at(market, @price())
    :quota => @trade_within_quota(market)
  }
}

fn trade_at(market: Market, price: Price) -> Trade {
  quantity = min(market.demand.quantity_at(price), market.supply.quantity_at(price))
  Trade { quantity, buyers_pay: price, sellers_get: price }
}

// Buyers bid the price up to the demand curve. At an auction, sellers bid theirs down to supply.
fn Policy.trade_within_quota(self, market: Market) -> Trade {
  buyers_pay = market.demand.at(@amount - 1).end
  sellers_get = if @is_auctioned { market.supply.at(@amount).start } else { buyers_pay }
  Trade { quantity: @amount, buyers_pay, sellers_get }
}

// Who gains and who loses from a trade.
import ./grid { Units }
import ./market { Market, Trade }
import ./money { Money }
import ./policy { Policy }
import ./schedule { Schedule }

// The four parts that the free market's total is split into. `term` is the textbooks' name.
pub table Share | label: Str       | term: Str {
  buyers        | "Buyers' gains"  | "Consumer surplus"
  sellers       | "Sellers' gains" | "Producer surplus"
  government    | "Net revenue"    | "To the government"
  lost          | "Lost value"     | "Deadweight loss"
}

pub data Outcome { trade: Trade, buyers: Money, sellers: Money, government: Money, lost: Money }

pub fn Outcome.of(self, share: Share) -> Money {
  match share {
    :buyers => @buyers
    :sellers => @sellers
    :government => @government
    :lost => @lost
  }
}

pub fn Outcome.total(self) -> Money { @buyers + @sellers + @government + @lost }

pub fn free_outcome(market: Market) -> Outcome {
  claim never panics
  claim result.trade == market.free_trade() and result == settle(market, result.trade)
  claim result.government == 0 and result.lost == 0

  settle(market, market.free_trade())
}

pub fn outcome_under(market: Market, policy: Policy) -> Outcome {
  require policy.fits(market)
  claim never panics
  claim result.trade == policy.trade_in(market) and result == settle(market, result.trade)

  // The four shares add up exactly to the free market's total.
  claim result.buyers + result.sellers + result.government + result.lost
    == free_outcome(market).buyers + free_outcome(market).sellers

  // Trading never leaves buyers or sellers worse off, and no policy beats the free market's total.
  claim result.buyers >= 0 and result.sellers >= 0 and result.lost >= 0

  // Only a subsidy costs the government anything.
  claim if policy.kind != :subsidy { result.government >= 0 }
  claim if policy.is_slack(market) { result == free_outcome(market) }

  settle(market, policy.trade_in(market))
}

// Each share is worked out from its own area, and none is just what's left over.
pub fn settle(market: Market, trade: Trade) -> Outcome {
  proved require market.is_voluntary(trade)
  claim result.buyers >= 0 and result.sellers >= 0
  claim result.buyers + result.sellers + result.government == gains_from(market, trade.quantity)

  Outcome {
    trade,
    buyers: area_under(market.demand, trade.quantity) - trade.buyers_pay * trade.quantity,
    sellers: trade.sellers_get * trade.quantity - area_under(market.supply, trade.quantity),
    government: (trade.buyers_pay - trade.sellers_get) * trade.quantity,
    lost: lost_value(market, trade.quantity),
  }
}

// The gains on the units that no longer trade, or the waste on those that the free market wouldn't
// make.
fn lost_value(market: Market, quantity: Units) -> Money {
  require quantity <= market.size()
  claim result >= 0
  claim result == gains_from(market, market.free_trade().quantity) - gains_from(market, quantity)

  free_quantity = market.free_trade().quantity
  (from, to) = (min(quantity, free_quantity), max(quantity, free_quantity))
  var lost = 0
  for unit in from..to {
    invariant if quantity < free_quantity {
      lost == gains_from(market, unit) - gains_from(market, from)
    } else {
      lost == gains_from(market, from) - gains_from(market, unit)
    }

    lost += (market.value(unit) - market.cost(unit)).abs()
  }

  lost
}

fn area_under(schedule: Schedule, quantity: Units) -> Money {
  schedule.strips[..quantity].sum(strip => strip.middle)
}

// The area between the curves, as far as a quantity.
spec fn gains_from(market: Market, quantity: Int) -> Int {
  market.demand.strips[..quantity].sum(strip => strip.middle)
    - market.supply.strips[..quantity].sum(strip => strip.middle)
}

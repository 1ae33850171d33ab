// What happened to the market, in words.
import ../rules/money
import ../rules/readiness
import ../rules/sketch { Sketch }
import ../rules/solution { Solution }

// The policy as it's named in a sentence, such as "tax of $6 a unit".
pub fn policy_phrase(solution: Solution) -> Text {
  kind = solution.sketch.policy.kind
  "{kind.noun} of {solution.sketch.amount_text()}{if kind.is_limit() { "" } else { " a unit" }}"
}

// Sketches that began as the same example often still have its title.
pub fn describe(sketch: Sketch) -> Text {
  (title, kind) = (sketch.wording.title, sketch.policy.kind)
  amount = if kind == :free { "" } else { " of {sketch.amount_text()}" }
  "{if title.is_blank() { "Untitled" } else { title }} ({kind.noun}{amount})"
}

pub fn tell(solution: Solution) -> Text {
  (free, trade) = (solution.free.trade, solution.outcome.trade)
  subject = "The {policy_phrase(solution)}"
  unchanged = "changes nothing. The market still trades {free_phrase(solution)}."
  if solution.sketch.policy.kind == :free {
    "Left alone, the market trades {free_phrase(solution)}."
  } else if solution.is_slack() {
    "{subject} is not binding, so it {unchanged}"
  } else if trade == free or max(free.quantity, trade.quantity) == 0 {
    "{subject} {unchanged}"
  } else if trade.quantity == 0 {
    total = solution.write(solution.free.total())
    "{subject} stops all trade, and the free market's {total} is lost."
  } else {
    "{subject} {effect_on_trade(free.quantity, trade.quantity)}. {effect_on_prices(solution)}"
  }
}

fn units(count: Int) -> Text { count.with_noun("unit", "units") }

fn free_phrase(solution: Solution) -> Text {
  free = solution.free.trade
  if free.quantity == 0 {
    "nothing"
  } else {
    "{units(free.quantity)} at {solution.write(free.buyers_pay)}"
  }
}

fn effect_on_trade(before: Int, after: Int) -> Text {
  if after == before { return "leaves trade at {units(after)}" }
  "{if after < before { "cuts" } else { "raises" }} trade from {before} to {units(after)}"
}

fn effect_on_prices(solution: Solution) -> Text {
  (policy, trade) = (solution.sketch.policy, solution.outcome.trade)
  (paid, kept) = (solution.write(trade.buyers_pay), solution.write(trade.sellers_get))
  for_buyers = solution.write((trade.buyers_pay - solution.free.trade.buyers_pay).abs())
  for_sellers = solution.write((trade.sellers_get - solution.free.trade.sellers_get).abs())
  excess = solution.excess_units()
  license = solution.write(trade.buyers_pay - trade.sellers_get)
  match policy.kind {
    :free | :tax => "Buyers bear {for_buyers} of it, and sellers bear {for_sellers}."
    :subsidy if solution.free.trade.quantity == 0 => "Buyers pay {paid}, and sellers keep {kept}."
    :subsidy => "Buyers get {for_buyers} of it, and sellers get {for_sellers}."
    :ceiling if excess == 0 => "It moves the price, but leaves no shortage."
    :ceiling => "At that price there's a shortage of {units(excess)}."
    :floor if excess == 0 => "It moves the price, but leaves nothing unsold."
    :floor => "At that price sellers can't find buyers for {units(excess)}."
    :quota if policy.is_auctioned => "Buyers pay {for_buyers} more, and a license costs {license}."
    :quota => "The price rises by {for_buyers}, which sellers keep."
  }
}

// What someone has to know to get the same answers, when the figure alone doesn't say.
pub fn notes(solution: Solution, is_question: Bool = false) -> List<Text> {
  is_slack = solution.is_shown_slack(is_question)
  var found = List<Text>()
  if solution.sketch.policy.kind.is_limit() and not is_slack {
    found.push(
      "The units that still trade go to the buyers who value them most, "
        + "from the sellers whose costs are lowest."
    )
  }

  if solution.sketch.policy.kind == :quota and not is_slack {
    handing = if solution.sketch.policy.is_auctioned { "auctions" } else { "gives" }
    found.push("The government {handing} the quota's licenses to sellers.")
  }

  if takes_middle_price(solution) {
    found.push(
      "Where both curves are upright together, "
        + "the free market's price is the middle of their overlap."
    )
  }

  if takes_top_price(solution) {
    found.push("Where the quota meets an upright piece of a curve, the price at the top is taken.")
  }

  if not readiness.lands_on_whole_units(solution) {
    found.push(
      "Only whole units trade, so where lines cross partway through one, the quantity is "
        + "the nearest whole number and a market price is the nearest cent that clears. "
        + "Such a unit is shaded as a level bar of the same area."
    )
  }

  if not readiness.is_in_whole_cents(solution) {
    third = solution.write(money.from_cents(100) / 3)
    found.push("A small fraction carries on from the last digit, so {third} is exactly a third.")
  }

  if reaches_edge(solution) {
    found.push("A curve that reaches the edge of the paper is taken to run along it.")
  }

  found
}

// Upright pieces that only touch leave one price to choose from, and there's none without a sale.
fn takes_middle_price(solution: Solution) -> Bool {
  (demand, supply) = (solution.market.demand, solution.market.supply)
  traded = solution.free.trade.quantity
  lowest = max(demand.at(traded).start, supply.at(traded - 1).end)
  highest = min(demand.at(traded - 1).end, supply.at(traded).start)
  traded > 0 and lowest < highest
}

// A quota takes a price from supply only if its licenses are sold, and none if nothing is traded.
fn takes_top_price(solution: Solution) -> Bool {
  (market, policy) = (solution.market, solution.sketch.policy)
  traded = solution.outcome.trade.quantity
  if policy.kind != :quota or solution.is_slack() or traded == 0 { return false }
  market.demand.is_upright_at(traded)
    or (policy.is_auctioned and market.supply.is_upright_at(traded))
}

// Whether any answer depends on a unit that's past the end of a curve.
fn reaches_edge(solution: Solution) -> Bool {
  sketch = solution.sketch
  furthest = max(
    solution.free.trade.quantity,
    solution.wished_quantity() else solution.outcome.trade.quantity,
  )
  furthest == solution.market.size()
    or [sketch.demand, sketch.supply].any(
      curve => curve.corners[0].column > 0
        or furthest > sketch.axes.units_at(curve.last_corner().column)
    )
}

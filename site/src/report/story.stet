// What happened to the market, in words.
import ../rules/solution { Solution }

// The policy as it's named in a sentence, such as "tax of $6 a unit".
pub fn policy_phrase(solution: Solution) -> Text {
  kind = solution.sketch.policy.kind
  "{kind.noun} of {solution.sketch.amount_text()}{if kind.is_limit() { "" } else { " a unit" }}"
}

pub fn tell(solution: Solution) -> Text {
  (free, trade) = (solution.free.trade, solution.outcome.trade)
  if solution.sketch.policy.kind == :free {
    return "Left alone, the market trades {free_phrase(solution)}."
  }

  subject = "The {policy_phrase(solution)}"
  if trade == free {
    verdict = if solution.is_slack() {
      "is not binding, so it changes nothing"
    } else {
      "changes nothing"
    }

    return "{subject} {verdict}. The market still trades {free_phrase(solution)}."
  }

  if trade.quantity > 0 {
    return "{subject} {effect_on_trade(free.quantity, trade.quantity)}. {effect_on_prices(solution)}"
  }

  if free.quantity == 0 {
    return "{subject} changes nothing. The market still trades nothing."
  }

  "{subject} stops all trade, and the free market's {solution.write(solution.free.total())} is lost."
}

fn units(count: Int) -> Text { count.with_noun("unit", "units") }

fn free_phrase(solution: Solution) -> Text {
  free = solution.free.trade
  if free.quantity == 0 {
    "nothing"
  } else {
    "{units(free.quantity)} at {solution.write(free.buyers_pay)}"
  }
}

fn effect_on_trade(before: Int, after: Int) -> Text {
  if after == before { return "leaves trade at {units(after)}" }
  "{if after < before { "cuts" } else { "raises" }} trade from {before} to {units(after)}"
}

fn effect_on_prices(solution: Solution) -> Text {
  (policy, trade) = (solution.sketch.policy, solution.outcome.trade)
  for_buyers = solution.write((trade.buyers_pay - solution.free.trade.buyers_pay).abs())
  for_sellers = solution.write((trade.sellers_get - solution.free.trade.sellers_get).abs())
  excess = units((solution.wished_quantity() else trade.quantity) - trade.quantity)
  match policy.kind {
    :free | :tax => "Buyers bear {for_buyers} of it, and sellers bear {for_sellers}."
    :subsidy => "Buyers get {for_buyers} of it, and sellers get {for_sellers}."
    :ceiling => "At that price there's a shortage of {excess}."
    :floor => "At that price sellers can't find buyers for {excess}."
    :quota if policy.is_auctioned => "Buyers pay {for_buyers} more, and each license sells for {solution.write(trade.buyers_pay - trade.sellers_get)}."
    :quota => "The price rises by {for_buyers}, which sellers keep."
  }
}

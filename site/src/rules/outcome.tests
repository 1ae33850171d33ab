import ./grid { Axes }
import ./money { Currency }
import ./policy { Amount, Kind }
import ./samples { demand, supply, textbook_market }

fn shares(market: Market, kind: Kind, amount: Amount, is_auctioned: Bool = false) -> Text {
  found = outcome_under(market, Policy { kind, amount, is_auctioned })
  Share.all.map(share => Currency.dollar.write(found.of(share))).join(" ")
}

test "each policy splits the textbook market's $375 as its triangles say" {
  market = textbook_market()
  expect shares(market, :free, 0) == "$250 $125 $0 $0"
  expect shares(market, :tax, 600) == "$90 $45 $180 $60"
  expect shares(market, :subsidy, 300) == "$360 $180 −$180 $15"
  expect shares(market, :ceiling, 600) == "$270 $45 $0 $60"
  expect shares(market, :floor, 1000) == "$160 $200 $0 $15"
  expect shares(market, :quota, 30) == "$90 $225 $0 $60"
  expect shares(market, :quota, 30, is_auctioned: true) == "$90 $45 $180 $60"
}

test "a policy that stops all trade loses everything" {
  expect shares(textbook_market(), each(Kind.tax, Kind.floor), 2000) == "$0 $0 $0 $375"
  expect shares(textbook_market(), each(Kind.ceiling, Kind.quota), 0) == "$0 $0 $0 $375"
}

test "thirds of a cent are kept" {
  // Demand falls by $1 every 3 units, so 4 units leave buyers half of 4 × $4/3.
  market =
    Market(demand([(0, 8), (18, 2), (20, 2)]), supply([(0, 5), (20, 5)]), Axes { quantity: :to_20 })
  expect shares(market, :free, 0) == "$13.50 $0 $0 $0"
  expect shares(market, :quota, 4) == "$2.66²/₃ $6.66²/₃ $0 $4.16²/₃"
}

test "the largest subsidy on the largest axes is exact" {
  axes = Axes { quantity: :to_200, price: :to_2000 }
  market = Market(demand([(0, 20), (20, 19)]), supply([(0, 0), (20, 1)]), axes)
  expect shares(market, :subsidy, 200_000) == "$390,000 $390,000 −$400,000 $0"
}

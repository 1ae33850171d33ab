import ./samples { demand, stepped, supply, textbook_market, trade }

fn under(kind: Kind, amount: Amount) -> Trade {
  Policy { kind, amount }.trade_in(textbook_market())
}

test "a tax and a subsidy drive the two prices apart" {
  expect under(:tax, 600) == trade(30, 1200, 600)
  expect under(:subsidy, 300) == trade(60, 600, 900)
}

test "under a price limit, the less willing side sets the quantity" {
  expect under(:ceiling, 600) == trade(30, 600, 600)
  expect under(:floor, 1000) == trade(40, 1000, 1000)
  expect under(:ceiling, 300).quantity == 0
}

test "a quota's price goes to sellers, less what they bid for licenses" {
  expect under(:quota, 30) == trade(30, 1200, 1200)
  auction = Policy { kind: :quota, amount: 30, is_auctioned: true }
  expect auction.trade_in(textbook_market()) == trade(30, 1200, 600)
}

test "a quota that meets an upright piece takes the price at its top" {
  (market, given) = (stepped(:free, 0).market(), Policy { kind: :quota, amount: 40 })
  expect given.trade_in(market) == trade(40, 1700, 1700)
  auction = Policy { ..given, is_auctioned: true }
  expect auction.trade_in(market) == trade(40, 1700, 600)
  expect Policy { ..auction, amount: 39 }.trade_in(market) == trade(39, 1705, 295)
  expect Policy { ..auction, amount: 41 }.trade_in(market) == trade(41, 1290, 615)
}

test "a limit right at the free market's trade doesn't bind, and the next one does" {
  market = textbook_market()
  expect Policy { kind: :ceiling, amount: 800 }.is_slack(market)
  expect not Policy { kind: :ceiling, amount: 799 }.is_slack(market)
  expect Policy { kind: :floor, amount: 800 }.is_slack(market)
  expect not Policy { kind: :floor, amount: 801 }.is_slack(market)
  expect Policy { kind: :quota, amount: 50 }.is_slack(market)
  expect not Policy { kind: :quota, amount: 49 }.is_slack(market)
}

test "no limit binds where nothing would be traded anyway" {
  market = Market(demand([(0, 3), (20, 3)]), supply([(0, 4), (20, 4)]), Axes {})
  expect Policy { kind: each(Kind.ceiling, Kind.floor, Kind.quota), amount: each(0, 100) }.is_slack(
    market
  )
}

import ./samples { AnySketch, demand, supply, textbook }

fn suggestions(kind: Kind) -> List<Text> {
  suggested_amounts(textbook(kind, 0)).map(it => it.amount_text())
}

test "a tax is tidy when it takes off a whole number of units" {
  // The gap between the curves narrows by 30 cents a unit.
  expect is_tidy(textbook(:tax, each(0, 30, 150, 600)).solve())
  expect not is_tidy(textbook(:tax, each(1, 100, 500)).solve())
}

test "a ceiling isn't tidy if its shortage had to be rounded" {
  expect lands_on_whole_units(textbook(:ceiling, 600).solve())
  expect not lands_on_whole_units(textbook(:ceiling, 650).solve())
}

test "a limit isn't tidy if the trade was rounded, with it or without it" {
  // Sellers offer 25 units at $5, and 33⅓ at $6.
  steeper = textbook(:ceiling, 500).with_curve(supply([(0, 2), (20, 14)]))
  expect lands_on_whole_units(steeper.solve())
  expect not lands_on_whole_units(steeper.with_amount(600).solve())
  expect not lands_on_whole_units(
    textbook(:quota, 30).with_curve(demand([(0, 18), (19, 0)])).solve()
  )
}

test "a whole quantity with a third of a cent isn't tidy" {
  sketch =
    Sketch(demand([(0, 8), (18, 2), (20, 2)]), supply([(0, 5), (20, 5)])).with_policy(:quota, 20)
  expect lands_on_whole_units(sketch.solve()) and not is_tidy(sketch.solve())
}

test "suggestions bind, and leave some trade" {
  expect suggestions(:tax) == ["$1.50", "$4.50", "$7.50", "$10.50", "$13.50"]
  expect suggestions(:ceiling) == ["$4", "$5", "$6", "$7"]
  expect suggestions(:free) == []
}

test "a new policy starts at an amount worth looking at" {
  amounts = Kind.all[1..].map(kind => introduce(textbook(:free, 0), kind).amount_text())
  expect amounts == ["$6", "$4.50", "$6", "$12", "30 units"]
  expect introduce(textbook(:tax, 123), :tax) == textbook(:tax, 123)
}

test "a figure is ready as far as the ends of its curves, and runs off past them" {
  (kind, amount, expected) = each(
    (Kind.floor, 1300, Readiness.ready),
    (Kind.floor, 1301, Readiness.runs_off),
    (Kind.floor, 1500, Readiness.runs_off),
    (Kind.subsidy, 1199, Readiness.awkward),
    (Kind.subsidy, 1200, Readiness.ready),
    (Kind.subsidy, 1201, Readiness.runs_off),
    (Kind.subsidy, 1450, Readiness.runs_off),
    (Kind.ceiling, 200, Readiness.ready),
    (Kind.ceiling, 2000, Readiness.ready),
    (Kind.tax, 2000, Readiness.ready),
    (Kind.quota, 0, Readiness.ready),
  )

  expect readiness(textbook(kind, amount).solve()) == expected
}

test "a subsidy runs off if units past the end of a curve just break even" {
  fixed = Sketch(demand([(0, 12), (20, 12)]), supply([(10, 0), (10, 20)]))
  solution = fixed.with_policy(:subsidy, 800).solve()
  expect solution.outcome.trade.quantity == 100 and readiness(solution) == :runs_off
}

test "a crossing on the paper's side runs off if its price is below the end of demand" {
  solution = Sketch(demand([(0, 18), (20, 6)]), supply([(20, 0), (20, 20)])).solve()
  expect solution.write(solution.free.trade.buyers_pay) == "$3" and readiness(solution) == :runs_off
}

test "a wedge runs off in the first unit too, if supply starts after that" {
  steep =
    Sketch(demand([(0, 20), (1, 0)]), supply([(1, 0), (1, 20)]), axes: Axes { quantity: :to_20 })
  expect readiness(steep.with_policy(:tax, 400).solve()) == :runs_off
}

test "no floor is suggested that supply doesn't reach" {
  expect suggestions(:floor) == ["$9", "$10", "$11", "$12", "$13"]
}

test "a quota needs a point on supply only if its licenses are sold" {
  fixed = textbook(:quota, 30).with_curve(supply([(10, 0), (10, 20)]))
  expect readiness(fixed.solve()) == :ready
  expect readiness(fixed.with_auction(true).solve()) == :runs_off
}

test "on curves that cross, no policy starts at an amount that runs off" (generated: AnySketch) {
  free = generated.sketch().with_policy(:free, 0)
  started = introduce(free, generated.kind)
  expect (readiness(started.solve()) == :runs_off) == (readiness(free.solve()) == :runs_off)
}

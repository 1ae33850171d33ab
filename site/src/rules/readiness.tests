import ./grid { Axes }
import ./policy { Kind }
import ./samples { demand, supply, textbook }
import ./sketch { Sketch }

test "a tax is ready when it takes off a whole number of units" {
  // The gap between the curves narrows by 30 cents a unit.
  expect is_ready(textbook(:tax, each(0, 30, 150, 600)).solve())
  expect not is_ready(textbook(:tax, each(1, 100, 500)).solve())
}

test "a ceiling isn't ready if its shortage had to be rounded" {
  expect lands_on_whole_units(textbook(:ceiling, 600).solve())
  expect not lands_on_whole_units(textbook(:ceiling, 650).solve())
}

test "a limit isn't ready if the trade was rounded, with it or without it" {
  // Sellers offer 25 units at $5, and 33⅓ at $6.
  steeper = textbook(:ceiling, 500).with_curve(supply([(0, 2), (20, 14)]))
  expect lands_on_whole_units(steeper.solve())
  expect not lands_on_whole_units(steeper.with_amount(600).solve())
  expect not lands_on_whole_units(
    textbook(:quota, 30).with_curve(demand([(0, 18), (19, 0)])).solve()
  )
}

test "a whole quantity with a third of a cent isn't ready" {
  sketch =
    Sketch(demand([(0, 8), (18, 2), (20, 2)]), supply([(0, 5), (20, 5)])).with_policy(:quota, 20)
  expect lands_on_whole_units(sketch.solve()) and not is_ready(sketch.solve())
}

test "a figure is ready as far as the ends of its curves, and runs off past them" {
  (kind, amount, expected) = each(
    (Kind.floor, 1300, Readiness.ready),
    (Kind.floor, 1301, Readiness.runs_off),
    (Kind.floor, 1500, Readiness.runs_off),
    (Kind.subsidy, 1199, Readiness.awkward),
    (Kind.subsidy, 1200, Readiness.ready),
    (Kind.subsidy, 1201, Readiness.runs_off),
    (Kind.subsidy, 1450, Readiness.runs_off),
    (Kind.ceiling, 200, Readiness.ready),
    (Kind.ceiling, 2000, Readiness.ready),
    (Kind.tax, 2000, Readiness.ready),
    (Kind.quota, 0, Readiness.ready),
  )

  expect judge(textbook(kind, amount).solve()) == expected
}

test "a subsidy runs off if units past the end of a curve just break even" {
  fixed = Sketch(demand([(0, 12), (20, 12)]), supply([(10, 0), (10, 20)]))
  solution = fixed.with_policy(:subsidy, 800).solve()
  expect solution.outcome.trade.quantity == 100 and judge(solution) == :runs_off
}

test "a crossing on the paper's side runs off if its price is below the end of demand" {
  solution = Sketch(demand([(0, 18), (20, 6)]), supply([(20, 0), (20, 20)])).solve()
  expect solution.write(solution.free.trade.buyers_pay) == "$3" and judge(solution) == :runs_off
}

test "a wedge runs off in the first unit too, if supply starts after that" {
  steep =
    Sketch(demand([(0, 20), (1, 0)]), supply([(1, 0), (1, 20)]), axes: Axes { quantity: :to_20 })
  expect judge(steep.with_policy(:tax, 400).solve()) == :runs_off
}

test "a quota needs a point on supply only if its licenses are sold" {
  fixed = textbook(:quota, 30).with_curve(supply([(10, 0), (10, 20)]))
  expect judge(fixed.solve()) == :ready
  expect judge(fixed.with_auction(true).solve()) == :runs_off
}

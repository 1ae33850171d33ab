import ./grid { Axes }
import ./samples { demand, supply, textbook }

test "the curves stay put if a nearby amount will do" {
  expect nearest_ready(textbook(:tax, 600)) == textbook(:tax, 600)
  expect nearest_ready(textbook(:tax, 520)) == textbook(:tax, 450)
}

// In the next two, there's a nearer amount that's ready, but it asks another sort of question.
test "a policy that only just changes trade goes on changing it" {
  expect nearest_ready(textbook(:tax, 20)) == textbook(:tax, 150)
  expect nearest_ready(textbook(:subsidy, 20)) == textbook(:subsidy, 150)
  expect nearest_ready(textbook(:ceiling, 790)) == textbook(:ceiling, 700)
  expect nearest_ready(textbook(:floor, 810)) == textbook(:floor, 900)
}

test "a policy that almost stops trade still leaves some" {
  expect nearest_ready(textbook(:tax, 1480)) == textbook(:tax, 1350)
  expect nearest_ready(textbook(:ceiling, 310)) == textbook(:ceiling, 400)
}

test "a policy that stops all trade still stops it" {
  // No unit is worth $8.80 more than it costs, though the curves start $10 apart.
  steep = Sketch(demand([(0, 15), (10, 0)]), supply([(0, 5), (10, 15), (20, 15)]), axes: Axes {
    quantity: :to_20,
  })

  expect nearest_ready(steep.with_policy(:tax, 880)) == steep.with_policy(:tax, 1000)
}

test "curves that cross between units are nudged, and a slack limit stays slack" {
  awkward = textbook(:ceiling, each(600, 1500)).with_curve(demand([(0, 18), (19, 0)]))
  expect not is_ready(awkward.solve())
  found = nearest_ready(awkward) else panic("the textbook's curves are one square away")
  expect is_ready(found.solve()) and found.solve().is_slack() == awkward.solve().is_slack()
  expect neighbors(awkward).has(found.with_amount(awkward.policy.amount))
}

test "a flat supply stays flat, so buyers still bear all of a tax" {
  flat = Sketch(demand([(0, 17), (15, 0)]), supply([(0, 5), (20, 5)])).with_policy(:tax, 400)
  found = (nearest_ready(flat) else panic("a ready figure is two squares away")).solve()
  expect found.outcome.trade.sellers_get == found.free.trade.sellers_get
  expect found.free.sellers == 0
}

test "a flat or an upright curve can still be moved, as a whole" {
  crossed = Sketch(demand([(0, 9), (20, 9)]), supply([(7, 0), (7, 20)]))
  expect Set.of(neighbors(crossed)) == Set.of(
    [
      demand([(0, 10), (20, 10)]),
      demand([(0, 8), (20, 8)]),
      supply([(8, 0), (8, 20)]),
      supply([(6, 0), (6, 20)]),
    ].map(curve => crossed.with_curve(curve))
  )
}

test "the search gives up on curves that are far from meeting" {
  set_time_limit(120s)
  low = demand([(0, 2), (5, 2), (10, 1), (15, 1), (20, 0)])
  high = supply([(0, 18), (5, 18), (10, 19), (15, 19), (20, 20)])
  expect nearest_ready(Sketch(low, high)) is none
}

test "an amount that runs far off comes back to the end of the curves, which stay put" {
  expect nearest_ready(textbook(:subsidy, each(1255, 1450, 1940))) == textbook(:subsidy, 1200)
  expect nearest_ready(textbook(:floor, 1700)) == textbook(:floor, 1300)
}

import ./samples { demand, supply, textbook }

test "the curves stay put if a nearby amount will do" {
  expect nearest_tidy(textbook(:tax, 600)) == textbook(:tax, 600)
  expect nearest_tidy(textbook(:tax, 520)) == textbook(:tax, 450)
}

test "curves that cross between units are nudged, and a slack limit stays slack" {
  awkward = textbook(:ceiling, each(600, 1500)).with_curve(demand([(0, 18), (19, 0)]))
  expect not is_tidy(awkward.solve())
  found = nearest_tidy(awkward) else panic("the textbook's curves are one square away")
  expect is_tidy(found.solve()) and found.solve().is_slack() == awkward.solve().is_slack()
  expect neighbors(awkward).has(found.with_amount(awkward.policy.amount))
}

test "the search gives up on curves that are far from meeting" {
  set_time_limit(120s)
  low = demand([(0, 2), (5, 2), (10, 1), (15, 1), (20, 0)])
  high = supply([(0, 18), (5, 18), (10, 19), (15, 19), (20, 20)])
  expect nearest_tidy(Sketch(low, high)) is none
}

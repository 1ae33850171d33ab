import ./samples { demand, supply, textbook }

fn suggestions(kind: Kind) -> List<Text> {
  suggested_amounts(textbook(kind, 0)).map(it => it.amount_text())
}

test "a tax is tidy when it takes off a whole number of units" {
  // The gap between the curves narrows by 30 cents a unit.
  expect is_tidy(textbook(:tax, each(0, 30, 150, 600)).solve())
  expect not is_tidy(textbook(:tax, each(1, 100, 500)).solve())
}

test "a ceiling isn't tidy if its shortage had to be rounded" {
  expect lands_on_whole_units(textbook(:ceiling, 600).solve())
  expect not lands_on_whole_units(textbook(:ceiling, 650).solve())
}

test "nor is a limit tidy if the trade was rounded, with it or without it" {
  // Sellers offer 25 units at $5, and 33⅓ at $6.
  steeper = textbook(:ceiling, 500).with_curve(supply([(0, 2), (20, 14)]))
  expect lands_on_whole_units(steeper.solve())
  expect not lands_on_whole_units(steeper.with_amount(600).solve())
  expect not lands_on_whole_units(
    textbook(:quota, 30).with_curve(demand([(0, 18), (19, 0)])).solve()
  )
}

test "a whole quantity with a third of a cent isn't tidy" {
  sketch =
    Sketch(demand([(0, 8), (18, 2), (20, 2)]), supply([(0, 5), (20, 5)])).with_policy(:quota, 20)
  expect lands_on_whole_units(sketch.solve()) and not is_tidy(sketch.solve())
}

test "suggestions bind, and leave some trade" {
  expect suggestions(:tax) == ["$1.50", "$4.50", "$7.50", "$10.50", "$13.50"]
  expect suggestions(:ceiling) == ["$4", "$5", "$6", "$7"]
  expect suggestions(:free) == []
}

test "a new policy starts at an amount worth looking at" {
  amounts = Kind.all[1..].map(kind => introduce(textbook(:free, 0), kind).amount_text())
  expect amounts == ["$6", "$4.50", "$6", "$12", "30 units"]
  expect introduce(textbook(:tax, 123), :tax) == textbook(:tax, 123)
}

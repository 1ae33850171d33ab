import ./samples { AnySketch, textbook }

fn suggestions(kind: Kind) -> List<Text> {
  suggested_amounts(textbook(kind, 0)).map(it => it.amount_text())
}

test "suggestions bind, and leave some trade" {
  expect suggestions(:tax) == ["$1.50", "$4.50", "$7.50", "$10.50", "$13.50"]
  expect suggestions(:ceiling) == ["$4", "$5", "$6", "$7"]
  expect suggestions(:free) == []
}

test "no floor is suggested that supply doesn't reach" {
  expect suggestions(:floor) == ["$9", "$10", "$11", "$12", "$13"]
}

test "a new policy starts at an amount worth looking at" {
  amounts = Kind.all[1..].map(kind => introduce(textbook(:free, 0), kind).amount_text())
  expect amounts == ["$6", "$4.50", "$6", "$12", "30 units"]
  expect introduce(textbook(:tax, 123), :tax) == textbook(:tax, 123)
}

test "on curves that cross, no policy starts at an amount that runs off" (generated: AnySketch) {
  free = generated.sketch().with_policy(:free, 0)
  started = introduce(free, generated.kind)
  expect (readiness.judge(started.solve()) == :runs_off)
    == (readiness.judge(free.solve()) == :runs_off)
}

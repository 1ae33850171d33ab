import ./samples { textbook }

test "an amount stays on the paper" {
  expect textbook(:tax, 600).with_amount(2001).policy.amount == 2000
  expect textbook(:quota, 30).with_amount(600).policy.amount == 100
  expect textbook(:ceiling, 600).with_amount(-1).policy.amount == 0
}

test "new axes keep the picture, and scale the answers" {
  axes = Axes { quantity: :to_200, price: :to_100 }
  expect textbook(:quota, 30).with_axes(axes).policy.amount == 60
  taxed = textbook(:tax, 600).with_axes(axes).solve()
  expect taxed.sketch.policy.amount == 3000
  expect taxed.write(taxed.outcome.lost) == "$600"
}

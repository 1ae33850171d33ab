import ./samples { example, level, textbook }

fn listed(question: Question) -> Text {
  question.parts().map(it => "{it.blank.column.name}.{it.blank.measure.name} {it.marks}").join(", ")
}

const price_change = Blank { column: :change, measure: :buyers_pay }

test "a question starts with the policy's column, or else the free market's, without Total" {
  expect listed(Question(0, example("Rent")))
    == "policy.quantity 1, policy.buyers_pay 1, policy.sellers_get 1, policy.excess 1, "
      + "policy.buyers 2, policy.sellers 2, policy.government 2, policy.lost 2"
  expect listed(Question(0, level()))
    == "free.quantity 1, free.buyers_pay 1, free.sellers_get 1, "
      + "free.buyers 2, free.sellers 2, free.government 2, free.lost 2"
  expect Question(0, level()).marks() == 11 and Question(0, example("bread")).marks() == 12
}

test "a total or a change isn't an area" {
  expect starting_marks(Blank { column: :free, measure: :total }) == 1
  expect starting_marks(Blank { column: :change, measure: :lost }) == 1
}

test "a figure that isn't ready can't be a question, or replace one" {
  (sketch, reason) = each(
    (example("fixed supply").with_policy(:subsidy, 1100), Readiness.runs_off),
    (example("coffee").with_amount(500), Readiness.awkward),
    (level().with_curve(samples.demand([(0, 3), (20, 3)])), Readiness.no_trade),
  )

  coffee = Question(0, example("coffee"))
  expect Question(0, sketch) fails Refusal.not_ready(reason)
  expect coffee.replaced(sketch) fails Refusal.not_ready(reason)
}

test "parts go down each column in turn, in whatever order they were chosen" {
  var question = Question(0, example("coffee")).asking(price_change, 1)
  question = question.asking(Blank { column: :free, measure: :buyers }, 3)
  for measure in Measure.all {
    question = question.without(Blank { column: :policy, measure })
  }

  question = question.asking(Blank { column: :policy, measure: :lost }, 4)
  expect listed(question) == "free.buyers 3, policy.lost 4, change.buyers_pay 1"
  expect question.marks() == 8
}

test "a blank with no answer can't be asked" {
  (sketch, blank) = each(
    (textbook(:ceiling, 200), price_change),
    (textbook(:tax, 600), Blank { column: :policy, measure: :excess }),
    (textbook(:free, 0), Blank { column: :policy, measure: :quantity }),
  )

  expect Question(0, sketch).asking(blank, 1) fails Refusal.no_answer
}

test "a question's only part can't be taken away" {
  var question = Question(0, example("coffee")).asking(price_change, 1)
  for measure in Measure.all {
    question = question.without(Blank { column: :policy, measure })
  }

  expect question.without(price_change) fails Refusal.only_part
}

test "replacing keeps the choices only for the same kind of policy, if all still have answers" {
  chosen = Question(7, textbook(:ceiling, 600)).asking(price_change, 9)
  expect chosen.replaced(example("bread")).asked == chosen.asked
  afresh = each(textbook(:ceiling, 200), textbook(:floor, 1000))
  expect chosen.replaced(afresh) == Question(7, afresh)
}

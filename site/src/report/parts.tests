import ../rules/blanks { Column }
import ../rules/examples
import ../rules/samples { AnySketch, textbook }

test "each blank's value is what the table prints there" (generated: AnySketch) {
  solution = generated.sketch().solve()
  (rows, headings) = (answers.rows(solution), answers.headings(solution))
  for column in Column.all {
    for measure in Measure.all {
      blank = Blank { column, measure }
      is_in_table = Int(column) < headings.size - 1 and rows.any(row => row.measure == measure)
      printed = if is_in_table { answer(blank, rows).value } else { "" }
      expect printed.replace("+", "") == match blank.value(solution) {
        :number(units) if measure is :quantity | :excess => "{units}".replace("-", "−")
        :number(amount) => solution.write(amount)
        :no_sales => "No sales"
        :empty => ""
      }
    }
  }
}

test "a part is a plain sentence, and only an area's asks for letters" {
  (column, measure, expected) = each(
    (Column.free, Measure.quantity, "Find the quantity traded in the free market."),
    (
      Column.policy,
      Measure.lost,
      "Find the lost value (deadweight loss) with the tax of $6 a unit, "
        + "giving the area's letters, if any, and its value.",
    ),
    (
      Column.change,
      Measure.buyers,
      "Find the change in buyers' gains (consumer surplus) caused by the tax of $6 a unit.",
    ),
  )

  expect sentence(Blank { column, measure }, examples.coffee().solve()) == expected
}

test "a limit's excess is asked for in the same words, whether or not it binds" {
  (blank, dollars) = (Blank { column: :policy, measure: :excess }, each(6, 10))
  expect sentence(blank, textbook(:ceiling, 100 * dollars).solve())
    == "Find the shortage with the price ceiling of ${dollars}."
  expect sentence(blank, textbook(:floor, 100 * dollars).solve())
    == "Find the number of unsold units with the price floor of ${dollars}."
}

test "a change's working is the difference of the two columns" {
  rows = answers.rows(examples.coffee().solve())
  expect answer(Blank { column: :change, measure: :buyers_pay }, rows)
    == Answer { value: "+$4", working: ["$12 − $8 = +$4"] }
}

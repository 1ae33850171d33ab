// Checks the letters, and the key's use of them, against the figure as it's drawn.
import ../report/answers
import ../rules/grid { Axes, Gridline }
import ../rules/policy { Kind }
import ../rules/samples { demand, example, supply, textbook }
import ../rules/sketch { Sketch }
import ../rules/tidy
import ../rules/version_search
import ./figure { Look }
import ./ruler { Space }

fn spaces_in(sketch: Sketch, is_question: Bool) -> List<Space> {
  solution = sketch.solve()
  ruler.spaces(figure.draw(solution, Look { is_question }), solution)
}

// Each letter, with the dollars that its space measures.
fn measured(sketch: Sketch) -> Text {
  expect tidy.is_tidy(sketch.solve())
  sheets = [true, false].map(is_question => {
    spaces_in(sketch, is_question)
      .map(it => "{it.letters.join("")}={(it.cents / 100.0).to_fixed(2)}")
      .sorted()
      .join(" ")
  })

  expect sheets[0] == sheets[1]
  sheets[0]
}

// An area's answers, in the free market and with the policy.
fn keyed(sketch: Sketch, label: Str) -> List<Text> {
  row = answers.rows(sketch.solve()).first_where(it => it.label == label) else panic("no such row")
  [row.before, row.after].map(it => "{it.value} {it.letters}")
}

test "the line of a limit that doesn't bind has a letter on each side" {
  expect measured(example("bread")) == "A=22.50 B=227.50 C=125.00"
  expect keyed(example("bread"), "Buyers' gains") == ["$250 A + B", "$250 A + B"]
  expect measured(textbook(:floor, 500)) == "A=250.00 B=105.00 C=20.00"
  expect keyed(textbook(:floor, 500), "Sellers' gains") == ["$125 B + C", "$125 B + C"]
}

test "a line that cuts nothing more adds no letter" {
  expect measured(textbook(:floor, each(300, 800))) == "A=250.00 B=125.00"
  expect measured(textbook(:ceiling, 600)) == "A=90.00 B=120.00 C=60.00 D=45.00 E=40.00 F=20.00"
}

fn on_20_units(wanted: [(Gridline, Gridline)], offered: [(Gridline, Gridline)]) -> Sketch {
  Sketch(demand(wanted), supply(offered), axes: Axes { quantity: :to_20 })
}

test "a corner that a subsidy's price cuts off, within half a unit of the axis, has a letter" {
  sketch = on_20_units([(0, 12), (6, 0)], [(0, 6), (14, 20)]).with_policy(:subsidy, 900)
  expect measured(sketch) == "A=0.25 B=3.75 C=2.00 D=19.00 E=6.75 F=13.50"
  expect keyed(sketch, "Buyers' gains") == ["$4 A + B", "$25 A + B + C + D"]
  expect keyed(sketch, "Sellers' gains")[1] == "$12.50 B + C + E"
  expect keyed(sketch, "Net revenue")[1] == "−$45 −(B + C + D + E + F)"
}

test "so does one in the last half unit, in a version whose original has none" {
  original = on_20_units([(0, 20), (10, 0)], [(5, 0), (5, 20)]).with_policy(:subsidy, 200)
  sketch = version_search.find(original).sketches[2]
  expect sketch.supply == supply([(4, 0), (4, 20)]) and sketch.policy.amount == 100
  expect measured(sketch) == "A=12.25 B=3.75 C=48.00 D=0.25"
  expect keyed(sketch, "Net revenue")[1] == "−$4 −(B + D)"
  expect keyed(sketch, "Buyers' gains") == ["$16 A + B", "$16 A + B"]
}

// Checks the letters, and the key's use of them, against the figure as it's drawn.
import ../report/answers
import ../rules/amounts
import ../rules/curve { Curve, Side }
import ../rules/grid { Axes, Corner, Gridline, squares }
import ../rules/money { ticks_per_cent }
import ../rules/policy { Kind }
import ../rules/readiness
import ../rules/samples { AnyCurve, AnySketch, demand, example, supply, textbook }
import ../rules/sketch { Sketch }
import ../rules/version_search
import ./figure { Look }
import ./ruler { Space }

fn spaces_in(sketch: Sketch, is_question: Bool) -> List<Space> {
  solution = sketch.solve()
  ruler.spaces(figure.draw(solution, Look { is_question }), solution)
}

// Each letter, with the dollars that its space measures.
fn measured(sketch: Sketch) -> Text {
  expect readiness.is_ready(sketch.solve())
  sheets = [true, false].map(is_question => {
    spaces_in(sketch, is_question)
      .map(it => "{it.letters.join("")}={(it.cents / 100.0).to_fixed(2)}")
      .sorted()
      .join(" ")
  })

  expect sheets[0] == sheets[1]
  sheets[0]
}

// An area's answers, in the free market and with the policy.
fn keyed(sketch: Sketch, label: Str) -> List<Text> {
  row = answers.rows(sketch.solve()).first_where(it => it.label == label) else panic("no such row")
  [row.before, row.after].map(it => "{it.value} {it.letters}")
}

test "the line of a limit that doesn't bind has a letter on each side" {
  expect measured(example("bread")) == "A=22.50 B=227.50 C=125.00"
  expect keyed(example("bread"), "Buyers' gains") == ["$250 A + B", "$250 A + B"]
  expect measured(textbook(:floor, 500)) == "A=250.00 B=105.00 C=20.00"
  expect keyed(textbook(:floor, 500), "Sellers' gains") == ["$125 B + C", "$125 B + C"]
}

test "a line that cuts nothing more adds no letter" {
  expect measured(textbook(:floor, each(300, 800))) == "A=250.00 B=125.00"
  expect measured(textbook(:ceiling, 600)) == "A=90.00 B=120.00 C=60.00 D=45.00 E=40.00 F=20.00"
}

fn on_20_units(wanted: [(Gridline, Gridline)], offered: [(Gridline, Gridline)]) -> Sketch {
  Sketch(demand(wanted), supply(offered), axes: Axes { quantity: :to_20 })
}

test "a corner that a subsidy's price cuts off, within half a unit of the axis, has a letter" {
  sketch = on_20_units([(0, 12), (6, 0)], [(0, 6), (14, 20)]).with_policy(:subsidy, 900)
  expect measured(sketch) == "A=0.25 B=3.75 C=2.00 D=19.00 E=6.75 F=13.50"
  expect keyed(sketch, "Buyers' gains") == ["$4 A + B", "$25 A + B + C + D"]
  expect keyed(sketch, "Sellers' gains")[1] == "$12.50 B + C + E"
  expect keyed(sketch, "Net revenue")[1] == "−$45 −(B + C + D + E + F)"
}

test "a corner that's cut off in the last half unit has a letter, when only a version has it" {
  original = on_20_units([(0, 20), (10, 0)], [(5, 0), (5, 20)]).with_policy(:subsidy, 200)
  sketch = version_search.find(original).sketches[2]
  expect sketch.supply == supply([(4, 0), (4, 20)]) and sketch.policy.amount == 100
  expect measured(sketch) == "A=12.25 B=3.75 C=48.00 D=0.25"
  expect keyed(sketch, "Net revenue")[1] == "−$4 −(B + D)"
  expect keyed(sketch, "Buyers' gains") == ["$16 A + B", "$16 A + B"]
}

fn expect_letters_to_measure_up(sketch: Sketch) {
  solution = sketch.solve()
  (question, key) = (spaces_in(sketch, true), spaces_in(sketch, false))
  expect key.all(it => it.is_shaded and it.letters.size == 1)
  expect question.map(it => (it.letters, it.cents)) == key.map(it => (it.letters, it.cents))
  for row in answers.rows(solution) {
    share = row.measure.share else continue
    for (answer, outcome) in [(row.before, solution.free), (row.after, solution.outcome)] {
      cents = key.filter(it => answer.letters.contains(it.letters[0])).sum(it => it.cents)
      expect (cents - F64(outcome.of(share).abs() / ticks_per_cent)).abs() < 0.001
    }
  }
}

// Few figures are ready unless their curves meet at a corner of the grid, so this bends one there.
fn bent_through(generated: AnyCurve, side: Side, meeting: Corner) -> Curve? {
  corners = generated.curve(side).corners
  before = corners.filter(it => it != meeting and side.allows(it, meeting))
  after = corners.filter(it => it != meeting and side.allows(meeting, it))
  (start, end) = (Corner { column: 0, row: side.first_row }, Corner { ..meeting, column: squares })
  Curve.through(side, before + [meeting] + after)
    else Curve.through(side, [start] + before + [meeting] + after)
    else Curve.through(side, before + [meeting] + after + [end])
    else Curve.through(side, [start, meeting, end])
}

test "on a ready figure, each shaded cell has one letter, and an answer's cells measure just that" (
  generated: AnySketch,
  meeting: Corner,
) {
  set_time_limit(120s)
  var drawn = generated.sketch()
  for (curve, side) in [(generated.demand, Side.demand), (generated.supply, Side.supply)] {
    drawn = drawn.with_curve(bent_through(curve, side, meeting) else continue)
  }

  for kind in Kind.all {
    ready = amounts.at_each_step(drawn, kind).filter(it => readiness.is_ready(it))
    if not ready.is_empty() {
      expect_letters_to_measure_up(ready[generated.reach % ready.size].sketch)
    }
  }
}

// A curve crosses a price partway through a unit most often where it's steep and units are few.
test "each cell has one letter and measures up under every ready subsidy, whatever the slopes" {
  set_time_limit(120s)
  (fall, rise, quantity) = (each(0, 1, 2, 3, 5), each(0, 1, 2, 3, 5), each(1, 2))
  drawn = on_20_units(
    [(0, 10 + fall * quantity), (quantity + 2, 10 - 2 * fall), (squares, 10 - 2 * fall)],
    [(0, 10 - rise * quantity), (quantity + 2, 10 + 2 * rise), (squares, 10 + 2 * rise)],
  )

  for solution in amounts.at_each_step(drawn, :subsidy).filter(it => readiness.is_ready(it)) {
    expect_letters_to_measure_up(solution.sketch)
  }
}

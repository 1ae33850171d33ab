import ../rules/grid { Corner, Gridline }
import ../rules/samples { AnySketch, demand, supply, textbook }

fn at(column: Gridline, row: Gridline) -> Point { corner_point(Corner { column, row }) }

fn dragged(sketch: Sketch, from: Point, to: Point) -> Sketch? {
  Drag(sketch, try handle_near(sketch.solve(), from, 16.0), from).to(to)
}

test "a corner that's grabbed off center doesn't jump" {
  free = textbook(:free, 0)
  expect dragged(free, at(0, 18).plus(0.0, 14.0), at(0, 18).plus(1.0, 14.0)) == free
  expect dragged(free, at(0, 18).plus(0.0, 14.0), at(0, 15).plus(0.0, 14.0))?.demand
    == demand([(0, 15), (18, 0)])
}

test "a line bends wherever it's pulled, and bare paper does nothing" {
  free = textbook(:free, 0)
  expect dragged(free, at(16, 11), at(15, 7))?.supply == supply([(0, 3), (15, 7), (20, 13)])
  expect dragged(free, at(16, 18), at(15, 7)) is none
}

test "the wedge is a tax on the left of the crossing, and a subsidy on the right" {
  expect dragged(textbook(:free, 0), at(10, 8), at(6, 9)) == textbook(:tax, 600)
  expect dragged(textbook(:tax, 600), at(6, 9), at(14, 7)) == textbook(:subsidy, 600)
  expect dragged(textbook(:tax, 600), at(6, 9), at(10, 8)) == textbook(:free, 0)
}

test "a limit's line follows its handle" {
  (ceiling, quota) = (textbook(:ceiling, 600), textbook(:quota, 30))
  expect dragged(ceiling, policy_point(ceiling.solve()), at(3, 11)) == textbook(:ceiling, 1100)
  expect dragged(quota, policy_point(quota.solve()), at(3, 11)) == textbook(:quota, 15)
}

test "a limit can be pulled by its line too" {
  expect dragged(textbook(:ceiling, 600), at(17, 6), at(16, 4)) == textbook(:ceiling, 400)
  expect dragged(textbook(:quota, 30), at(6, 17), at(8, 16)) == textbook(:quota, 40)
}

test "a corner and the wedge can both be reached when they're in the same place" {
  solution = textbook(:free, 0).with_curve(demand([(0, 18), (10, 8), (20, 4)])).solve()
  expect handle_near(solution, at(10, 8), 16.0)?.part == Part.corner(:demand, 1)
  expect handle_near(solution, at(10, 8).plus(11.0, 0.0), 16.0)?.part == Part.policy
}

test "pressing the policy's handle without moving changes nothing" (generated: AnySketch) {
  sketch = generated.sketch()
  handle = policy_point(sketch.solve())
  expect dragged(sketch, handle, handle) == sketch
}

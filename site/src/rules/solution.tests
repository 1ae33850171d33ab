import ./samples { stepped, textbook }

fn marked(sketch: Sketch) -> Text {
  solution = sketch.solve()
  solution.marked_prices().map(price => solution.write(price)).join(" ")
}

test "where a limit stops trade at the other curve's upright piece, its top is marked" {
  // Each of these leaves 40 units.
  expect marked(stepped(:ceiling, 400)) == "$4 $17"
  expect marked(stepped(:floor, 1500)) == "$6 $15"
  expect marked(stepped(:quota, 40).with_auction(each(false, true))) == "$6 $17"
}

test "the other curve isn't marked if a limit cuts no trade, or all of it" {
  expect marked(textbook(:quota, 50)) == "$8"
  expect marked(textbook(:ceiling, 799)) == "$7.99"
  expect marked(textbook(:quota, 0)) == ""
}

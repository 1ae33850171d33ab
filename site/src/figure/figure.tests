import ../rules/samples { AnySketch, textbook }
import ../rules/sketch { Sketch }

fn labels(sketch: Sketch) -> List<Label> {
  draw(sketch.solve(), Look {})
    .filter_map(mark => if mark is :label(label) { some(label) } else { none })
}

fn texts(sketch: Sketch, name: Str) -> List<Text> {
  labels(sketch).filter(label => label.name == name).map(label => label.text)
}

test "the axes mark each price and quantity that the areas need" {
  expect texts(textbook(:free, 0), "key-price") == ["$8"]
  expect texts(textbook(:subsidy, 300), "key-price") == ["$9", "$8", "$6"]
  expect texts(textbook(:ceiling, 600), "key-price") == ["$12", "$8", "$6"]
  expect texts(textbook(:ceiling, 600), "key-quantity") == ["30", "50", "60"]
  expect texts(textbook(:floor, 1000), "key-price") == ["$10", "$8", "$7"]
  expect texts(textbook(:floor, 1000), "key-quantity") == ["40", "50", "70"]
}

test "a plain number gives way to a key one" {
  expect texts(textbook(:quota, 31), "quantity")
    == ["0", "10", "20", "40", "60", "70", "80", "90", "100"]
}

test "a limit that doesn't bind is labeled so, and makes no shortage" {
  expect texts(textbook(:ceiling, 600), "policy-name") == ["Ceiling $6"]
  expect texts(textbook(:ceiling, 600), "excess-name") == ["Shortage 30"]
  expect texts(textbook(:floor, 1100), "excess-name") == ["Unsold 45"]
  expect texts(textbook(:ceiling, 900), "policy-name") == ["Ceiling $9: not binding"]
  expect texts(textbook(:ceiling, 900), "excess-name") == []
  expect texts(textbook(:quota, 50), "policy-name") == ["Quota 50 units: not binding"]
}

test "every label is inside the figure" (generated: AnySketch) {
  for label in labels(generated.sketch()) {
    expect 0.0 < label.at.x < frame.width and F64(label.size) < label.at.y < frame.height
  }
}

test "a letter is in the middle of its cell" {
  // B is the buyers' part of the tax, from 0 to 30 units and from $8 to $12.
  letter = labels(textbook(:tax, 600)).first_where(label => label.text == "B") else panic("no B")
  expect letter.at.distance_to(corner_point(Corner { column: 3, row: 10 })) < 6.0
}

test "no letter covers another" (generated: AnySketch) {
  places = labels(generated.sketch()).filter(label => label.name == "letter").map(label => label.at)
  for i, place in places {
    expect places[..i].all(other => other.distance_to(place) >= 19.0)
  }
}

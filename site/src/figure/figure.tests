import ../rules/policy { Kind }
import ../rules/samples { AnySketch, demand, stepped, supply, textbook }
import ../rules/sketch { Sketch }
import ./path_reader { first_piece }

fn labels(sketch: Sketch) -> List<Label> {
  draw(sketch.solve(), Look {})
    .filter_map(mark => if mark is :label(label) { some(label) } else { none })
}

fn texts(sketch: Sketch, name: Str) -> List<Text> {
  labels(sketch).filter(label => label.name == name).map(label => label.text)
}

test "the axes mark each price and quantity that the areas need" {
  expect texts(textbook(:free, 0), "key-price") == ["$8"]
  expect texts(textbook(:subsidy, 300), "key-price") == ["$9", "$8", "$6"]
  expect texts(textbook(:ceiling, 600), "key-price") == ["$12", "$8", "$6"]
  expect texts(textbook(:ceiling, 600), "key-quantity") == ["30", "50", "60"]
  expect texts(textbook(:floor, 1000), "key-price") == ["$10", "$8", "$7"]
  expect texts(textbook(:floor, 1000), "key-quantity") == ["40", "50", "70"]
  expect texts(stepped(:ceiling, 400), "key-price") == ["$17", "$10.20", "$4"]
  expect texts(stepped(:floor, 1500), "key-price") == ["$15", "$10.20", "$6"]
}

test "a plain number gives way to a key one" {
  expect texts(textbook(:quota, 31), "quantity")
    == ["0", "10", "20", "40", "60", "70", "80", "90", "100"]
}

test "a limit that doesn't bind is labeled so, and makes no shortage" {
  expect texts(textbook(:ceiling, 600), "policy-name") == ["Ceiling $6"]
  expect texts(textbook(:ceiling, 600), "excess-name") == ["Shortage 30"]
  expect texts(textbook(:floor, 1100), "excess-name") == ["Unsold 45"]
  expect texts(textbook(:ceiling, 900), "policy-name") == ["Ceiling $9: not binding"]
  expect texts(textbook(:ceiling, 900), "excess-name") == []
  expect texts(textbook(:quota, 50), "policy-name") == ["Quota 50 units: not binding"]
}

test "every label is inside the figure" (generated: AnySketch) {
  for label in labels(generated.sketch()) {
    expect 0.0 < label.at.x < frame.width and F64(label.size) < label.at.y < frame.height
  }
}

test "a letter is in the middle of its cell" {
  // B is the buyers' part of the tax, from 0 to 30 units and from $8 to $12.
  letter = labels(textbook(:tax, 600)).first_where(label => label.text == "B") else panic("no B")
  expect letter.at.distance_to(corner_point(Corner { column: 3, row: 10 })) < 6.0
}

fn expect_letters_apart(sketch: Sketch) {
  places = labels(sketch).filter(label => label.name == "letter").map(label => label.at)
  for i, place in places {
    expect places[..i].all(other => other.distance_to(place) >= 19.0)
  }
}

test "no letter covers another" (generated: AnySketch) { expect_letters_apart(generated.sketch()) }

test "letters find room when the whole market is in a corner of the paper" {
  cramped = Sketch(demand([(0, 2), (1, 0)]), supply([(0, 0), (20, 1)]))
  (kind, amount) = each((Kind.floor, 16), (Kind.tax, 50), (Kind.subsidy, 50), (Kind.quota, 2))
  expect_letters_apart(cramped.with_policy(kind, amount))
}

// On the textbook's paper, a unit is 6 wide and a dollar is 21 high.
fn place(units: Int, dollars: Int) -> Point {
  Point { x: F64(100 + 6 * units), y: F64(510 - 21 * dollars) }
}

fn paths(sketch: Sketch, name: Str) -> List<Text> {
  var found = List<Text>()
  for mark in draw(sketch.solve(), Look {}) {
    if mark is :outline(outline) and outline.name == name { found.push(outline.path) }
  }

  found
}

fn is_near(sketch: Sketch, text: Str, point: Point) -> Bool {
  labels(sketch).any(label => label.text == text and label.at.distance_to(point) <= 30.0)
}

test "the curves, their names and the axes' numbers are where they belong" {
  sketch = textbook(:tax, 600)
  expect paths(sketch, "curve")
    == [line([place(0, 18), place(90, 0)]), line([place(0, 3), place(100, 13)])]
  expect is_near(sketch, "Demand", place(90, 0)) and is_near(sketch, "Supply", place(100, 13))
  for dollars in 0..=20 by 2 { expect is_near(sketch, "${dollars}", place(0, dollars)) }
  for units in 0..=100 by 10 { expect is_near(sketch, "{units}", place(units, 0)) }
}

test "each policy's line is at its amount" {
  expect paths(textbook(:tax, 600), "policy") == [line([place(30, 6), place(30, 12)])]
  expect paths(textbook(:floor, 1100), "policy") == [line([place(0, 11), place(100, 11)])]
  expect paths(textbook(:quota, 70), "policy") == [line([place(70, 0), place(70, 20)])]
}

test "a ceiling's guides reach the curves, and its bracket spans the shortage" {
  sketch = textbook(:ceiling, 600)
  across = [(30, 6), (30, 12), (50, 8)].map(((q, p)) => line([place(0, p), place(q, p)]))
  down = [(30, 12), (60, 6), (50, 8)].map(((q, p)) => line([place(q, 0), place(q, p)]))
  expect paths(sketch, "guides") == [(across + down).join("")]
  expect paths(sketch, "excess") == ["M280.00,391.00 280.00,398.00 460.00,398.00 460.00,391.00"]
}

// The top left and the bottom right of something that's drawn.
data Patch { from: Point, to: Point }

fn are_apart(a: Patch, b: Patch) -> Bool {
  a.to.x <= b.from.x or b.to.x <= a.from.x or a.to.y <= b.from.y or b.to.y <= a.from.y
}

fn expect_nothing_covered(sketch: Sketch) {
  // A path is rounded to a hundredth.
  tags = paths(sketch, "tag")
    .map(path => first_piece(path))
    .map(it => Patch { from: it[0].plus(0.01, 0.01), to: it[2].plus(-0.01, -0.01) })

  // "Demand" is the wider name, and measures 60 by 14 in Chromium.
  words = tags + labels(sketch)
    .filter(it => it.name == "curve-name")
    .map(it => Patch { from: it.at.plus(0.0, -11.0), to: it.at.plus(60.0, 3.0) })
  for i, patch in words { expect words[..i].all(other => are_apart(other, patch)) }

  for letter in labels(sketch).filter(it => it.name == "letter") {
    badge = Patch { from: letter.at.plus(-9.0, -14.0), to: letter.at.plus(9.0, 4.0) }
    expect words.all(patch => are_apart(patch, badge))
  }

  for pointer in paths(sketch, "pointer") {
    spot = first_piece(pointer)[0]
    expect tags.all(tag => are_apart(tag, Patch { from: spot, to: spot }))
  }
}

test "tags, letters and names keep apart, and no tag hides a cell" (generated: AnySketch) {
  expect_nothing_covered(generated.sketch())
}

test "a subsidy's tag doesn't hide the lost value, near the right of the paper" {
  wide = Sketch(demand([(0, 18), (20, 8)]), supply([(0, 2), (20, 12)]))
  expect_nothing_covered(wide.with_policy(:subsidy, 100))
}

test "a low floor's tag doesn't cover the name of demand" {
  expect_nothing_covered(textbook(:floor, 100))
}

test "a letter doesn't cover the name of demand, when supply is low" {
  low = Sketch(demand([(0, 20), (19, 0)]), supply([(0, 1), (8, 4), (20, 4)]))
  expect_nothing_covered(low.with_policy(:subsidy, 450))
}

test "the curves' names keep apart when they end side by side" {
  expect_nothing_covered(Sketch(demand([(0, 20), (20, 20)]), supply([(0, 0), (19, 20)])))
  expect_nothing_covered(Sketch(demand([(0, 20), (19, 0)]), supply([(0, 0), (20, 0)])))
}

test "a letter leaves room for the whole of a name, whose own letters are wide" {
  axes = grid.Axes { quantity: :to_20, price: :to_40 }
  scarce = Sketch(demand([(0, 20), (0, 0)]), supply([(2, 0), (2, 20)]), axes: axes)
  expect_nothing_covered(scarce.with_policy(:subsidy, 15))
}

// Walks along each curve, in steps of less than a pixel.
fn expect_tag_off_curves(sketch: Sketch, is_question: Bool) {
  outlines = draw(sketch.solve(), Look { is_question })
    .filter_map(mark => if mark is :outline(outline) { some(outline) } else { none })
  tag = first_piece(outlines.first_where(it => it.name == "tag")?.path else return)
  box = Patch { from: tag[0].plus(-1.5, -1.5), to: tag[2].plus(1.5, 1.5) }
  for curve in outlines.filter(it => it.name == "curve") {
    points = first_piece(curve.path)
    for i in 1..points.size {
      spots = List.filled_by(801, step => points[i - 1].toward(points[i], F64(step) / 800.0))
      expect spots.all(spot => are_apart(box, Patch { from: spot, to: spot }))
    }
  }
}

test "a policy's tag keeps off the curves, on both sheets" (generated: AnySketch) {
  expect_tag_off_curves(generated.sketch(), each(true, false))
}

test "a $10 ceiling's tag is clear of supply, and still beside its line" {
  sketch = textbook(:ceiling, 1000)
  expect_tag_off_curves(sketch, each(true, false))
  tag = labels(sketch).first_where(it => it.name == "policy-name") else panic("it has a tag")

  // The gap between the tag and the line is less than a square.
  expect (tag.at.y - 5.0 - place(0, 10).y).abs() - 12.0 < 21.0
}

test "a tag that's already clear of the curves stays where its policy puts it" {
  expect first_piece(paths(textbook(:tax, 600), "tag")[0])[0] == place(30, 12).plus(10.0, -32.0)
}

test "a tag that leaves a curve doesn't land on the bracket for what's unsold" {
  sketch = textbook(:floor, 1300)
  expect_tag_off_curves(sketch, false)
  (tag, bracket) = (first_piece(paths(sketch, "tag")[0]), first_piece(paths(sketch, "excess")[0]))
  expect are_apart(Patch { from: tag[0], to: tag[2] }, Patch { from: bracket[1], to: bracket[3] })
}

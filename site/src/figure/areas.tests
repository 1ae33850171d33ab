import ../rules/samples { AnySketch, textbook }

// Measures a path of polygons by the shoelace formula, knowing nothing of how it was made.
fn measure(path: Str) -> F64 {
  var total = 0.0
  for piece in path.replace("Z", "").split('M') {
    points = piece.words().list().map(read_point)
    for i, from in points {
      to = points[(i + 1) % points.size]
      total += (from.x * to.y - to.x * from.y) / 2.0
    }
  }

  total
}

fn read_point(text: Str) -> Point {
  numbers = text.split(',').list().map(it => it.to_float() else panic("a point is two numbers"))
  Point { x: numbers[0], y: numbers[1] }
}

fn path_of(solution: Solution, share: Share) -> Text {
  for mark in shaded(solution, :color) {
    if mark is :outline(outline) and outline.name == area_name(share) { return outline.path }
  }

  ""
}

test "a tax's revenue is drawn between $6 and $12, as far as 30 units" {
  expect path_of(textbook(:tax, 600).solve(), :government)
    == "M100.00,258.00 280.00,258.00 280.00,384.00 100.00,384.00Z"
}

test "each area that's drawn measures what its answer says" (generated: AnySketch) {
  solution = generated.sketch().solve()
  paper_area = (frame.right - frame.left) * (frame.bottom - frame.top)
  paper_value = F64(solution.market.top()) * F64(solution.market.size())

  // A path's heights are rounded to a hundredth, all along the paper.
  rounding = 0.01 * (frame.right - frame.left)
  for share in Share.all {
    expected = F64(solution.outcome.of(share).abs()) / paper_value * paper_area
    expect (measure(path_of(solution, share)) - expected).abs() <= rounding
  }
}

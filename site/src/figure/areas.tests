import ../rules/samples { AnySketch, demand, supply, textbook }
import ../rules/sketch { Sketch }
import ./path_reader { read_path }

// Measures a path of polygons by the shoelace formula, knowing nothing of how it was made. Lengths
// are in hundredths, as they're written, so that the measuring adds no error of its own.
fn double_area(path: Str) -> Int {
  var total = 0
  for points in read_path(path) {
    for i, from in points {
      to = points[(i + 1) % points.size]
      total += hundredths(from.x) * hundredths(to.y) - hundredths(to.x) * hundredths(from.y)
    }
  }

  total
}

fn hundredths(length: F64) -> Int { (100.0 * length).round().to_int() else panic("it's finite") }

fn path_of(solution: Solution, share: Share) -> Text {
  for mark in shaded(solution, :color) {
    if mark is :outline(outline) and outline.name == area_name(share) { return outline.path }
  }

  ""
}

test "a tax's revenue is drawn between $6 and $12, as far as 30 units" {
  expect path_of(textbook(:tax, 600).solve(), :government)
    == "M100.00,258.00 280.00,258.00 280.00,384.00 100.00,384.00Z"
}

test "a tax's three triangles are drawn the right way round" {
  taxed = textbook(:tax, 600).solve()
  expect path_of(taxed, :buyers) == "M100.00,132.00 280.00,258.00 280.00,258.00 100.00,258.00Z"
  expect path_of(taxed, :sellers) == "M100.00,384.00 280.00,384.00 280.00,384.00 100.00,447.00Z"
  expect path_of(taxed, :lost) == "M280.00,258.00 400.00,342.00 400.00,342.00 280.00,384.00Z"
}

fn expect_areas_to_measure_up(solution: Solution) {
  (width, height) = (hundredths(frame.right - frame.left), hundredths(frame.bottom - frame.top))
  paper_value = i128(solution.market.top()) * solution.market.size()

  // A path's heights are rounded to a hundredth, all along the paper.
  rounding = width
  for share in Share.all {
    drawn = paper_value * double_area(path_of(solution, share))
    expected = i128(solution.outcome.of(share).abs()) * 2 * width * height
    expect (drawn - expected).abs() <= paper_value * 2 * rounding
  }
}

test "each area that's drawn measures what its answer says" (generated: AnySketch) {
  expect_areas_to_measure_up(generated.sketch().solve())
}

test "an area measures up when both its edges are rounded by half a hundredth, right across" {
  apart = Sketch(demand([(0, 20), (20, 1)]), supply([(0, 0), (20, 11)]))
  expect_areas_to_measure_up(apart.with_policy(:subsidy, 1011).solve())
}

fn paints(drawn: [Mark], name: Str) -> List<(Text, F64)> {
  var found = List<(Text, F64)>()
  for mark in drawn {
    if mark is :outline(it) and it.name.starts_with(name) { found.push(("{it.fill}", it.opacity)) }
  }

  found
}

// A shape's bottom and top at the start of one of its units.
fn heights_at(shape: Shape, unit: Int) -> List<Int> {
  [shape.bottom, shape.top].map(
    it => it.left + (it.right - it.left) / shape.width() * (unit - shape.from)
  )
}

fn do_overlap(a: Shape, b: Shape) -> Bool {
  for unit in max(a.from, b.from)..min(a.to, b.to) {
    (ours, theirs) = (heights_at(a, unit), heights_at(b, unit))
    if max(ours[0], theirs[0]) < min(ours[1], theirs[1]) { return true }
  }

  false
}

test "the legend shows the blend just when buyers' and sellers' shading overlap" (
  generated: AnySketch,
  colors: Palette,
) {
  for kind in [generated.kind, :subsidy] {
    solution = AnySketch { ..generated, kind }.sketch().solve()
    is_blended =
      solution.shapes(:buyers).any(a => solution.shapes(:sellers).any(b => do_overlap(a, b)))
    expect paints(legend(solution, colors), "overlap-swatch")
      == paints(shaded(solution, colors), "area")[..if is_blended { 3 } else { 0 }]
  }
}

import ./samples { AnySketch, textbook }
import ./sketch { Sketch }

fn listed(sketch: Sketch) -> Text {
  solution = sketch.solve()
  cells(solution).map(cell => "{cell.letter}={solution.write(cell.area())}").join(" ")
}

test "a tax, a ceiling and a quota that cut trade alike have the textbook's six cells" {
  sketch = each(textbook(:tax, 600), textbook(:ceiling, 600), textbook(:quota, 30))
  expect listed(sketch) == "A=$90 B=$120 C=$60 D=$45 E=$40 F=$20"
}

test "a subsidy has seven cells, and a market that's left alone has two" {
  expect listed(textbook(:subsidy, 300)) == "A=$202.50 B=$47.50 C=$80 D=$45 E=$30 F=$7.50 G=$15"
  expect listed(each(textbook(:free, 0), textbook(:quota, 60))) == "A=$250 B=$125"
}

test "a ceiling that doesn't bind adds a cell only if its line is below the top of demand" {
  expect listed(textbook(:ceiling, 900)) == "A=$202.50 B=$47.50 C=$125"
  expect listed(textbook(:ceiling, each(800, 1800, 2000))) == "A=$250 B=$125"
}

test "each share is the sum of its letters, before and after" (generated: AnySketch) {
  solution = generated.sketch().solve()
  found = cells(solution)
  for share in Share.all {
    expect found.filter(it => it.role.before.has(share)).sum(it => it.area())
      == solution.free.of(share)
    expect found.filter(it => it.role.after.has(share)).sum(it => it.area())
      == solution.outcome.of(share).abs()
  }
}

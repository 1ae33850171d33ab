import ../rules/samples { AnySketch }
import ./path_reader { read_point }

// The spot that a letter names, which is its own or the far end of its pointer.
fn named_spot(drawn: [Mark], letter: Str) -> Point? {
  labels = drawn.filter_map(mark => if mark is :label(label) { some(label) } else { none })
  place = (try labels.first_where(label => label.text == letter)).at.plus(0.0, -4.6)
  for mark in drawn {
    :outline(outline) = mark else continue
    if outline.name != "pointer" { continue }
    ends = outline.path.split('M').list()[1].words().list().map(read_point)
    if ends[1].distance_to(place) < 0.01 { return ends[0] }
  }

  place
}

test "each letter is in its own cell, or points into it" (generated: AnySketch) {
  solution = generated.sketch().solve()
  (market, cells) = (solution.market, lettering.cells(solution))
  drawn = draw(cells, market, [])
  for cell in cells {
    spot = named_spot(drawn, cell.letter) else panic("a letter is missing")

    // A path's heights are rounded to a hundredth.
    expect cell.slivers.any(
      it => x_of(market, it.unit) < spot.x < x_of(market, it.unit + 1)
        and y_of(market, it.high) - 0.01 < spot.y < y_of(market, it.low) + 0.01
    )
  }
}

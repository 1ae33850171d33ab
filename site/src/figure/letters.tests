import ../rules/samples { AnySketch }
import ./path_reader { named_spot }

test "each letter is in its own cell, or points into it" (generated: AnySketch) {
  solution = generated.sketch().solve()
  (market, cells) = (solution.market, lettering.cells(solution))
  drawn = draw(cells, market, [])
  for cell in cells {
    spot = named_spot(drawn, cell.letter) else panic("a letter is missing")

    // A path's heights are rounded to a hundredth.
    expect cell.slivers.any(
      it => x_of(market, it.unit) < spot.x < x_of(market, it.unit + 1)
        and y_of(market, it.high) - 0.01 < spot.y < y_of(market, it.low) + 0.01
    )
  }
}

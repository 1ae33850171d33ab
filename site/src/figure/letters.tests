import ../rules/samples { AnySketch }
import ./path_reader { named_spot }

test "each letter is in its own cell, or points into it" (generated: AnySketch) {
  solution = generated.sketch().solve()
  (market, cells) = (solution.market, lettering.cells(solution))
  drawn = draw(cells, market, [])
  for cell in cells {
    spot = named_spot(drawn, cell.letter) else panic("a letter is missing")

    // A path's points are rounded to a hundredth.
    expect cell.slivers.any(it => {
      (left, right) = (x_of(market, it.slice.unit), x_of(market, it.slice.unit + 1))
      left + (right - left) * it.slice.from - 0.01 < spot.x
        and spot.x < left + (right - left) * it.slice.to + 0.01
        and y_of(market, it.high()) - 0.01 < spot.y < y_of(market, it.low()) + 0.01
    })
  }
}

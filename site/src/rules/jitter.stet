// Curves that look like a given one, with their corners moved at random.
import random { Rng }
import ./curve { Curve }
import ./grid { Corner, squares }

// Moves each corner by about `reach` squares at most. Corners that share a gridline move together,
// so flat and upright pieces stay so. Returns none if the corners no longer make a curve.
pub fn jittered(curve: Curve, reach: Int, edit rng: Rng) -> Curve? {
  (side, first, last) = (curve.side, curve.corners[0], curve.last_corner())
  var columns = moved_lines(curve.corners.map(it => Int(it.column)), reach, edit rng)
  var rows = moved_lines(curve.corners.map(it => Int(it.row)), reach, edit rng)

  // The start stays on its edge. In the paper's corner, it can take either.
  if first.column == 0 and (first.row != side.first_row or rng.below(2) == 0) {
    columns[0] = 0
  } else {
    rows[first.row] = side.first_row
  }

  // The end goes to the nearer edge.
  if squares - columns[last.column] < (rows[last.row] - side.last_row).abs() + rng.below(2) {
    columns[last.column] = squares
  } else {
    rows[last.row] = side.last_row
  }

  corners = curve.corners.map(it => Corner { column: columns[it.column], row: rows[it.row] })
  Curve.through(side, corners)
}

// Where each of these gridlines goes. They keep their order, and no two go to the same place.
fn moved_lines(lines: [Int], reach: Int, edit rng: Rng) -> Map<Int, Int> {
  sources = Set.of(lines).keys().sorted()
  var targets = Set<Int>()
  for line in sources {
    var target = rng.between(max(line - reach, 0), min(line + reach, squares))
    while not targets.add(target) { target = rng.below(squares + 1) }
  }

  in_order = targets.keys().sorted()
  var moved = Map<Int, Int>()
  for i, line in sources { moved[line] = in_order[i] }
  moved
}

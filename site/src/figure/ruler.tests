// Measures a figure's cells as a student would, from the lines that are drawn. It knows nothing of
// how the letters were chosen.
import ../rules/grid { squares }
import ../rules/money { Price, ticks_per_cent }
import ../rules/solution { Solution }
import ./frame { y_of }
import ./marks { Mark, Point, Segment }
import ./path_reader { named_spot, read_path }

// A space that lines enclose. Its area is in cents.
pub data Space { letters: List<Text> = [], cents: F64 = 0.0, is_shaded: Bool = false }

// Lengths below this are the arithmetic's own error.
const hair = 1e-7

fn paths_in(drawn: [Mark], names: [Text], solution: Solution) -> List<List<Point>> {
  var paths = List<List<Point>>()
  for mark in drawn {
    :outline(outline) = mark else continue
    if not names.any(name => outline.name.starts_with(name)) { continue }
    for points in read_path(outline.path) { paths.push(points.map(it => unrounded(it, solution))) }
  }

  paths
}

// A path's heights are rounded to a hundredth, which would leave gaps where two lines meet. So
// each is read as the gridline or the marked price that it stands for, if there is one.
fn unrounded(point: Point, solution: Solution) -> Point {
  sketch = solution.sketch
  var prices: List<Price> = List.filled_by(squares + 1, row => sketch.axes.price_at(row))
  prices.append(solution.marked_prices() + [solution.free.trade.buyers_pay, sketch.policy.price()])
  var heights = prices.map(price => y_of(solution.market, price))
  heights.sort_with((a, b) => (a - point.y).abs() < (b - point.y).abs())
  Point { ..point, y: if (heights[0] - point.y).abs() < 0.006 { heights[0] } else { point.y } }
}

fn segments_of(path: [Point]) -> List<Segment> {
  List.filled_by(path.size - 1, i => Segment { from: path[i], to: path[i + 1] })
}

fn spans(line: Segment, x: F64) -> Bool {
  min(line.from.x, line.to.x) < x < max(line.from.x, line.to.x)
}

fn height_at(line: Segment, x: F64) -> F64 {
  line.from.y + (line.to.y - line.from.y) * (x - line.from.x) / (line.to.x - line.from.x)
}

fn in_order(take numbers: List<F64>) -> List<F64> {
  numbers.sort_with((a, b) => a < b)
  var distinct = List<F64>()
  for number in numbers {
    if not (distinct.last() is some(last) and number - last < hair) { distinct.push(number) }
  }

  distinct
}

// Every place across the paper where a line ends, or two cross.
fn turning_points(lines: [Segment]) -> List<F64> {
  var found = lines.flat_map(it => [it.from.x, it.to.x])
  across = lines.filter(it => it.from.x != it.to.x)
  for i, a in across {
    for b in across[..i] {
      gap = height_at(a, 0.0) - height_at(b, 0.0)
      closing = gap - (height_at(a, 1000.0) - height_at(b, 1000.0))
      if closing.abs() < hair { continue }
      x = 1000.0 * gap / closing
      if spans(a, x) and spans(b, x) { found.push(x) }
    }
  }

  in_order(found)
}

// A trapezoid that no line goes through. `top` is the higher on the page, and so has the smaller y.
data Piece { left: F64, right: F64, top: Segment, bottom: Segment }

fn Piece.holds(self, spot: Point) -> Bool {
  @left - hair <= spot.x < @right - hair
    and height_at(@top, spot.x) < spot.y < height_at(@bottom, spot.x)
}

fn Piece.middle(self) -> Point {
  x = (@left + @right) / 2.0
  Point { x, y: (height_at(@top, x) + height_at(@bottom, x)) / 2.0 }
}

fn pieces_between(lines: [Segment]) -> List<Piece> {
  var pieces = List<Piece>()
  turns = turning_points(lines)
  for i in 1..turns.size {
    (left, right) = (turns[i - 1], turns[i])
    x = (left + right) / 2.0
    var stacked = lines.filter(it => spans(it, x))
    stacked.sort_with((a, b) => height_at(a, x) < height_at(b, x))
    for j in 1..stacked.size {
      if height_at(stacked[j], x) - height_at(stacked[j - 1], x) > hair {
        pieces.push(Piece { left, right, top: stacked[j - 1], bottom: stacked[j] })
      }
    }
  }

  pieces
}

// Whether one piece leads into the next on its right, past any upright lines.
fn opens_into(piece: Piece, next: Piece, lines: [Segment]) -> Bool {
  x = piece.right
  if next.left != x { return false }
  var from = max(height_at(piece.top, x), height_at(next.top, x))
  var walls = lines
    .filter(it => it.from.x == it.to.x and (it.from.x - x).abs() < hair)
    .map(it => (min(it.from.y, it.to.y), max(it.from.y, it.to.y)))
  walls.sort_with((a, b) => a.0 < b.0)
  for (start, end) in walls {
    if start < from + hair { from = max(from, end) }
  }

  min(height_at(piece.bottom, x), height_at(next.bottom, x)) - from > hair
}

// For each piece, a number that it shares with the others in its space.
fn joined_up(pieces: [Piece], lines: [Segment]) -> List<Int> {
  var groups: List<Int> = List.filled_by(pieces.size, i => i)
  for i, piece in pieces {
    for j in i + 1..pieces.size {
      if not opens_into(piece, pieces[j], lines) { continue }
      (kept, dropped) = (groups[i], groups[j])
      groups = groups.map(it => if it == dropped { kept } else { it })
    }
  }

  groups
}

fn is_inside(spot: Point, outline: [Point]) -> Bool {
  sides = segments_of(outline + [outline[0]])
  sides.count(side => spans(side, spot.x) and height_at(side, spot.x) < spot.y) % 2 == 1
}

// The spaces that have a letter or are shaded. An area may rest on the paper's edge.
pub fn spaces(drawn: [Mark], solution: Solution) -> List<Space> {
  edges = [frame.top, frame.bottom].map(y => Segment {
    from: Point { x: frame.left, y },
    to: Point { x: frame.right, y },
  })

  lines =
    paths_in(drawn, ["curve", "guides", "policy"], solution).flat_map(it => segments_of(it)) + edges
  shading = paths_in(drawn, ["area "], solution)
  var spots = List<(Text, Point)>()
  for mark in drawn {
    if mark is :label(label) and label.name == "letter" {
      spots.push((label.text, named_spot(drawn, label.text) else panic("it was just seen")))
    }
  }

  paper_cents = F64(solution.market.top() / ticks_per_cent * solution.market.size())
  scale = paper_cents / (frame.right - frame.left) / (frame.bottom - frame.top)
  pieces = pieces_between(lines)
  var found = Map<Int, Space>()
  for i, group in joined_up(pieces, lines) {
    (piece, middle) = (pieces[i], pieces[i].middle())
    height = height_at(piece.bottom, middle.x) - height_at(piece.top, middle.x)
    edit space = found.get_or_insert(group, Space {})
    space.cents += scale * height * (piece.right - piece.left)
    space.letters.append(spots.filter(it => piece.holds(it.1)).map(it => it.0))
    if shading.any(it => is_inside(middle, it)) { space.is_shaded = true }
  }

  found.values().filter(it => it.is_shaded or not it.letters.is_empty())
}

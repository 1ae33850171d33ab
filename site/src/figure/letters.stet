// Puts each cell's letter inside it, or beside it on a pointer if it's too small.
import ../rules/lettering { Cell, Slice, Sliver }
import ../rules/market { Market }
import ./frame { point_at, x_of, y_of }
import ./marks { Bounds, Label, Mark, Outline, Point, circle, ink, line }

const radius = 9.5

// The room that a letter needs.
pub fn bounds_at(middle: Point) -> Bounds {
  Bounds { middle, width: 2.0 * radius + 1.0, height: 2.0 * radius + 1.0 }
}

// `taken` has the other things that a letter shouldn't cover.
pub fn draw(cells: [Cell], market: Market, take taken: List<Bounds>) -> List<Mark> {
  var pointers = List<Mark>(), badges = List<Mark>()

  // The cells that have room go first, so that the others can keep clear of their letters.
  for cell in cells.sorted_by(it => not has_room(it, market)) {
    center = center_of(cell, market)
    at = if has_room(cell, market) and bounds_at(center).is_clear_of(taken) {
      center
    } else {
      clear_place(center, taken)
    }

    if at != center {
      pointers.push(:outline(Outline {
        name: "pointer",
        path: line([center, at]) + circle(center, 1.5),
        stroke: ink,
        fill: ink,
      }))
    }

    taken.push(bounds_at(at))
    badges.push(:outline(Outline {
      name: "letter-back",
      path: circle(at, radius),
      fill: "#fff",
      stroke: ink,
      width: 0.6,
    }))

    badges.push(:label(Label {
      name: "letter",
      text: cell.letter,
      at: at.plus(0.0, 4.6),
      size: 13,
      is_bold: true,
    }))
  }

  pointers + badges
}

// The sliver that has half of the cell's area on each side.
fn middle_sliver(cell: Cell) -> Sliver {
  var remaining = cell.area() / 2
  for sliver in cell.slivers {
    remaining -= sliver.area()
    if remaining < 0 { return sliver }
  }

  panic("a cell has some area")
}

pub fn center_of(cell: Cell, market: Market) -> Point {
  sliver = middle_sliver(cell)
  Slice { unit, from, to } = sliver.slice
  (low, high) = (point_at(market, unit, sliver.low()), point_at(market, unit + 1, sliver.high()))
  Point { x: low.toward(high, (from + to) / 2.0).x, y: low.halfway_to(high).y }
}

fn has_room(cell: Cell, market: Market) -> Bool {
  sliver = middle_sliver(cell)
  height = y_of(market, sliver.low()) - y_of(market, sliver.high())
  width = (x_of(market, 1) - frame.left) * cell.slivers.sum(it => it.width())
  min(height, width) >= 2.0 * radius
}

// Looks in wider and wider rings, and on the right first, where the curves open out. In a
// corner of the paper, most of each ring is off it, so the rings go on as far as it's wide.
fn clear_place(center: Point, taken: [Bounds]) -> Point {
  for ring in 0..26 {
    distance = 42.0 + 22.0 * F64(ring)
    for angle in [0.0, 0.5, -0.5, 1.0, -1.0, 1.6, -1.6, 2.3, -2.3, 3.1] {
      point = center.plus(distance * angle.cos(), distance * angle.sin())
      if frame.is_on_paper(point, radius) and bounds_at(point).is_clear_of(taken) { return point }
    }
  }

  center
}

// A supply or demand curve, which is straight between its corners, and the ways to bend one.
import json { Json }
import ./grid { Corner, Gridline, squares }

pub const max_corners = 8

// Demand runs from the top of the paper toward the bottom, and supply goes the other way.
pub table Side | label: Str | first_row: Gridline | last_row: Gridline {
  demand       | "Demand"   | squares             | 0
  supply       | "Supply"   | 0                   | squares
}

// Whether a curve may go from one corner to the other. Flat and upright pieces are allowed.
pub fn Side.allows(self, from: Corner, to: Corner) -> Bool {
  from.column <= to.column and match self {
    :demand => from.row >= to.row
    :supply => from.row <= to.row
  }
}

fn Side.can_start_at(self, corner: Corner) -> Bool {
  corner.column == 0 or corner.row == @first_row
}

fn Side.can_end_at(self, corner: Corner) -> Bool {
  corner.column == squares or corner.row == @last_row
}

pub type Curve { pub readonly side: Side, pub readonly corners: List<Corner> }
  claim 2 <= @corners.size <= max_corners
  // Demand never rises, supply never falls, and neither turns back.
  claim every i in 1..@corners.size { @side.allows(@corners[i - 1], @corners[i]) }
  // No corner is hidden under its neighbor.
  claim every i in 1..@corners.size { @corners[i - 1] != @corners[i] }
  // It crosses the paper from edge to edge.
  claim @side.can_start_at(@corners[0]) and @side.can_end_at(@corners[@corners.size - 1])

pub Curve is Json

// Returns none if the corners don't make a curve. Every change to a curve goes through here.
pub fn Curve.through(side: Side, corners: [Corner]) -> Curve? {
  claim if result is some(curve) { curve.side == side and curve.corners == corners }

  // It refuses nothing that's a curve.
  claim every curve: Curve {
    if curve.side == side and curve.corners == corners { result is not none }
  }

  if not (2 <= corners.size <= max_corners) { return none }
  if not side.can_start_at(corners[0]) or not side.can_end_at(corners[corners.size - 1]) {
    return none
  }

  for i in 1..corners.size {
    if corners[i - 1] == corners[i] or not side.allows(corners[i - 1], corners[i]) { return none }
  }

  Curve { side, corners }
}

// This says what `allows` means, since both the code and a Curve's claims rely on that.
pub proof fn never_turns_back(curve: Curve) {
  claim every i in 1..curve.corners.size {
    (from, to) = (curve.corners[i - 1], curve.corners[i])
    to.column >= from.column
      and not (curve.side == :demand and to.row > from.row)
      and not (curve.side == :supply and to.row < from.row)
  }
}

// The corners, continued along the paper's edges so that every unit has a price.
pub fn Curve.path(self) -> List<Corner> {
  [Corner { column: 0, row: @side.first_row }]
    + @corners
    + [Corner { column: squares, row: @side.last_row }]
}

pub fn Curve.last_corner(self) -> Corner { @corners[@corners.size - 1] }

pub fn Curve.is_end(self, index: Int) -> Bool { index == 0 or index == @corners.size - 1 }

// Piece by piece, both curves are flat, both are upright, or both slope.
pub spec fn Curve.is_shaped_like(self, other: Curve) -> Bool {
  (ours, theirs) = (@corners, other.corners)
  ours.size == theirs.size and every i in 1..ours.size {
    (ours[i - 1].row == ours[i].row) == (theirs[i - 1].row == theirs[i].row)
      and (ours[i - 1].column == ours[i].column) == (theirs[i - 1].column == theirs[i].column)
  }
}

// Takes a corner as near to the target as its neighbors allow. An end slides round the paper's
// edge. Returns none if it would land on a neighbor.
pub fn Curve.moved(self, index: Size, target: Corner) -> Curve? {
  if index >= @corners.size { return none }
  path = @path()
  (before, after) = (path[index], path[index + 2])
  inside = between(before, after, target)
  var corners = copy @corners
  corners[index] = if index == 0 {
    onto_edge(inside, before)
  } else if index == @corners.size - 1 {
    onto_edge(inside, after)
  } else {
    inside
  }

  Curve.through(@side, corners)
}

// Moves a corner by some squares.
pub fn Curve.nudged(self, index: Size, right: Int, up: Int) -> Curve? {
  Corner { column, row } = try @corners.get(index)
  @moved(index, Corner { column: try Gridline.of(column + right), row: try Gridline.of(row + up) })
}

// Moves a corner by some squares, and takes a flat or upright piece along with it.
// Returns none if a sloping piece would become flat or upright.
pub fn Curve.nudged_in_shape(self, from: Corner, right: Int, up: Int) -> Curve? {
  claim if result is some(curve) { curve.side == @side and curve.is_shaped_like(self) }

  to = Corner { column: try Gridline.of(from.column + right), row: try Gridline.of(from.row + up) }
  if right != 0 and @corners.any(it => it.column == to.column) { return none }
  if up != 0 and @corners.any(it => it.row == to.row) { return none }
  corners = @corners.map(it => Corner {
    column: if it.column == from.column { to.column } else { it.column },
    row: if it.row == from.row { to.row } else { it.row },
  })

  Curve.through(@side, corners)
}

// Adds a corner near the target, which will have this index. Returns none if there's no room.
pub fn Curve.bent(self, index: Size, target: Corner) -> Curve? {
  if not (0 < index < @corners.size) { return none }
  var corners = copy @corners
  corners.insert(index, between(@corners[index - 1], @corners[index], target))
  Curve.through(@side, corners)
}

// Takes out a corner, unless it's one of the ends.
pub fn Curve.straightened(self, index: Size) -> Curve? {
  if not (0 < index < @corners.size - 1) { return none }
  Curve.through(@side, @corners[..index] + @corners[index + 1..])
}

fn between(a: Corner, b: Corner, target: Corner) -> Corner {
  Corner {
    column: target.column.clamp(min(a.column, b.column), max(a.column, b.column)),
    row: target.row.clamp(min(a.row, b.row), max(a.row, b.row)),
  }
}

// Moves a point to the nearer of the two edges that meet at a corner of the paper.
fn onto_edge(point: Corner, paper_corner: Corner) -> Corner {
  if (point.column - paper_corner.column).abs() <= (point.row - paper_corner.row).abs() {
    Corner { ..point, column: paper_corner.column }
  } else {
    Corner { ..point, row: paper_corner.row }
  }
}

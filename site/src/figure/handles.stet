// The parts of a figure that can be taken hold of, and what dragging each one does.
import ../rules/amounts { at_each_step }
import ../rules/curve { Curve, Side }
import ../rules/sketch { Sketch }
import ../rules/solution { Solution }
import ./frame { corner_point, nearest_corner }
import ./marks { Point }
import ./policy_marks

// A bend is a place for a new corner, and has the index that the corner would get.
pub type Part = corner(Side, Size) | bend(Side, Size) | policy

pub data Handle { part: Part, at: Point }

pub fn policy_point(solution: Solution) -> Point {
  (from, to) = policy_marks.ends(solution)
  match solution.sketch.policy.kind {
    :free | :tax | :subsidy => from.halfway_to(to)

    // A limit's handle is off the paper, where no corner can cover it.
    :ceiling | :floor => to.plus(44.0, 0.0)
    :quota => to.plus(0.0, -26.0)
  }
}

// Where to offer a bend on the piece before a corner. It's none if there's no room for one.
pub fn bend_point(solution: Solution, curve: Curve, index: Size) -> Point? {
  (from, to) = (corner_point(curve.corners[index - 1]), corner_point(curve.corners[index]))
  (market, free) = (solution.market, solution.free.trade)
  taken = [from, to, policy_point(solution), frame.point_at(market, free.quantity, free.buyers_pay)]
  [0.5, 0.7, 0.3]
    .map(share => from.toward(to, share))
    .first_where(
      point => taken.all(other => other.distance_to(point) >= 32.0)
        and curve.bent(index, nearest_corner(point)) is not none
    )
}

pub const plus_radius = 7.0

// Finds the + mark, at one of those points, that the pointer is on. Its outline counts too.
pub fn plus_under(solution: Solution, pointer: Point) -> Handle? {
  var pluses = List<Handle>()
  for curve in [solution.sketch.demand, solution.sketch.supply] {
    for index in 1..curve.corners.size {
      at = bend_point(solution, curve, index) else continue
      pluses.push(Handle { part: :bend(curve.side, index), at })
    }
  }

  nearest(pluses, pointer, plus_radius + 1.0)
}

// Finds what a press would take hold of. Corners and the policy's handle come before lines.
pub fn handle_near(solution: Solution, pointer: Point, reach: F64) -> Handle? {
  curves = [solution.sketch.demand, solution.sketch.supply]
  corners = curves.flat_map(corner_handles)
  policy = Handle { part: :policy, at: policy_point(solution) }
  (from, to) = policy_marks.ends(solution)
  var lines = curves.flat_map(curve => bend_handles(curve, pointer))
  lines.push(Handle { part: :policy, at: nearest_on(from, to, pointer) })

  // A corner can lie right on the wedge's handle. It then gets the middle, and leaves the rim.
  found = nearest(corners, pointer, reach / 2.0)
    else nearest([policy] + corners, pointer, reach)
    else try nearest(lines, pointer, reach)
  if found.part is :policy { policy } else { found }
}

fn nearest(handles: [Handle], pointer: Point, reach: F64) -> Handle? {
  handles.filter(it => it.at.distance_to(pointer) <= reach).min_by(it => it.at.distance_to(pointer))
}

fn corner_handles(curve: Curve) -> List<Handle> {
  List.filled_by(curve.corners.size, i => Handle {
    part: :corner(curve.side, i),
    at: corner_point(curve.corners[i]),
  })
}

// Each piece of a curve can be bent at its nearest point to the pointer.
fn bend_handles(curve: Curve, pointer: Point) -> List<Handle> {
  points = curve.corners.map(corner_point)
  List.filled_by(points.size - 1, i => Handle {
    part: :bend(curve.side, i + 1),
    at: nearest_on(points[i], points[i + 1], pointer),
  })
}

fn nearest_on(from: Point, to: Point, pointer: Point) -> Point {
  if from == to { return from }
  along = (pointer.x - from.x) * (to.x - from.x) + (pointer.y - from.y) * (to.y - from.y)
  length = from.distance_to(to)
  from.toward(to, (along / (length * length)).clamp(0.0, 1.0))
}

// A place that the policy's handle can be dragged to.
data Stop { at: Point, sketch: Sketch }

// Every move starts again from the sketch as it was, so dragging back restores it.
pub type Drag { start: Sketch, pub readonly handle: Handle, pressed_at: Point, stops: List<Stop> }

pub fn Drag.new(start: Sketch, handle: Handle, pressed_at: Point) -> Drag {
  Drag {
    start,
    handle,
    pressed_at,
    stops: if handle.part is :policy { stops_for(start) } else { [] },
  }
}

// Returns none if a corner can't go there.
pub fn Drag.to(self, pointer: Point) -> Sketch? {
  target = @handle.at.plus(pointer.x - @pressed_at.x, pointer.y - @pressed_at.y)
  match @handle.part {
    :corner(side, index) =>
      @start.with_curve(try @start.curve(side).moved(index, nearest_corner(target)))
    :bend(side, index) =>
      @start.with_curve(try @start.curve(side).bent(index, nearest_corner(target)))
    :policy => @stops.min_by(stop => stop.at.distance_to(target))?.sketch
  }
}

// A wedge slides through the crossing, from a tax to a subsidy.
fn stops_for(sketch: Sketch) -> List<Stop> {
  var solutions: List<Solution> = [sketch.solve()]
  if sketch.policy.kind.is_limit() {
    solutions.append(at_each_step(sketch, sketch.policy.kind))
  } else {
    solutions.push(sketch.with_policy(:free, 0).solve())
    solutions.append(at_each_step(sketch, :tax)[1..] + at_each_step(sketch, :subsidy)[1..])
  }

  solutions.map(it => Stop { at: policy_point(it), sketch: it.sketch })
}

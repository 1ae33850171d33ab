// A policy as it's drawn: a wedge or a limit's line, with a tag that names it.
import ../rules/solution { Solution }
import ./frame { corner_point, point_at }
import ./handles
import ./marks { Bounds, Label, Mark, Outline, Point, Segment, line, text_width }
import ./palette { Palette }

// `taken` has the things that a tag mustn't cover.
pub fn draw(solution: Solution, is_question: Bool, colors: Palette, taken: [Bounds]) -> List<Mark> {
  kind = solution.sketch.policy.kind
  if kind == :free { return [] }
  is_slack = solution.is_shown_slack(is_question)
  color = palette.policy_color(colors, is_slack)
  (from, to) = ends(solution)
  bar = Outline {
    name: "policy",
    path: line([from, to]),
    stroke: color,
    width: if kind.is_limit() { 2.5 } else { 4.5 },
    dashes: if is_slack { "9 6" } else { "none" },
  }

  remark = if is_slack { ": not binding" } else { "" }
  text = "{kind.label} {solution.sketch.amount_text()}{remark}"
  place = off_the_curves(tag_place(text, tag_start(solution), taken), solution, taken)
  [Mark.outline(bar)] + tag("policy-name", text, place, color)
}

// A wedge runs from the sellers' price to the buyers', and a limit's line crosses the paper.
pub fn ends(solution: Solution) -> (Point, Point) {
  (market, policy, trade) = (solution.market, solution.sketch.policy, solution.outcome.trade)
  match policy.kind {
    :free | :tax | :subsidy => (
      point_at(market, trade.quantity, trade.sellers_get),
      point_at(market, trade.quantity, trade.buyers_pay),
    )
    :ceiling | :floor =>
      (point_at(market, 0, policy.price()), point_at(market, market.size(), policy.price()))
    :quota => (point_at(market, policy.amount, 0), point_at(market, policy.amount, market.top()))
  }
}

// Each tag starts where its policy usually leaves the paper empty.
fn tag_start(solution: Solution) -> Point {
  (from, to) = ends(solution)
  match solution.sketch.policy.kind {
    :free | :tax => to.plus(10.0, -20.0)
    :subsidy => from.halfway_to(to).plus(44.0, 0.0)
    :ceiling => to.plus(0.0, -17.0)
    :floor => to.plus(0.0, 17.0)
    :quota => to.plus(8.0, 17.0)
  }
}

// The shortage under a ceiling, or what goes unsold under a floor.
pub fn excess(solution: Solution, colors: Palette, taken: [Bounds]) -> List<Mark> {
  corners = bracket(solution)
  [from, _, _, to] = corners else return []
  word = if solution.sketch.policy.kind == :ceiling { "Shortage" } else { "Unsold" }
  color = palette.policy_color(colors, false)
  text = "{word} {solution.excess_units()}"
  start = from.halfway_to(to).plus(-tag_width(text) / 2.0, 3.3 * bracket_depth(solution))
  [Mark.outline(Outline { name: "excess", path: line(corners), stroke: color, width: 1.5 })]
    + tag("excess-name", text, tag_place(text, start, taken), color)
}

// The corners of the bracket that spans the excess, if there is any.
fn bracket(solution: Solution) -> List<Point> {
  (market, trade) = (solution.market, solution.outcome.trade)
  units = solution.excess_units()
  if units == 0 { return [] }
  depth = bracket_depth(solution)
  from = point_at(market, trade.quantity, trade.buyers_pay).plus(0.0, depth)
  to = point_at(market, trade.quantity + units, trade.buyers_pay).plus(0.0, depth)
  [from, from.plus(0.0, depth), to.plus(0.0, depth), to]
}

fn bracket_depth(solution: Solution) -> F64 {
  if solution.sketch.policy.kind == :ceiling { 7.0 } else { -7.0 }
}

fn tag_width(text: Str) -> F64 { text_width(text) + 14.0 }

// White words on a colored box.
fn tag(name: Literal, text: Str, place: Bounds, color: Literal) -> List<Mark> {
  Bounds { middle, width, height } = place
  [
    :outline(Outline {
      name: "tag",
      path: marks.box(middle.plus(-width / 2.0, -height / 2.0), width, height),
      fill: color,
    }),
    :label(Label { name, text, at: middle.plus(0.0, 5.0), is_bold: true, color: "#fff" }),
  ]
}

// Keeps a tag on the paper, and moves it up or down as little as it can. `start` is the middle of
// its left side.
fn tag_place(text: Str, start: Point, taken: [Bounds]) -> Bounds {
  width = tag_width(text)
  wanted = Bounds { middle: start.plus(width / 2.0, 0.0), width, height: 24.0 }
  for distance in 0..480 by 3 {
    for shift in [-distance, distance] {
      moved = shifted(wanted, 0, shift)
      if moved.is_clear_of(taken) { return moved }
    }
  }

  panic("a figure's few letters and names don't fill the paper's height")
}

// A tag stops at the paper's edge.
fn shifted(place: Bounds, right: Int, down: Int) -> Bounds {
  (wanted, half) = (place.middle.plus(F64(right), F64(down)), place.width / 2.0)
  middle = Point {
    x: wanted.x.clamp(frame.left + 4.0 + half, frame.right - 12.0 - half),
    y: wanted.y.clamp(frame.top - 6.0, frame.bottom - 15.0),
  }

  Bounds { ..place, middle }
}

// Moves a tag that's on a curve to the nearest place that's clear of the curves, and of the
// policy's line, bracket and handle. It stays where it is if there's no such place.
fn off_the_curves(place: Bounds, solution: Solution, taken: [Bounds]) -> Bounds {
  curves = [solution.sketch.demand, solution.sketch.supply].flat_map(
    curve => pieces(curve.corners.map(corner_point))
  )
  if keeps_off(place, curves) { return place }
  (from, to) = ends(solution)
  lines = curves + pieces([from, to]) + pieces(bracket(solution))
  handle = Bounds { middle: handles.policy_point(solution), width: 28.0, height: 28.0 }
  boxes = taken + [handle]
  var best = place, least: F64? = none
  for right in -600..=600 by 12 {
    for down in -420..=420 by 6 {
      moved = shifted(place, right, down)
      cost = moved.middle.distance_to(place.middle) + 3.0 * gap_to_line(moved, from, to)
      if least is some(lowest) and lowest <= cost { continue }
      if moved.is_clear_of(boxes) and keeps_off(moved, lines) {
        (best, least) = (moved, some(cost))
      }
    }
  }

  best
}

fn pieces(points: [Point]) -> List<Segment> {
  List.filled_by(max(points.size - 1, 0), i => Segment { from: points[i], to: points[i + 1] })
}

// The margin allows for the width of a line.
fn keeps_off(place: Bounds, lines: [Segment]) -> Bool {
  padded = Bounds { ..place, width: place.width + 6.0, height: place.height + 6.0 }
  not lines.any(segment => padded.touches(segment))
}

// How far a tag has strayed from the line that it names, which is level or upright.
fn gap_to_line(place: Bounds, from: Point, to: Point) -> F64 {
  middle = from.halfway_to(to)
  across = (place.middle.x - middle.x).abs() - (place.width + (to.x - from.x).abs()) / 2.0
  down = (place.middle.y - middle.y).abs() - (place.height + (to.y - from.y).abs()) / 2.0
  max(across, 0.0).hypot(max(down, 0.0))
}

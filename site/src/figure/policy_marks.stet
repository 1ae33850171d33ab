// A policy as it's drawn: a wedge or a limit's line, with a tag that names it.
import ../rules/solution { Solution }
import ./frame { point_at }
import ./marks { Bounds, Label, Mark, Outline, Point, line, text_width }
import ./palette { Palette }

// `taken` has the things that a tag mustn't cover.
pub fn draw(solution: Solution, is_question: Bool, colors: Palette, taken: [Bounds]) -> List<Mark> {
  kind = solution.sketch.policy.kind
  if kind == :free { return [] }
  is_slack = solution.is_shown_slack(is_question)
  color = palette.policy_color(colors, is_slack)
  (from, to) = ends(solution)
  bar = Outline {
    name: "policy",
    path: line([from, to]),
    stroke: color,
    width: if kind.is_limit() { 2.5 } else { 4.5 },
    dashes: if is_slack { "9 6" } else { "none" },
  }

  remark = if is_slack { ": not binding" } else { "" }
  [Mark.outline(bar)] + tag(
    "policy-name",
    "{kind.label} {solution.sketch.amount_text()}{remark}",
    tag_start(solution),
    color,
    taken,
  )
}

// A wedge runs from the sellers' price to the buyers', and a limit's line crosses the paper.
pub fn ends(solution: Solution) -> (Point, Point) {
  (market, policy, trade) = (solution.market, solution.sketch.policy, solution.outcome.trade)
  match policy.kind {
    :free | :tax | :subsidy => (
      point_at(market, trade.quantity, trade.sellers_get),
      point_at(market, trade.quantity, trade.buyers_pay),
    )
    :ceiling | :floor =>
      (point_at(market, 0, policy.price()), point_at(market, market.size(), policy.price()))
    :quota => (point_at(market, policy.amount, 0), point_at(market, policy.amount, market.top()))
  }
}

// Each tag starts where its policy usually leaves the paper empty.
fn tag_start(solution: Solution) -> Point {
  (from, to) = ends(solution)
  match solution.sketch.policy.kind {
    :free | :tax => to.plus(10.0, -20.0)
    :subsidy => from.halfway_to(to).plus(44.0, 0.0)
    :ceiling => to.plus(0.0, -17.0)
    :floor => to.plus(0.0, 17.0)
    :quota => to.plus(8.0, 17.0)
  }
}

// The shortage under a ceiling, or what goes unsold under a floor.
pub fn excess(solution: Solution, colors: Palette, taken: [Bounds]) -> List<Mark> {
  (market, trade) = (solution.market, solution.outcome.trade)
  wished = solution.wished_quantity() else return []
  if wished == trade.quantity { return [] }
  (word, offset) = if solution.sketch.policy.kind == :ceiling {
    ("Shortage", 7.0)
  } else {
    ("Unsold", -7.0)
  }

  from = point_at(market, trade.quantity, trade.buyers_pay).plus(0.0, offset)
  to = point_at(market, wished, trade.buyers_pay).plus(0.0, offset)
  bracket = line([from, from.plus(0.0, offset), to.plus(0.0, offset), to])
  color = palette.policy_color(colors, false)
  text = "{word} {wished - trade.quantity}"
  start = from.halfway_to(to).plus(-tag_width(text) / 2.0, 3.3 * offset)
  [Mark.outline(Outline { name: "excess", path: bracket, stroke: color, width: 1.5 })]
    + tag("excess-name", text, start, color, taken)
}

fn tag_width(text: Str) -> F64 { text_width(text) + 14.0 }

// White words on a colored box, which is kept on the paper. `start` is the middle of its left side.
fn tag(name: Literal, text: Str, start: Point, color: Literal, taken: [Bounds]) -> List<Mark> {
  width = tag_width(text)
  left = start.x.clamp(frame.left + 4.0, frame.right - width - 12.0)
  at = clear_place(
    Bounds { middle: Point { x: left + width / 2.0, y: start.y }, width, height: 24.0 },
    taken,
  )
  [
    :outline(Outline {
      name: "tag",
      path: marks.box(at.plus(-width / 2.0, -12.0), width, 24.0),
      fill: color,
    }),
    :label(Label { name, text, at: at.plus(0.0, 5.0), is_bold: true, color: "#fff" }),
  ]
}

// Moves a tag up or down as little as it can.
fn clear_place(wanted: Bounds, taken: [Bounds]) -> Point {
  for distance in 0..480 by 3 {
    for shift in [-distance, distance] {
      y = (wanted.middle.y + F64(shift)).clamp(frame.top - 6.0, frame.bottom - 15.0)
      moved = Bounds { ..wanted, middle: Point { ..wanted.middle, y } }
      if moved.is_clear_of(taken) { return moved.middle }
    }
  }

  panic("a figure's few letters and names don't fill the paper's height")
}

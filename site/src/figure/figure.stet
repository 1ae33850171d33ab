// Puts a whole figure together, from the back to the front.
import ../rules/curve { Side }
import ../rules/grid { Corner, squares }
import ../rules/lettering
import ../rules/sketch { Sketch, Wording }
import ../rules/solution { Solution }
import ./areas
import ./frame { corner_point }
import ./handles
import ./letters
import ./marks { Bounds, Label, Mark, Outline, Point, bounds_of_labels, ink, line }
import ./numbers
import ./palette { Palette }
import ./policy_marks

// A question is the figure without its shading or its answers. In an exam, its parts take the
// place of the instruction.
pub data Look { is_question: Bool = false, has_instruction: Bool = true, colors: Palette = :color }

pub fn draw(solution: Solution, look: Look) -> List<Mark> {
  var drawn = paper()
  if look.is_question {
    if look.has_instruction { drawn.push(instruction()) }
  } else {
    drawn.append(areas.shaded(solution, look.colors) + areas.legend(solution, look.colors))
  }

  drawn.append(numbers.guides(solution) + numbers.on_axes(solution))
  curves = Side.all.flat_map(side => curve_marks(solution.sketch, side, look.colors))
  drawn.append(curves + policy_and_letters(solution, look, bounds_of_labels(curves)))
  drawn + headings(solution.sketch.wording)
}

// The tags keep off the curves' names and the middle of each cell. The letters then keep off the
// names, the tags and the policy's handle.
fn policy_and_letters(solution: Solution, look: Look, names: [Bounds]) -> List<Mark> {
  (market, cells) = (solution.market, lettering.cells(solution))
  kept_clear = names + cells.map(cell => letters.bounds_at(letters.center_of(cell, market)))
  var policy = policy_marks.draw(solution, look.is_question, look.colors, kept_clear)
  if not look.is_question {
    policy.append(policy_marks.excess(solution, look.colors, kept_clear + bounds_of_labels(policy)))
  }

  handle = letters.bounds_at(handles.policy_point(solution))
  policy + letters.draw(cells, market, names + bounds_of_labels(policy) + [handle])
}

fn paper() -> List<Mark> {
  var gridlines = ""
  for at in 1..=squares {
    gridlines.add(through([Corner { column: at, row: 0 }, Corner { column: at, row: squares }]))
    gridlines.add(through([Corner { column: 0, row: at }, Corner { column: squares, row: at }]))
  }

  origin = Point { x: frame.left, y: frame.bottom }
  axes = line([
    Point { ..origin, y: frame.top - 10.0 },
    origin,
    Point { ..origin, x: frame.right + 10.0 },
  ])
  [
    :outline(Outline { name: "gridlines", path: gridlines, stroke: "#dfe3e9", width: 0.8 }),
    :outline(Outline { name: "axes", path: axes, stroke: ink, width: 1.5 }),
  ]
}

fn through(corners: [Corner]) -> Text { line(corners.map(corner_point)) }

fn curve_marks(sketch: Sketch, side: Side, colors: Palette) -> List<Mark> {
  color = palette.curve_color(colors, side)
  [
    :outline(Outline {
      name: "curve",
      path: through(sketch.curve(side).corners),
      stroke: color,
      width: 3.0,
    }),
    :label(Label {
      name: "curve-name",
      text: side.label,
      at: name_place(sketch, side),
      anchor: "start",
      size: 15,
      is_bold: true,
      color,
    }),
  ]
}

// A curve is named at its end, clear of the quantity axis and of the other curve's name.
fn name_place(sketch: Sketch, side: Side) -> Point {
  end = sketch.curve(side).last_corner()
  beside = corner_point(end).plus(13.0, if end.row is 0 | grid.squares { -6.0 } else { 1.0 })
  other = sketch.demand.last_corner()
  if side == :supply and end.row == other.row and (end.column - other.column).abs() <= 2 {
    beside.plus(0.0, -17.0)
  } else {
    beside
  }
}

const middle = (frame.left + frame.right) / 2.0

fn headings(wording: Wording) -> List<Mark> {
  [
    Label {
      name: "title",
      text: wording.title,
      at: Point { x: middle, y: 32.0 },
      size: 20,
      is_bold: true,
    },
    Label {
      name: "axis-name",
      text: wording.price_axis,
      at: Point { x: 56.0, y: frame.top - 28.0 },
      anchor: "start",
    },
    Label {
      name: "axis-name",
      text: wording.quantity_axis,
      at: Point { x: middle, y: frame.bottom + 52.0 },
    },
  ].map(label => Mark.label(shrunk_to_fit(label)))
}

fn shrunk_to_fit(take label: Label) -> Label {
  while label.size > 1 and not fits_across(label.bounds()) { label.size -= 1 }
  label
}

fn fits_across(bounds: Bounds) -> Bool {
  bounds.width / 2.0 <= min(bounds.middle.x, frame.width - bounds.middle.x)
}

fn instruction() -> Mark {
  :label(Label {
    name: "instruction",
    text: "Complete the table. Give each area by its letters, and work out its value.",
    at: Point { x: middle, y: frame.height - 32.0 },
    size: 16,
  })
}

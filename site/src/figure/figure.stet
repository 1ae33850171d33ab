// Puts a whole figure together, from the back to the front.
import ../rules/curve { Curve, Side }
import ../rules/grid { Corner, squares }
import ../rules/lettering
import ../rules/sketch { Wording }
import ../rules/solution { Solution }
import ./areas
import ./frame { corner_point }
import ./handles
import ./letters
import ./marks { Label, Mark, Outline, Point, ink, line }
import ./numbers
import ./palette { Palette }
import ./policy_marks

pub fn draw(solution: Solution, colors: Palette) -> List<Mark> {
  var drawn = paper()
  drawn.append(areas.shaded(solution, colors) + areas.legend(solution, colors))
  drawn.append(numbers.guides(solution) + numbers.on_axes(solution))
  for side in Side.all {
    drawn.append(curve_marks(solution.sketch.curve(side), colors))
  }

  policy = policy_marks.draw(solution, colors) + policy_marks.excess(solution, colors)
  taken = [handles.policy_point(solution)] + policy.flat_map(mark => mark.points_along())
  drawn.append(policy + letters.draw(lettering.cells(solution), solution.market, taken))

  drawn + headings(solution.sketch.wording)
}

fn paper() -> List<Mark> {
  var gridlines = ""
  for at in 1..=squares {
    gridlines.add(through([Corner { column: at, row: 0 }, Corner { column: at, row: squares }]))
    gridlines.add(through([Corner { column: 0, row: at }, Corner { column: squares, row: at }]))
  }

  origin = Point { x: frame.left, y: frame.bottom }
  axes = line([
    Point { ..origin, y: frame.top - 10.0 },
    origin,
    Point { ..origin, x: frame.right + 10.0 },
  ])
  [
    :outline(Outline { name: "gridlines", path: gridlines, stroke: "#dfe3e9", width: 0.8 }),
    :outline(Outline { name: "axes", path: axes, stroke: ink, width: 1.5 }),
  ]
}

fn through(corners: [Corner]) -> Text { line(corners.map(corner_point)) }

fn curve_marks(curve: Curve, colors: Palette) -> List<Mark> {
  color = palette.curve_color(colors, curve.side)
  end = curve.last_corner()
  is_on_right_edge = end.row != curve.side.last_row and end.row != 0
  at = corner_point(end).plus(19.0, if is_on_right_edge { 6.0 } else { -8.0 })
  initial = curve.side.label.first_bytes(1)
  [
    :outline(Outline { name: "curve", path: through(curve.corners), stroke: color, width: 3.0 }),
    :label(Label { name: "curve-name", text: initial, at, size: 19, is_bold: true, color }),
  ]
}

fn headings(wording: Wording) -> List<Mark> {
  middle = (frame.left + frame.right) / 2.0
  [
    :label(Label {
      name: "title",
      text: wording.title,
      at: Point { x: middle, y: 34.0 },
      size: 20,
      is_bold: true,
    }),
    :label(Label {
      name: "axis-name",
      text: wording.price_axis,
      at: Point { x: 56.0, y: frame.top - 30.0 },
      anchor: "start",
    }),
    :label(Label {
      name: "axis-name",
      text: wording.quantity_axis,
      at: Point { x: middle, y: frame.bottom + 52.0 },
    }),
  ]
}

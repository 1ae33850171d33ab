// The shaded areas, and the legend that names them.
import ../rules/market { Market }
import ../rules/outcome { Share }
import ../rules/shading { Shape }
import ../rules/solution { Solution }
import ./frame { point_at }
import ./marks { Label, Mark, Outline, Point, faint_ink, polygon }
import ./palette { Palette }

table area_name(share: Share) -> Literal {
  :buyers     => "area buyers"
  :sellers    => "area sellers"
  :government => "area government"
  :lost       => "area lost"
}

pub fn shaded(solution: Solution, colors: Palette) -> List<Mark> {
  Share.all.filter(share => solution.outcome.of(share) != 0).map(share => {
    path = solution.shapes(share).map(shape => trace_shape(solution.market, shape)).join("")
    Mark.outline(painted(path, solution, share, colors))
  })
}

fn trace_shape(market: Market, shape: Shape) -> Text {
  polygon([
    point_at(market, shape.from, shape.top.left),
    point_at(market, shape.to, shape.top.right),
    point_at(market, shape.to, shape.bottom.right),
    point_at(market, shape.from, shape.bottom.left),
  ])
}

fn painted(path: Str, solution: Solution, share: Share, colors: Palette) -> Outline {
  fill = palette.fill(colors, share, solution.outcome.of(share) < 0)
  Outline { name: area_name(share), path, fill, opacity: palette.opacity(fill) }
}

pub fn legend(solution: Solution, colors: Palette) -> List<Mark> {
  Share.all.flat_map(share => legend_entry(solution, share, colors))
}

fn legend_entry(solution: Solution, share: Share, colors: Palette) -> List<Mark> {
  at = Point { x: 64.0 + 176.0 * F64(Int(share)), y: frame.height - 56.0 }
  swatch = painted(marks.box(at, 22.0, 36.0), solution, share, colors)
  amount = solution.write(solution.outcome.of(share))
  [
    :outline(Outline { ..swatch, name: "swatch", stroke: faint_ink, width: 0.5 }),
    :label(Label {
      name: "legend-name",
      text: share.label,
      at: at.plus(30.0, 13.0),
      anchor: "start",
      color: faint_ink,
    }),
    :label(Label {
      name: "legend-amount",
      text: amount,
      at: at.plus(30.0, 34.0),
      anchor: "start",
      size: 17,
      is_bold: true,
    }),
  ]
}

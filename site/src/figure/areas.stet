// The shaded areas, and the legend that names them.
import ../rules/market { Market }
import ../rules/outcome { Share }
import ../rules/shading { Shape }
import ../rules/solution { Solution }
import ./frame { point_at }
import ./marks { Label, Mark, Outline, Point, faint_ink, polygon }
import ./palette { Palette }

table area_name(share: Share) -> Literal {
  :buyers     => "area buyers"
  :sellers    => "area sellers"
  :government => "area government"
  :lost       => "area lost"
}

pub fn shaded(solution: Solution, colors: Palette) -> List<Mark> {
  Share.all.filter(share => solution.outcome.of(share) != 0).map(share => {
    path = solution.shapes(share).map(shape => trace_shape(solution.market, shape)).join("")
    Mark.outline(painted(path, solution, share, colors))
  })
}

fn trace_shape(market: Market, shape: Shape) -> Text {
  polygon([
    point_at(market, shape.from, shape.top.left),
    point_at(market, shape.to, shape.top.right),
    point_at(market, shape.to, shape.bottom.right),
    point_at(market, shape.from, shape.bottom.left),
  ])
}

fn painted(path: Str, solution: Solution, share: Share, colors: Palette) -> Outline {
  fill = palette.fill(colors, share, solution.outcome.of(share) < 0)
  Outline { name: area_name(share), path, fill, opacity: palette.opacity(fill) }
}

pub fn legend(solution: Solution, colors: Palette) -> List<Mark> {
  has_overlap = gains_overlap(solution)
  start = Point { x: 64.0, y: frame.height - if has_overlap { 68.0 } else { 56.0 } }
  var entries = Share.all.flat_map(
    share => legend_entry(solution, share, colors, start.plus(176.0 * F64(Int(share)), 0.0))
  )
  if has_overlap {
    entries.append(overlap_entry(solution, colors, start.plus(0.0, 44.0)))
  }

  entries
}

// Buyers' and sellers' gains are both tallest at the price axis, so any overlap starts there.
fn gains_overlap(solution: Solution) -> Bool {
  [buyers, ..] = solution.shapes(:buyers) else return false
  [sellers, ..] = solution.shapes(:sellers) else return false
  min(buyers.top.left, sellers.top.left) > max(buyers.bottom.left, sellers.bottom.left)
}

// The overlap is always within a subsidy's cost, so its swatch has that hatching too.
fn overlap_entry(solution: Solution, colors: Palette, at: Point) -> List<Mark> {
  layers = [Share.buyers, Share.sellers, Share.government].map(share => Mark.outline(Outline {
    ..painted(marks.box(at, 22.0, 20.0), solution, share, colors),
    name: "overlap-swatch",
    stroke: faint_ink,
    width: 0.5,
  }))

  layers + [
    Mark.label(Label {
      name: "legend-name",
      text: "Counts for both buyers and sellers, and in the subsidy's cost",
      at: at.plus(30.0, 15.0),
      anchor: "start",
      color: faint_ink,
    }),
  ]
}

fn legend_entry(solution: Solution, share: Share, colors: Palette, at: Point) -> List<Mark> {
  swatch = painted(marks.box(at, 22.0, 36.0), solution, share, colors)
  amount = solution.write(solution.outcome.of(share))
  [
    :outline(Outline { ..swatch, name: "swatch", stroke: faint_ink, width: 0.5 }),
    :label(Label {
      name: "legend-name",
      text: share.label,
      at: at.plus(30.0, 13.0),
      anchor: "start",
      color: faint_ink,
    }),
    :label(Label {
      name: "legend-amount",
      text: amount,
      at: at.plus(30.0, 34.0),
      anchor: "start",
      size: 17,
      is_bold: true,
    }),
  ]
}

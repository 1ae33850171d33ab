// The figure's colors, and the hatching that stands in for them on a photocopier.
import ../rules/curve { Side }
import ../rules/outcome { Share }

pub type Palette = color | black_and_white

// A tile of 8 by 8 that's repeated to fill an area.
pub data Hatching { id: Literal, path: Text, color: Literal, width: F64 = 0.8 }

const rising = "M-1,1 1,-1M0,8 8,0M7,9 9,7"
const falling = "M-1,7 1,9M0,0 8,8M7,-1 9,1"

pub const hatchings: List<Hatching> = [
  Hatching { id: "rising", path: rising, color: "#444" },
  Hatching { id: "falling", path: falling, color: "#444" },
  Hatching { id: "dots", path: "M3.2,1h1.6", color: "#222", width: 1.6 },
  Hatching { id: "spending", path: rising, color: "#0d7d55", width: 1.1 },
]

// A subsidy's cost lies over the other areas, so it's hatched to let them show through.
pub table fill(palette: Palette, share: Share, is_cost: Bool) -> Literal {
  :color           | :buyers     | _     => "#3b82f6"
  :color           | :sellers    | _     => "#f59e0b"
  :color           | :government | false => "#10a56f"
  :color           | :government | true  => "url(#spending)"
  :color           | :lost       | _     => "#dc143c"
  :black_and_white | :buyers     | _     => "url(#rising)"
  :black_and_white | :sellers    | _     => "url(#falling)"
  :black_and_white | :government | _     => "url(#dots)"
  :black_and_white | :lost       | _     => "#000000"
}

// Word processors don't all read a color's alpha, so the opacity is given apart from it.
pub fn opacity(paint: Literal) -> F64 {
  if paint.starts_with("url") { 1.0 } else { 0.38 }
}

pub table curve_color(palette: Palette, side: Side) -> Literal {
  :color           | :demand => "#1d56c4"
  :color           | :supply => "#b85c00"
  :black_and_white | _       => "#000"
}

pub table policy_color(palette: Palette, is_slack: Bool) -> Literal {
  _                | true  => "#69727f"
  :color           | false => "#5b34b8"
  :black_and_white | false => "#000"
}

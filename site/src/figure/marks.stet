// A figure is a plain list of marks, so that the screen and a saved file draw the very same thing.

pub data Point { x: F64, y: F64 }

pub fn Point.plus(self, x: F64, y: F64) -> Point { Point { x: @x + x, y: @y + y } }

pub fn Point.distance_to(self, other: Point) -> F64 { (@x - other.x).hypot(@y - other.y) }

pub const ink: Literal = "#1c2430"
pub const faint_ink: Literal = "#69727f"

// A mark's `name` says what it stands for, and becomes its class.
pub data Outline {
  name: Literal,
  path: Text,
  fill: Literal = "none",
  stroke: Literal = "none",
  width: F64 = 1.0,
  dashes: Literal = "none",
}

pub data Label {
  name: Literal,
  text: Text,
  at: Point,
  anchor: Literal = "middle",
  size: Int = 14,
  is_bold: Bool = false,
  color: Literal = ink,
}

pub fn Label.weight(self) -> Int {
  if @is_bold { 700 } else { 400 }
}

pub type Mark = outline(Outline) | label(Label)

// These three write the `d` of an SVG path.
pub fn line(points: [Point]) -> Text {
  "M" + points.map(point => "{point.x.to_fixed(2)},{point.y.to_fixed(2)}").join(" ")
}

pub fn polygon(points: [Point]) -> Text { "{line(points)}Z" }

pub fn circle(center: Point, radius: F64) -> Text {
  arc = "a{radius},{radius} 0 1 0"
  "{line([center.plus(-radius, 0.0)])}{arc} {2.0 * radius},0{arc} {-2.0 * radius},0Z"
}

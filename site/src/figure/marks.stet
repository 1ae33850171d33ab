// A figure is a plain list of marks, so that the screen and a saved file draw the very same thing.

pub data Point { x: F64, y: F64 }

pub fn Point.plus(self, x: F64, y: F64) -> Point { Point { x: @x + x, y: @y + y } }

pub fn Point.toward(self, other: Point, share: F64) -> Point {
  @plus((other.x - @x) * share, (other.y - @y) * share)
}

pub fn Point.halfway_to(self, other: Point) -> Point { @toward(other, 0.5) }

pub fn Point.distance_to(self, other: Point) -> F64 { (@x - other.x).hypot(@y - other.y) }

pub const font: Literal = "Helvetica, Arial, sans-serif"
pub const ink: Literal = "#1c2430"
pub const faint_ink: Literal = "#69727f"

// A mark's `name` says what it stands for, and becomes its class.
pub data Outline {
  name: Literal,
  path: Text,
  fill: Literal = "none",
  opacity: F64 = 1.0,
  stroke: Literal = "none",
  width: F64 = 1.0,
  dashes: Literal = "none",
}

pub data Label {
  name: Literal,
  text: Text,
  at: Point,
  anchor: Literal = "middle",
  size: Int = 14,
  is_bold: Bool = false,
  color: Literal = ink,
}

pub fn Label.weight(self) -> Int {
  if @is_bold { 700 } else { 400 }
}

pub type Mark = outline(Outline) | label(Label)

// The room that something takes up.
pub data Bounds { middle: Point, width: F64, height: F64 }

pub fn Bounds.is_clear_of(self, taken: [Bounds]) -> Bool {
  taken.all(
    other => (@middle.x - other.middle.x).abs() >= (@width + other.width) / 2.0
      or (@middle.y - other.middle.y).abs() >= (@height + other.height) / 2.0
  )
}

// A straight piece of a line.
pub data Segment { from: Point, to: Point }

// They're apart if the segment is all to one side of the box, or the box is all to one side of it.
pub fn Bounds.touches(self, segment: Segment) -> Bool {
  Segment { from, to } = segment
  (across, down) = (to.x - from.x, to.y - from.y)
  around = Bounds { middle: from.halfway_to(to), width: across.abs(), height: down.abs() }
  offset = across * (@middle.y - from.y) - down * (@middle.x - from.x)
  not @is_clear_of([around]) and 2.0 * offset.abs() <= across.abs() * @height + down.abs() * @width
}

// This includes a margin round the words.
pub fn Label.bounds(self) -> Bounds {
  width = text_width(@text, size: @size)
  across = match @anchor {
    "start" => width / 2.0
    "end" => -width / 2.0
    else => 0.0
  }

  Bounds { middle: @at.plus(across, -5.0), width: width + 14.0, height: F64(@size) + 10.0 }
}

pub fn bounds_of_labels(drawn: [Mark]) -> List<Bounds> {
  drawn.filter_map(mark => if mark is :label(label) { some(label.bounds()) } else { none })
}

// These four write the `d` of an SVG path.
pub fn line(points: [Point]) -> Text {
  "M" + points.map(point => "{point.x.to_fixed(2)},{point.y.to_fixed(2)}").join(" ")
}

pub fn polygon(points: [Point]) -> Text { "{line(points)}Z" }

pub fn box(top_left: Point, width: F64, height: F64) -> Text {
  polygon([
    top_left,
    top_left.plus(width, 0.0),
    top_left.plus(width, height),
    top_left.plus(0.0, height),
  ])
}

pub fn circle(center: Point, radius: F64) -> Text {
  arc = "a{radius},{radius} 0 1 0"
  "{line([center.plus(-radius, 0.0)])}{arc} {2.0 * radius},0{arc} {-2.0 * radius},0Z"
}

// A saved file has no browser to measure its text, so this is a generous guess.
pub fn text_width(text: Str, size: Int = 14) -> F64 {
  F64(size * text.char_list().sum(percent_wide)) / 100.0
}

// A bold letter's width, against the font's size. Chinese, Japanese and Korean start at U+2E80.
fn percent_wide(letter: Char) -> Int {
  match letter {
    ' ' | '.' | ',' | ':' | 'f' | 'i' | 'j' | 'l' | 't' | 'I' => 34
    'm' | 'w' | 'M' | 'W' | '%' | '@' | '—' | 'А'..='Я' | '\u{2E80}'..='\u{10FFFF}' => 100
    'a'..='z' | '0'..='9' | '$' => 61
    else => 78
  }
}

// Moves ascending positions until they're a gap apart. It's the average of pushing them all forward
// and pushing them all back, so that a crowd stays centered.
pub fn spread(positions: [F64], gap: F64) -> List<F64> {
  var forward: List<F64> = copy positions, back: List<F64> = copy positions
  for i in 1..positions.size { forward[i] = max(forward[i], forward[i - 1] + gap) }
  for i in reverse 1..positions.size { back[i - 1] = min(back[i - 1], back[i] - gap) }
  List.filled_by(positions.size, i => (forward[i] + back[i]) / 2.0)
}

expect spread([0.0, 50.0, 52.0], 10.0) == [0.0, 46.0, 56.0]
expect spread([], 10.0) == []

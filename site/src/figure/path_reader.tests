// Reads a path's text back, for the tests that check what's drawn.
import ./marks { Mark, Point }

// The points of each of a path's pieces.
pub fn read_path(path: Str) -> List<List<Point>> { pieces_of(path).map(read_piece) }

// The points of its first piece alone. A pointer's second is a dot, which is made of arcs.
pub fn first_piece(path: Str) -> List<Point> { read_piece(pieces_of(path)[0]) }

fn pieces_of(path: Str) -> List<Text> {
  path.replace("Z", "").split('M').list()[1..].map(it => "{it}")
}

fn read_piece(piece: Text) -> List<Point> { piece.words().list().map(read_point) }

fn read_point(text: Str) -> Point {
  numbers = text.split(',').list().map(it => it.to_float() else panic("a point is two numbers"))
  Point { x: numbers[0], y: numbers[1] }
}

// The spot that a letter names, which is its own or the far end of its pointer.
pub fn named_spot(drawn: [Mark], letter: Str) -> Point? {
  labels = drawn.filter_map(mark => if mark is :label(label) { some(label) } else { none })
  place = (try labels.first_where(label => label.text == letter)).at.plus(0.0, -4.6)
  for mark in drawn {
    :outline(outline) = mark else continue
    if outline.name != "pointer" { continue }
    ends = first_piece(outline.path)
    if ends[1].distance_to(place) < 0.01 { return ends[0] }
  }

  place
}

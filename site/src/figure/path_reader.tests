// Reads a path's text back, for the tests that check what's drawn.
import ./marks { Mark, Point }

pub fn read_point(text: Str) -> Point {
  numbers = text.split(',').list().map(it => it.to_float() else panic("a point is two numbers"))
  Point { x: numbers[0], y: numbers[1] }
}

// The spot that a letter names, which is its own or the far end of its pointer.
pub fn named_spot(drawn: [Mark], letter: Str) -> Point? {
  labels = drawn.filter_map(mark => if mark is :label(label) { some(label) } else { none })
  place = (try labels.first_where(label => label.text == letter)).at.plus(0.0, -4.6)
  for mark in drawn {
    :outline(outline) = mark else continue
    if outline.name != "pointer" { continue }
    ends = outline.path.split('M').list()[1].words().list().map(read_point)
    if ends[1].distance_to(place) < 0.01 { return ends[0] }
  }

  place
}

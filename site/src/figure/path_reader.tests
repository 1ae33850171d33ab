// Reads a path's text back, for the tests that check what's drawn.
import ./marks { Point }

pub fn read_point(text: Str) -> Point {
  numbers = text.split(',').list().map(it => it.to_float() else panic("a point is two numbers"))
  Point { x: numbers[0], y: numbers[1] }
}

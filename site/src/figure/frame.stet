// Where things are in the figure, in the units of its viewBox.
import ../rules/grid { Corner, squares }
import ../rules/market { Market }
import ../rules/money { Money }
import ./marks { Point }

pub const width = 780.0
pub const height = 640.0

// These are the edges of the graph paper.
pub const left = 100.0
pub const right = 700.0
pub const top = 90.0
pub const bottom = 510.0

const square_width = (right - left) / F64(squares)
const square_height = (bottom - top) / F64(squares)

pub fn corner_point(corner: Corner) -> Point {
  Point { x: left + F64(corner.column) * square_width, y: bottom - F64(corner.row) * square_height }
}

pub fn x_of(market: Market, quantity: Int) -> F64 {
  left + (right - left) * F64(quantity) / F64(market.size())
}

pub fn y_of(market: Market, price: Money) -> F64 {
  bottom - (bottom - top) * F64(price) / F64(market.top())
}

pub fn point_at(market: Market, quantity: Int, price: Money) -> Point {
  Point { x: x_of(market, quantity), y: y_of(market, price) }
}

// The point may be off the paper.
pub fn nearest_corner(point: Point) -> Corner {
  Corner {
    column: ((point.x - left) / square_width).round().to_int_clamped(0, squares),
    row: ((bottom - point.y) / square_height).round().to_int_clamped(0, squares),
  }
}

pub fn is_on_paper(point: Point, margin: F64) -> Bool {
  left + margin <= point.x <= right - margin and top + margin <= point.y <= bottom - margin
}

// The graph paper that curves are drawn on, and what its squares stand for.
import ./money { Cents, Price }

// The paper is this many squares wide, and as many high.
pub const squares = 20

pub const max_units = 200

pub type Gridline = Int where 0 <= it <= squares
pub type Units = Int where 0 <= it <= max_units

// Columns count from the price axis, and rows count up from the quantity axis.
pub data Corner { column: Gridline, row: Gridline }

pub table QuantityScale | per_square: Int {
  to_20                 | 1
  to_40                 | 2
  to_100                | 5
  to_200                | 10
}

// A square's height is in cents.
pub table PriceScale | per_square: Int {
  to_10              | 50
  to_20              | 100
  to_40              | 200
  to_100             | 500
  to_200             | 1000
  to_2000            | 10_000
}

pub data Axes { quantity: QuantityScale = :to_100, price: PriceScale = :to_20 }

pub fn Axes.units_at(self, column: Gridline) -> Units { column * @quantity.per_square }

pub fn Axes.cents_at(self, row: Gridline) -> Cents { row * @price.per_square }

pub fn Axes.price_at(self, row: Gridline) -> Price { money.from_cents(@cents_at(row)) }

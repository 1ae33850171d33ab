// Money is counted in ticks, which are so small that no price or area on the chart needs rounding.

// Every width that a piece of a curve can have, from 1 to 20 squares, divides half of this.
pub const ticks_per_cent = 465_585_120

// The top of the tallest price axis.
pub const max_cents = 200_000

pub type Cents = Int where 0 <= it <= max_cents

// An amount in ticks, which may be a loss.
pub type Money = Int

// A height on the chart, in ticks.
pub type Price = Int where 0 <= it <= max_cents * ticks_per_cent

pub table Currency | symbol: Str | label: Str {
  dollar           | "$"         | "Dollars"
  euro             | "€"         | "Euros"
  pound            | "£"         | "Pounds"
  rupee            | "₹"         | "Rupees"
}

pub fn from_cents(cents: Cents) -> Price { cents * ticks_per_cent }

pub fn is_whole_cents(amount: Money) -> Bool { amount % ticks_per_cent == 0 }

// Writes an amount exactly, as in $12, $12.50 or $12.33¹/₃. Rounded answers wouldn't always add up.
pub fn Currency.write(self, amount: Money) -> Text {
  sign = if amount < 0 { "−" } else { "" }
  cents = amount.abs() / ticks_per_cent
  ticks = amount.abs() % ticks_per_cent
  whole = "{sign}{@symbol}{(cents / 100).with_commas()}"
  if cents % 100 == 0 and ticks == 0 { return whole }
  "{whole}.{(cents % 100).zero_pad(2)}{fraction_of_cent(ticks)}"
}

// The same, with a plus sign on a gain.
pub fn Currency.write_change(self, amount: Money) -> Text {
  if amount > 0 { "+{@write(amount)}" } else { @write(amount) }
}

const raised_digits: List<Text> = ["⁰", "¹", "²", "³", "⁴", "⁵", "⁶", "⁷", "⁸", "⁹"]
const lowered_digits: List<Text> = ["₀", "₁", "₂", "₃", "₄", "₅", "₆", "₇", "₈", "₉"]

fn fraction_of_cent(ticks: Int) -> Text {
  if ticks == 0 { return "" }
  divisor = ticks.gcd(ticks_per_cent)
  "{spell(ticks / divisor, raised_digits)}/{spell(ticks_per_cent / divisor, lowered_digits)}"
}

fn spell(number: Int, digits: [Text]) -> Text {
  "{number}".bytes.map(digit => digits[digit - '0']).join("")
}

import ../rules/amounts
import ../rules/blanks
import ../rules/curve { Curve }
import ../rules/grid { Axes, Gridline }
import ../rules/policy { Kind }
import ../rules/samples { AnySketch, demand, supply, textbook }
import ../rules/sketch { Sketch }
import ./answers
import ./handout
import ./html_reader { read_document }

fn told(sketch: Sketch) -> Text { tell(sketch.solve()) }

test "each policy's story gives its effect on trade and on prices" {
  expect told(textbook(:free, 0)) == "Left alone, the market trades 50 units at $8."
  expect told(textbook(:tax, 600))
    == "The tax of $6 a unit cuts trade from 50 to 30 units. "
      + "Buyers bear $4 of it, and sellers bear $2."
  expect told(textbook(:subsidy, 300))
    == "The subsidy of $3 a unit raises trade from 50 to 60 units. "
      + "Buyers get $2 of it, and sellers get $1."
  expect told(textbook(:ceiling, 500))
    == "The price ceiling of $5 cuts trade from 50 to 20 units. "
      + "At that price there's a shortage of 45 units."
  expect told(textbook(:floor, 1000)).ends_with("can't find buyers for 30 units.")
  expect told(textbook(:quota, 30)).ends_with("The price rises by $4, which sellers keep.")
  expect told(textbook(:quota, 30).with_auction(true)).ends_with("$4 more, and a license costs $6.")
}

test "a tax on a fixed supply moves only the sellers' price" {
  expect told(textbook(:tax, 300).with_curve(supply([(10, 0), (10, 20)])))
    == "The tax of $3 a unit leaves trade at 50 units. Buyers bear $0 of it, and sellers bear $3."
}

test "a subsidy that starts a market has no earlier price to be split from" {
  // Buyers pay all that a unit is worth to them, and so get none of the subsidy.
  apart = Sketch(demand([(0, 6), (20, 6)]), supply([(0, 10), (20, 20)]))
  expect told(apart.with_policy(:subsidy, 800))
    == "The subsidy of $8 a unit raises trade from 0 to 40 units. "
      + "Buyers pay $6, and sellers keep $14."
}

test "a policy that does nothing, or stops everything, says so" {
  expect told(textbook(:quota, 60))
    == "The quota of 60 units is not binding, so it changes nothing. "
      + "The market still trades 50 units at $8."
  expect told(textbook(:tax, 0)).starts_with("The tax of $0 a unit changes nothing.")
  expect told(textbook(:tax, 1600))
    .ends_with("stops all trade, and the free market's $375 is lost.")
  empty = Sketch(demand([(0, 3), (20, 3)]), supply([(0, 4), (20, 4)]))
  expect told(empty.with_policy(:tax, 100)).ends_with("The market still trades nothing.")
}

// Each sum of money in a text, without its sign or any punctuation after it.
fn sums_in(text: Str) -> List<Text> {
  words = "{text} ".replace(". ", " ").replace(", ", " ")
  words.words().list().filter_map(word => word.cut('$').1.map(sum => "{sum}"))
}

test "a story names no sum of money that its table doesn't give" (generated: AnySketch) {
  for kind in Kind.all {
    solution = AnySketch { ..generated, kind }.sketch().solve()
    cells = answers.rows(solution).flat_map(row => [row.before.value, row.after.value, row.change])

    // A license costs the gap between the table's two prices.
    trade = solution.outcome.trade
    gap = solution.write(trade.buyers_pay - trade.sellers_get)
    given = sums_in((answers.headings(solution) + cells + [gap]).join(" "))
    for sum in sums_in(tell(solution)) { expect given.has(sum) }
  }
}

fn is_noted(sketch: Sketch, words: Str) -> Bool {
  notes(sketch.solve()).any(note => note.contains(words))
}

test "a note appears only where the answers rest on it" {
  expect notes(each(textbook(:tax, 600), textbook(:quota, 60)).solve()) == []
  expect is_noted(textbook(:quota, 30), "value them most")
  expect is_noted(textbook(:quota, 30), "gives the quota's licenses")
  expect is_noted(textbook(:quota, 30).with_auction(true), "auctions the quota's licenses")
  expect is_noted(textbook(:tax, 500), "nearest whole number")
  expect is_noted(textbook(:free, 0).with_curve(supply([(10, 0), (10, 20)])), "edge of the paper")
  expect is_noted(textbook(:quota, 20).with_curve(supply([(0, 3), (18, 9), (20, 9)])), "$0.33¹/₃")
}

test "the paper's edge is noted once trade or an excess goes past the end of a curve" {
  // Demand ends at 90 units, and supply leaves the paper at $13.
  expect not is_noted(each(textbook(:subsidy, 1200), textbook(:floor, 1200)), "edge of the paper")
  expect is_noted(each(textbook(:subsidy, 1250), textbook(:floor, 1400)), "edge of the paper")
  wide = textbook(:floor, 1400).with_curve(demand([(0, 16), (20, 0)]))
  expect is_noted(wide, "edge of the paper")
}

test "the top is noted just where a quota's price is on an upright piece" (generated: AnySketch) {
  (drawn, is_auctioned) = (generated.sketch(), generated.is_auctioned)
  for corner in drawn.demand.corners + drawn.supply.corners {
    sketch = drawn.with_policy(:quota, drawn.axes.units_at(corner.column))
    upright = [drawn.demand, drawn.supply].map(
      curve => curve.corners.count(it => it.column == corner.column) > 1
    )
    sets_price = 0 < sketch.policy.amount < sketch.solve().free.trade.quantity
    expect is_noted(sketch, "the top is taken")
      == (sets_price and (upright[0] or (is_auctioned and upright[1])))
  }
}

// Both curves are upright at 50 units, from $4 to $16.
fn upright_together(kind: Kind, amount: Int) -> Sketch {
  Sketch(demand([(0, 16), (10, 16), (10, 0)]), supply([(0, 4), (10, 4), (10, 20)]))
    .with_policy(kind, amount)
}

fn policy_column(sketch: Sketch) -> Text {
  answers.rows(sketch.solve()).map(row => row.after.value).join(" ")
}

// How many of the saved question and key have the note.
fn sheets_noting_middle(sketch: Sketch) -> Int {
  sheets = read_document(handout.document(sketch.solve(), :color).text()).sections
  sheets.count(it => it.contains("the middle of their overlap"))
}

test "a limit that binds with no excess is said to move the price, and its table stays" {
  (ceiling, floor) = (upright_together(:ceiling, 800), upright_together(:floor, 1200))
  expect policy_column(ceiling) == "50 $8 $8 0 $400 $200 $0 $0 $600"
  expect policy_column(floor) == "50 $12 $12 0 $200 $400 $0 $0 $600"
  expect not ceiling.solve().is_slack() and not floor.solve().is_slack()
  expect told(ceiling)
    == "The price ceiling of $8 leaves trade at 50 units. "
      + "It moves the price, but leaves no shortage."
  expect told(floor)
    == "The price floor of $12 leaves trade at 50 units. "
      + "It moves the price, but leaves nothing unsold."
}

test "both sheets note a price that's the middle of an overlap, whether or not a limit binds" {
  (kind, amount) = each((Kind.ceiling, 800), (Kind.floor, 1200), (Kind.ceiling, 1200))
  expect sheets_noting_middle(upright_together(kind, amount)) == 2
}

test "a tax on curves that are upright together is ready, and notes only the free price" {
  sketch = upright_together(:tax, 400)
  expect readiness.is_ready(sketch.solve())
  expect policy_column(sketch) == "50 $12 $8 $200 $200 $200 $0 $600"
  expect notes(sketch.solve()) == [
    "Where both curves are upright together, the free market's price is the middle of their overlap.",
  ]
}

test "a ceiling whose shortage rounds to nothing tells of none, and has no such note" {
  sketch = Sketch(demand([(0, 20), (5, 0)]), supply([(0, 1), (6, 20)]), axes: Axes {
    quantity: :to_20,
  }).with_policy(:ceiling, 900)

  expect policy_column(sketch) == "3 $9 $9 0 $15 $9.75 $0 $0 $24.75"
  expect told(sketch).ends_with("It moves the price, but leaves no shortage.")
  expect sheets_noting_middle(sketch) == 0
}

// Generated curves seldom share an upright piece, so this gives them one at a column.
fn with_upright(drawn: Sketch, column: Gridline, rows: [Gridline]) -> Sketch {
  (wanted, offered) = (rows[..2].sorted(), rows[2..].sorted())
  wanted_corners = samples.corners([(0, 20), (column, wanted[1]), (column, wanted[0]), (20, 0)])
  offered_corners = samples.corners([(0, 0), (column, offered[0]), (column, offered[1]), (20, 20)])
  drawn
    .with_curve(Curve.through(:demand, wanted_corners) else drawn.demand)
    .with_curve(Curve.through(:supply, offered_corners) else drawn.supply)
}

test "a story gives the table's excess, or else says that there's none" (
  generated: AnySketch,
  column: Gridline,
  rows: [Gridline; 4],
) {
  for drawn in [generated.sketch(), with_upright(generated.sketch(), column, rows)] {
    for solution in amounts.at_each_step(drawn, :ceiling) + amounts.at_each_step(drawn, :floor) {
      (story, trade) = (tell(solution), solution.outcome.trade)
      expect not story.contains(" 0 units")
      if solution.is_slack() or trade.quantity == 0 { continue }
      excess = blanks.Blank { column: :policy, measure: :excess }.value(solution)
      expect story.contains("moves the price") == (excess == :number(0))
      expect trade.buyers_pay != solution.free.trade.buyers_pay
      if excess is :number(count) and count > 0 { expect story.ends_with(" {units(count)}.") }
    }
  }
}

// The lowest and highest rows at which a curve has corners in a column, with the paper's edges.
fn rows_at(curve: Curve, column: Int) -> (Int, Int)? {
  rows = curve.path().filter(it => it.column == column).map(it => it.row)
  (try rows.min(), try rows.max())
}

test "the middle is noted just where the curves overlap upright, whatever the policy" (
  generated: AnySketch,
  column: Gridline,
  rows: [Gridline; 4],
) {
  for sketch in [generated.sketch(), with_upright(generated.sketch(), column, rows)] {
    solution = sketch.solve()
    var has_overlap = false
    for at in 1..=20 {
      (wanted, offered) =
        (rows_at(sketch.demand, at) else continue, rows_at(sketch.supply, at) else continue)
      (low, high) = (max(wanted.0, offered.0), min(wanted.1, offered.1))
      if low >= high { continue }
      has_overlap = true
      expect 2 * solution.free.trade.buyers_pay == (low + high) * sketch.axes.price_at(1)
    }

    for is_question in [true, false] {
      expect notes(solution, is_question: is_question).any(it => it.contains("the middle of"))
        == has_overlap
    }
  }
}

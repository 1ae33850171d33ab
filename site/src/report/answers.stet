// The worked answer table, as text. Each line of working is the area of one shape in the figure.
import fields
import ../rules/blanks { Measure }
import ../rules/lettering { Cell }
import ../rules/market { Trade }
import ../rules/money { Money, Price }
import ../rules/outcome { Outcome, Share }
import ../rules/shading { Shape }
import ../rules/solution { Solution }
import ./story

pub data Answer { value: Text, letters: Text = "", working: List<Text> = [] }

pub data Row {
  measure: Measure,
  label: Text,
  term: Text = "",
  before: Answer,
  after: Answer,
  change: Text,
}

pub Row is fields.Fields

// A free market's table has only the first two columns.
pub fn headings(solution: Solution, is_question: Bool = false) -> List<Text> {
  if solution.sketch.policy.kind == :free { return ["Measure", "Free market"] }
  remark = if solution.is_shown_slack(is_question) { " (not binding)" } else { "" }
  ["Measure", "Free market", "With a {story.policy_phrase(solution)}{remark}", "Change"]
}

pub fn rows(solution: Solution) -> List<Row> {
  cells = lettering.cells(solution)
  blanks.measures(solution.sketch.policy.kind).map(measure => match measure {
    :quantity => quantity_row(solution)
    :buyers_pay => price_row(solution, measure, "Price buyers pay", trade => trade.buyers_pay)
    :sellers_get => price_row(solution, measure, "Price sellers keep", trade => trade.sellers_get)
    :excess => excess_row(solution)
    :buyers | :sellers | :government | :lost => share_row(solution, measure, cells)
    :total => total_row(solution)
  })
}

fn quantity_row(solution: Solution) -> Row {
  (before, after) = (solution.free.trade.quantity, solution.outcome.trade.quantity)
  Row {
    measure: :quantity,
    label: "Quantity traded",
    before: Answer { value: "{before}", working: ["Units that are worth at least their cost"] },
    after: Answer { value: "{after}", working: [reason_for_quantity(solution)] },
    change: signed(after - before),
  }
}

fn reason_for_quantity(solution: Solution) -> Text {
  if solution.is_slack() { return "The free market already keeps to the limit" }
  amount = solution.sketch.amount_text()
  match solution.sketch.policy.kind {
    :free | :tax => "Units that are worth at least their cost + {amount}"
    :subsidy => "Units that are worth at least their cost − {amount}"
    :ceiling => "All that sellers offer at {amount}"
    :floor => "All that buyers want at {amount}"
    :quota => "All that the quota allows"
  }
}

fn signed(number: Int) -> Text {
  if number > 0 { "+{number}" } else if number < 0 { "−{-number}" } else { "0" }
}

// There's no price where nothing is sold.
fn price_row(
  solution: Solution,
  measure: Measure,
  label: Str,
  price_of: fn(Trade) -> Price,
) -> Row {
  (before, after) = (solution.free.trade, solution.outcome.trade)
  answers = [before, after].map(trade => Answer {
    value: if trade.quantity == 0 { "No sales" } else { solution.write(price_of(trade)) },
  })

  has_both = before.quantity > 0 and after.quantity > 0
  change = if has_both { solution.write_change(price_of(after) - price_of(before)) } else { "" }
  Row { measure, label, before: answers[0], after: answers[1], change }
}

// A limit that doesn't bind has this row too, or its absence would give that answer away.
fn excess_row(solution: Solution) -> Row {
  (traded, excess) = (solution.outcome.trade.quantity, solution.excess_units())
  wished = traded + excess
  is_ceiling = solution.sketch.policy.kind == :ceiling
  working = if solution.is_slack() {
    "The limit doesn't set the price"
  } else if is_ceiling {
    "{wished} wanted − {traded} offered"
  } else {
    "{wished} offered − {traded} wanted"
  }

  Row {
    measure: :excess,
    label: if is_ceiling { "Shortage" } else { "Unsold units" },
    before: Answer { value: "0" },
    after: Answer { value: "{excess}", working: [working] },
    change: signed(excess),
  }
}

fn share_row(solution: Solution, measure: Measure, cells: [Cell]) -> Row {
  share = measure.share else panic("an area's row has a share")
  (before, after) = (solution.free.of(share), solution.outcome.of(share))
  Row {
    measure,
    label: share.label,
    term: share.term,
    before: area_answer(
      solution,
      before,
      solution.free_shapes(share),
      cells.filter(it => it.role.before.has(share)),
    ),
    after: area_answer(
      solution,
      after,
      solution.shapes(share),
      cells.filter(it => it.role.after.has(share)),
    ),
    change: solution.write_change(after - before),
  }
}

fn area_answer(solution: Solution, amount: Money, shapes: [Shape], cells: [Cell]) -> Answer {
  letters = cells.map(cell => cell.letter).join(" + ")
  Answer {
    value: solution.write(amount),
    letters: if amount < 0 { "−({letters})" } else { letters },
    working: shapes.map(shape => if amount < 0 {
      "Paid out: {work_out(solution, shape)}"
    } else {
      "From {shape.from} to {shape.to}: {work_out(solution, shape)}"
    }),
  }
}

// Uses the formula for a rectangle, a triangle or a trapezoid, whichever is the simplest that fits.
fn work_out(solution: Solution, shape: Shape) -> Text {
  (width, left, right) = (shape.width(), shape.left_side(), shape.right_side())
  left_height = "({solution.write(shape.top.left)} − {solution.write(shape.bottom.left)})"
  right_height = "({solution.write(shape.top.right)} − {solution.write(shape.bottom.right)})"
  height = if left >= right { left_height } else { right_height }
  formula = if left == right {
    "{width} × {height}"
  } else if left == 0 or right == 0 {
    "½ × {width} × {height}"
  } else {
    "½ × {width} × ({left_height} + {right_height})"
  }

  "{formula} = {solution.write(shape.double_area() / 2)}"
}

fn total_row(solution: Solution) -> Row {
  Row {
    measure: :total,
    label: "Total",
    before: total_answer(solution, solution.free),
    after: total_answer(solution, solution.outcome),
    change: solution.write_change(solution.outcome.total() - solution.free.total()),
  }
}

fn total_answer(solution: Solution, split: Outcome) -> Answer {
  terms = Share.all.map(share => solution.write(split.of(share)))
  Answer { value: solution.write(split.total()), working: [terms.join(" + ").replace("+ −", "− ")] }
}

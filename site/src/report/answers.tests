import ../rules/amounts
import ../rules/policy { Kind }
import ../rules/readiness
import ../rules/samples { AnySketch, demand, supply, textbook }
import ../rules/sketch { Sketch }

fn after(sketch: Sketch, label: Str) -> Answer? {
  rows(sketch.solve()).first_where(row => row.label == label)?.after
}

test "a subsidy's cost is taken off the total" {
  sketch = textbook(:subsidy, 300)
  expect after(sketch, "Net revenue") == Answer {
    value: "−$180",
    letters: "−(B + C + E + F + G)",
    working: ["Paid out: 60 × ($9 − $6) = $180"],
  }

  expect after(sketch, "Lost value")
    == Answer { value: "$15", letters: "G", working: ["From 50 to 60: ½ × 10 × ($9 − $6) = $15"] }
  expect after(sketch, "Total") == Answer { value: "$375", working: ["$360 + $180 − $180 + $15"] }
}

test "every price limit has a row for its excess, which is 0 if it doesn't bind" {
  expect after(textbook(:ceiling, 500), "Shortage")
    == Answer { value: "45", working: ["65 wanted − 20 offered"] }
  expect after(textbook(:floor, 1000), "Unsold units")
    == Answer { value: "30", working: ["70 offered − 40 wanted"] }
  expect after(textbook(:ceiling, 900), "Shortage")?.value == "0"
  expect after(textbook(:floor, 500), "Unsold units")?.value == "0"
  amount = each(30, 60, 900)
  for kind in Kind.all {
    sketch = textbook(kind, amount)
    expect (after(sketch, "Shortage") is not none) == (kind == :ceiling)
    expect (after(sketch, "Unsold units") is not none) == (kind == :floor)
  }

  expect headings(textbook(:ceiling, 900).solve())[2] == "With a price ceiling of $9 (not binding)"
}

test "the table reads the very ends of the curves" {
  (floor, subsidy) = (textbook(:floor, 1300), textbook(:subsidy, 1200))
  expect after(floor, "Quantity traded")?.value == "25"
    and after(floor, "Unsold units")?.value == "75"
  expect rows(subsidy.solve())[..3].map(row => row.after.value) == ["90", "$0", "$12"]
  expect after(textbook(:ceiling, 200), "Shortage")
    == Answer { value: "80", working: ["80 wanted − 0 offered"] }
}

test "the quantity's working names what set it" {
  (sketch, reason) = each(
    (textbook(:subsidy, 300), "Units that are worth at least their cost − $3"),
    (textbook(:ceiling, 600), "All that sellers offer at $6"),
    (textbook(:floor, 1000), "All that buyers want at $10"),
    (textbook(:quota, 30), "All that the quota allows"),
    (textbook(:quota, 50), "The free market already keeps to the limit"),
  )

  expect after(sketch, "Quantity traded")?.working.join("") == reason
}

test "there's no price when nothing is sold" {
  expect after(textbook(:quota, 0), "Price buyers pay") == Answer { value: "No sales" }
}

// Reads an amount back from the table's text, such as "−$1,200.33¹/₃".
fn read_money(text: Str) -> Money {
  (whole, decimals) = text.cut('.')
  cents = read_digits(whole, "0123456789") * 100 + read_digits(decimals else "", "0123456789")
  over = max(read_digits(text, "₀₁₂₃₄₅₆₇₈₉"), 1)
  size =
    cents * money.ticks_per_cent + money.ticks_per_cent / over * read_digits(text, "⁰¹²³⁴⁵⁶⁷⁸⁹")
  if text.starts_with("−") { -size } else { size }
}

fn read_digits(text: Str, digits: Str) -> Int {
  var number = 0
  for char in text.chars {
    (earlier, rest) = digits.cut_text("{char}")
    if rest is not none { number = number * 10 + earlier.char_count() }
  }

  number
}

// Does a line's arithmetic as a student would, and checks it against what the line says.
fn redo(line: Str) -> Money {
  (formula, stated) = (line.cut(':').1 else "").cut('=')
  (factors, bracket) = formula.cut('(')
  height = (bracket else "").split('+').list().sum(side => {
    [top, "−", bottom] = side.words().list() else panic("a height is one price less another")
    read_money(top) - read_money(bottom)
  })

  area = read_money(stated else "")
  expect read_digits(factors, "0123456789") * height
    == area * (if factors.contains("½") { 2 } else { 1 })
  area
}

test "as it's printed, the working is right and the answers add up" (generated: AnySketch) {
  table = rows(generated.sketch().solve())
  (shares, total) = (table.filter(row => not row.term.is_empty()), table[table.size - 1])
  expect shares.size == 4 and total.after.value == total.before.value
  expect shares.sum(row => read_money(row.after.value)) == read_money(total.before.value)
  for row in shares {
    expect read_money(row.after.value) - read_money(row.before.value) == read_money(row.change)
    for answer in [row.before, row.after] {
      expect answer.working.sum(line => redo(line)) == read_money(answer.value).abs()
    }
  }
}

fn has_fractions(solution: Solution) -> Bool {
  answers = rows(solution).flat_map(row => [row.before, row.after])
  answers.flat_map(it => [it.value] + it.working).any(text => text.contains("/"))
}

test "a figure that's ready for an exam has no part of a cent in its table" (generated: AnySketch) {
  for sketch in amounts.suggested_amounts(generated.sketch()) {
    expect not has_fractions(sketch.solve())
  }
}

test "a table that has a part of a cent says how to read it" (generated: AnySketch) {
  solution = generated.sketch().solve()
  expect not has_fractions(solution) or story.notes(solution).any(note => note.contains("¹/₃"))
}

test "whole answers aren't ready for an exam if their working has thirds" {
  bent = Sketch(demand([(0, 14), (18, 8), (20, 8)]), supply([(0, 2), (10, 2), (15, 9), (20, 16)]))
  sketch = bent.with_policy(:quota, 30)
  lost = after(sketch, "Lost value") else panic("every table has that row")
  expect lost.value == "$295" and lost.working[0].ends_with("= $186.66²/₃")
  expect not readiness.is_ready(sketch.solve())
}

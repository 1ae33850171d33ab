import ../rules/samples { textbook }
import ../rules/sketch { Sketch }

fn after(sketch: Sketch, label: Str) -> Answer? {
  rows(sketch.solve()).first_where(row => row.label == label)?.after
}

test "a subsidy's cost is taken off the total" {
  sketch = textbook(:subsidy, 300)
  expect after(sketch, "Net revenue") == Answer {
    value: "−$180",
    letters: "−(B + C + E + F + G)",
    working: ["Paid out: 60 × ($9 − $6) = $180"],
  }

  expect after(sketch, "Lost value")
    == Answer { value: "$15", letters: "G", working: ["From 50 to 60: ½ × 10 × ($9 − $6) = $15"] }
  expect after(sketch, "Total") == Answer { value: "$375", working: ["$360 + $180 − $180 + $15"] }
}

test "only a price limit that binds has a row for its excess" {
  expect after(textbook(:ceiling, 500), "Shortage")
    == Answer { value: "45", working: ["65 wanted − 20 offered"] }
  expect after(textbook(:floor, 1000), "Unsold units")
    == Answer { value: "30", working: ["70 offered − 40 wanted"] }
  expect after(textbook(:ceiling, 900), "Shortage") is none
  expect headings(textbook(:ceiling, 900).solve())[2] == "With a price ceiling of $9 (not binding)"
}

test "there's no price when nothing is sold" {
  expect after(textbook(:quota, 0), "Price buyers pay") == Answer { value: "No sales" }
}

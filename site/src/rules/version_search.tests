import crc
import json
import ../report/answers
import ./amounts
import ./examples
import ./policy { Kind }
import ./samples { AnySketch, demand, example, level, supply, textbook }
import ./sketch { Wording }

fn solved_versions(title: Str) -> List<Solution> {
  find(example(title)).sketches.map(sketch => sketch.solve())
}

fn printed_blanks(sketch: Sketch) -> List<Text> {
  answers.rows(sketch.solve()).flat_map(row => [row.before.value, row.after.value, row.change])
}

fn printed_lines(sketch: Sketch) -> List<(Size, Size)> {
  answers.rows(sketch.solve()).map(row => (row.before.working.size, row.after.working.size))
}

// This reads the tables as they're printed, and uses none of the checks that the search does.
fn expect_fair(sketches: [Sketch]) {
  for later, sketch in sketches {
    expect printed_lines(sketch) == printed_lines(sketches[0])
    for earlier in sketches[..later] {
      theirs = printed_blanks(earlier)
      for i, ours in printed_blanks(sketch) {
        is_exempt = [ours, theirs[i]].any(it => it is "0" | "$0" | "No sales" | "")
        expect (ours == theirs[i]) == is_exempt
      }
    }
  }
}

test "every example has three versions, which are on gridlines" {
  original = examples.all()[each(0..8)]
  found = find(original).sketches
  expect found.size == 3 and found[0] == original
  expect_fair(found)
  (units, cents) = (original.axes.quantity.per_square, original.axes.price.per_square)
  for solution in found.map(it => it.solve()) {
    expect (solution.wished_quantity() else 0) % units == 0
    for trade in [solution.free.trade, solution.outcome.trade] {
      expect trade.quantity % units == 0
      expect [trade.buyers_pay, trade.sellers_get].all(it => it % (cents * ticks_per_cent) == 0)
    }
  }
}

test "coffee's quantities differ, and its buyers' gains take two lines in each version" {
  trades = solved_versions("coffee").map(it => (it.free.trade.quantity, it.outcome.trade.quantity))
  expect trades == [(50, 30), (45, 15), (60, 50)]
  expect solved_versions("coffee").all(it => it.free_shapes(:buyers).size == 2)
}

test "each version makes the same point as the example does" {
  for parking in solved_versions("fixed supply") {
    ends = parking.sketch.supply.corners
    expect ends.size == 2 and ends[0].column == ends[1].column and parking.outcome.lost == 0
  }

  for tickets in solved_versions("tickets") {
    for steps in [tickets.sketch.demand.corners, tickets.sketch.supply.corners] {
      expect steps.size == 7
      for i in 1..7 {
        expect if i % 2 == 1 {
          steps[i].row == steps[i - 1].row
        } else {
          steps[i].column == steps[i - 1].column
        }
      }
    }
  }

  expect solved_versions("Rent").all(it => not it.is_slack())
  expect solved_versions("bread").all(it => it.is_slack())
}

test "curves that are level with each other have no version B" {
  set_time_limit(120s)
  expect find(level()).sketches == [level()]
}

test "an answer of $0 or No sales is kept in every version" {
  set_time_limit(120s)
  original = each(
    textbook(:ceiling, 200),
    textbook(:subsidy, 1200),
    textbook(:tax, 0),
    example("fixed supply").with_amount(1200),
    Sketch(demand([(0, 18), (18, 0)]), supply([(0, 6), (20, 6)])).with_policy(:tax, 400),
  )

  found = find(original).sketches
  expect found.size == 3
  expect_fair(found)
}

test "the versions of any ready figure are fair, as their tables are printed" (
  generated: AnySketch,
) {
  set_time_limit(5m)
  if amounts.suggested_amounts(generated.sketch()).first() is some(original) {
    expect_fair(find(original).sketches)
  }
}

test "a figure's wording has no say in its versions" {
  plain = Wording {}
  expect find(examples.coffee().with_wording(plain)).sketches
    == find(examples.coffee()).sketches.map(it => it.with_wording(plain))
}

// If this fails, keys that are printed from now on won't match papers that were printed before.
// Don't change the number. To change the search, first save each question's versions with it.
test "every example has three versions under every policy, and they're the ones it always had" {
  set_time_limit(5m)
  var checksum: u32 = 0
  for sketch in examples.all() {
    for kind in Kind.all {
      found = find(amounts.introduce(sketch, kind)).sketches
      expect found.size == 3
      numbers = found.map(it => json.encode((it.demand, it.supply, it.policy.amount)))
      checksum = crc.crc32(checksum, numbers.join(""))
    }
  }

  expect checksum == 882_119_077
}

fn printed_areas(sketch: Sketch) -> List<(Text, Text)> {
  rows = answers.rows(sketch.solve()).filter(row => row.measure.share is not none)
  rows.map(row => (row.before.value, row.after.value))
}

// Presses on each of these versions in turn, and returns how many presses found a figure.
fn count_swaps(original: Sketch, presses: [Version]) -> Int {
  var current = find(original), count = 0
  var seen = current.sketches.map(it => printed_areas(it))
  for version in presses {
    sketch = find_another(current, version) else continue
    var expected = copy current.sketches
    expected[Int(version)] = sketch
    current = current.swapped(version, sketch) else panic("the search checks what it finds")
    expect current.sketches == expected and not seen.has(printed_areas(sketch))
    expect_fair(current.sketches)
    seen.push(printed_areas(sketch))
    count += 1
  }

  count
}

test "every example has other figures for B and for C, which are fair and never come back" {
  set_time_limit(120s)
  expect count_swaps(examples.all()[each(0..8)], [:c, :c, :b, :c, :b, :b]) == 6
}

// Printed papers depend on these figures too, so don't change the number.
test "presses on every example give the figures that they always did, in the same order" {
  set_time_limit(5m)
  var checksum: u32 = 0
  for sketch in examples.all() {
    var current = find(sketch)
    for version in [Version.c, :b, :b] {
      other = find_another(current, version) else panic("every example has other figures")
      current = current.swapped(version, other) else panic("the search checks what it finds")
      checksum = crc.crc32(checksum, json.encode((other.demand, other.supply, other.policy.amount)))
    }
  }

  expect checksum == 2_312_626_148
}

test "the other figures for any ready one are fair, and never come back" (generated: AnySketch) {
  set_time_limit(5m)
  if amounts.suggested_amounts(generated.sketch()).first() is some(original) {
    _ = count_swaps(original, [:b, :c, :b])
  }
}

test "presses in a row run out of figures, and don't start over" {
  set_time_limit(5m)
  expect count_swaps(example("Rent"), List.filled(23, Version.c)) == 21
}

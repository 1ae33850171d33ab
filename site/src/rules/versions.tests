import ./samples { demand, supply, textbook }
import ./sketch { Wording }

// Straight curves from the price axis, each given by its first row and its last corner.
fn straight(
  demand_row: Int,
  demand_end: (Int, Int),
  supply_row: Int,
  supply_end: (Int, Int),
) -> Sketch {
  Sketch(
    demand([(0, demand_row), (demand_end.0, demand_end.1)]),
    supply([(0, supply_row), (supply_end.0, supply_end.1)]),
  )
}

fn can_follow(original: Sketch, sketch: Sketch) -> Bool {
  Versions(original).followed_by(sketch) is not none
}

// These cross at 60 units and $7. The textbook's cross at 50 and $8.
fn wider() -> Sketch { straight(19, (19, 0), 1, (20, 11)) }

test "a version has other numbers in every blank, and a third differs from both" {
  (a, b) = (textbook(:tax, 900), wider().with_policy(:tax, 300))
  two = Versions(a).followed_by(b) else panic("every answer differs")
  expect two.sketches == [a, b]
  expect two.followed_by(each(a, b)) is none
}

test "one number in common is enough to refuse a version" {
  // Sellers keep $6 in both.
  expect not can_follow(textbook(:tax, 600), wider().with_policy(:tax, 300))
}

test "a blank that's 0 in one version has to be 0 in the other" {
  // Only with the flat supply do sellers gain nothing.
  flat = straight(19, (19, 0), 7, (20, 7))
  expect are_apart(flat.solve(), straight(18, (18, 0), 8, (20, 8)).solve())
  expect not are_apart(flat.solve(), textbook(:free, 0).solve())
  expect not are_apart(textbook(:free, 0).solve(), flat.solve())
  expect not are_apart(textbook(:ceiling, 200).solve(), wider().with_policy(:ceiling, 500).solve())
}

test "a version keeps the kind of policy, its effect, the scales and the wording" {
  (a, b) = (textbook(:ceiling, 1000), wider().with_policy(:ceiling, 1000))
  expect can_follow(a, b)
  changed = each(
    b.with_amount(500),
    b.with_policy(:floor, 300),
    b.with_axes(Axes { price: :to_40 }),
    b.with_wording(Wording { title: "Tea" }),
  )

  expect is_ready(changed.solve()) and not can_follow(a, changed)
}

test "a version is ready, and is on gridlines if the original is" {
  (on, off) = (textbook(:tax, 600), wider().with_policy(:tax, 450))
  expect not can_follow(on, off) and can_follow(off, on)
  expect not can_follow(off, textbook(:tax, 500))
}

test "the other numbers on a version's axes are on gridlines if the original's are" {
  halfway = wider().with_policy(:ceiling, 1050)
  expect not can_follow(textbook(:ceiling, 1000), halfway)
  expect can_follow(textbook(:ceiling, 950), halfway)
}

test "a version's areas take as many lines of working" {
  bent = textbook(:free, 0).with_curve(demand([(0, 20), (3, 15), (18, 0)]))
  expect can_follow(bent, wider().with_curve(demand([(0, 20), (2, 17), (19, 0)])))
  expect not can_follow(bent, wider().with_curve(demand([(0, 19), (14, 5), (20, 2)])))
}

test "a version's pieces are flat, upright or sloping as the original's are" {
  bent = textbook(:free, 0).with_curve(demand([(0, 18), (14, 4), (20, 1)]))
  expect can_follow(bent, wider().with_curve(demand([(0, 19), (14, 5), (20, 2)])))
  for end in [(20, 5), (14, 0)] {
    expect not can_follow(bent, wider().with_curve(demand([(0, 19), (14, 5), (end.0, end.1)])))
  }
}

// These cross at 70 units and $10.
fn widest() -> Sketch { straight(17, (20, 7), 3, (20, 13)) }

fn versions_of(sketches: [Sketch]) -> Versions {
  Versions.of(sketches, []) else panic("those aren't versions of one question")
}

test "a swap puts a figure in one version's place, and the one that went can't come back" {
  (a, b, other) = (textbook(:free, 0), wider(), widest())
  after = versions_of([a, b]).swapped(:b, other) else panic("every answer differs")
  expect after.sketches == [a, other]
  expect after.passed_over
    == [Areas { free: [36_000, 18_000, 0, 0], policy: [36_000, 18_000, 0, 0] }]
  expect after.swapped(:b, each(a, b, other)) is none
}

test "neither version A nor one that wasn't found can be swapped" {
  expect versions_of([textbook(:free, 0), wider()]).swapped(each(Version.a, Version.c), widest())
    is none
}

test "a figure with other corners and prices, but the same areas, is no swap" {
  (a, lower) = (textbook(:free, 0), straight(18, (18, 0), 0, (20, 10)))
  expect versions_of([a, widest()]).swapped(:b, lower) is not none
  expect versions_of([a, wider()]).swapped(:b, lower) is none
}

test "a swapped figure has no answer in common with the other version, before it or after it" {
  // Only its price is the same as the widest's.
  (a, clashing) = (textbook(:free, 0), straight(18, (18, 0), 6, (20, 16)))
  expect versions_of([a, wider()]).swapped(:b, clashing) is not none
  expect versions_of([a, wider(), widest()]).swapped(:b, clashing) is none
  expect versions_of([a, widest(), wider()]).swapped(:c, clashing) is none
  expect versions_of([a, wider(), widest()]).swapped(:c, clashing) is not none
}

fn dollars(amount: Money) -> Text { Currency.dollar.write(amount) }

test "whole amounts have no decimals, and others have two" {
  expect dollars(0) == "$0"
  expect dollars(from_cents(120_000)) == "$1,200"
  expect dollars(from_cents(1205)) == "$12.05"
  expect Currency.euro.write(-from_cents(50)) == "−€0.50"
}

test "a part of a cent is a fraction in its lowest terms" {
  expect dollars(from_cents(100) / 3) == "$0.33¹/₃"
  expect dollars(from_cents(401) / 2) == "$2.00¹/₂"
  expect dollars(-from_cents(100) / 17) == "−$0.05¹⁵/₁₇"
}

test "a change has a sign unless it's zero" {
  expect [100, 0, -100].map(cents => Currency.pound.write_change(cents * ticks_per_cent))
    == ["+£1", "£0", "−£1"]
}

test "the largest area on any chart is still exact" {
  expect dollars(from_cents(max_cents) * 200 - ticks_per_cent / 19) == "$399,999.99¹⁸/₁₉"
}

expect ticks_per_cent % (2 * each(1..=20)) == 0

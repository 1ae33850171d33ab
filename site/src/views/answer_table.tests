import test_tabs { css, open_tab }
import ../rules/link
import ../rules/policy { Kind }
import ../rules/samples { long_sums }
import ./steps { enter, legend, open_example }

with test_tabs

test "the table gives each answer, its letters and its working" {
  tab = open_tab("/")
  expect tab.texts(css("thead th"))
    == ["Measure", "Free market", "With a tax of $6 a unit", "Change"]
  expect tab.texts(css(".before strong")).join(" ") == "50 $8 $8 $257.50 $125 $0 $0 $382.50"
  expect tab.texts(css(".after strong")).join(" ") == "30 $12 $6 $97.50 $45 $180 $60 $382.50"
  expect tab.texts(css(".difference")).join(" ") == "−20 +$4 −$2 −$160 −$80 +$180 +$60 $0"
  expect tab.texts(css(".before .letters")) == ["A + B + E", "C + D + F"]
  expect tab.texts(css(".after .letters")) == ["A", "D", "B + C", "E + F"]
  expect tab.texts(css(".before small"))[1]
    == "From 0 to 15: ½ × 15 × (($19 − $8) + ($15 − $8)) = $135"
  expect tab.texts(css(".after small")) == [
    "Units that are worth at least their cost + $6",
    "From 0 to 15: ½ × 15 × (($19 − $12) + ($15 − $12)) = $75",
    "From 15 to 30: ½ × 15 × ($15 − $12) = $22.50",
    "From 0 to 30: ½ × 30 × ($6 − $3) = $45",
    "From 0 to 30: 30 × ($12 − $6) = $180",
    "From 30 to 50: ½ × 20 × ($12 − $6) = $60",
    "$97.50 + $45 + $180 + $60",
  ]
}

test "the table's columns and notes follow the policy" {
  tab = open_tab("/")
  expect tab.count(css(".note")) == 0
  enter(tab, "Tax per unit", "5")
  expect tab.has_text(css(".note"), "whole units")
  tab.click("Free")
  expect tab.texts(css("thead th")) == ["Measure", "Free market"]
  tab.click("Ceiling")
  expect tab.texts(css("thead th"))[2] == "With a price ceiling of $6"
  expect tab.texts(css(".after strong")).join(" ") == "30 $6 $6 30 $277.50 $45 $0 $60 $382.50"
}

test "both sheets say when a quota takes the top of an upright piece" {
  (quota, is_sold, prices, amounts, notes) = each(
    ("5", false, "$85 $85", "$0 $335 $0 $165", 1),
    ("6", false, "$65 $65", "$100 $270 $0 $130", 0),
    ("4", false, "$85 $85", "$0 $280 $0 $220", 0),
    ("4", true, "$85 $30", "$0 $60 $220 $220", 1),
  )

  tab = open_tab("/")
  open_example(tab, "Concert tickets, step by step")
  tab.click("Quota")
  enter(tab, "Most units allowed", quota)
  if is_sold { tab.click("The government sells the licenses") }
  expect tab.texts(css(".after strong"))[1..3].join(" ") == prices and legend(tab) == amounts
  for sheet in ["Answer key", "Question"] {
    tab.click(sheet)
    expect tab.count(css(".note"), showing: "the top is taken") == notes
  }
}

test "an answer's fraction of a cent stays on its line, on narrow paper" {
  set_time_limit(120s)
  tab = open_tab("/#{link.write(long_sums(:subsidy, 45_000))}")
  tab.set_printing(true)
  tab.resize(480, 800)
  answers = tab.bounding_boxes(css(".before strong, .after strong, .difference"))
  expect answers.all(it => it.height < 1.5 * answers[0].height)
}

test "each sum with a sign or a fraction is on one line, and the page still fits" {
  set_time_limit(5m)
  (kind, amount) = each((Kind.subsidy, 45_000), (Kind.floor, 150_000), (Kind.quota, 33))
  tab = open_tab("/#{link.write(long_sums(kind, amount).with_auction(true))}")
  for (width, is_printing) in [(1366, false), (700, false), (360, false), (680, true)] {
    tab.resize(width, 800)
    tab.set_printing(is_printing)
    words = tab.texts(css(".story, dd, td strong, td small, .note")).join(" ")
    breakable =
      words.words().list().filter(it => it.contains("/") or it.contains("−$") or it.contains("+$"))

    // Only an element can be measured.
    expect tab.texts(css(".sum")).join(" ") == breakable.join(" ")
    expect tab.bounding_boxes(css(".sum")).all(it => it.height < 22.0)
    expect not tab.overflows_horizontally(css("html, dl"))
  }
}

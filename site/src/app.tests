import test_tabs { css, open_tab }
import ./rules/examples
import ./rules/grid { Axes }
import ./rules/link
import ./rules/samples { demand, supply, textbook }
import ./rules/sketch { Sketch }
import ./views/steps { enter, free_legend, legend, open_example, opening_legend, policy_tag }

with test_tabs

test "the page opens on a taxed market, with its four areas shaded" {
  tab = open_tab("/")
  expect tab.count(css(".area")) == 4
  expect legend(tab) == opening_legend
}

test "each policy starts out binding, and is shaded in its own way" {
  tab = open_tab("/")
  for (name, expected) in [
    ("Free", free_legend),
    ("Subsidy", "$430 $211.25 −$292.50 $33.75"),
    ("Ceiling", "$277.50 $45 $0 $60"),
    ("Floor", "$167.50 $200 $0 $15"),
    ("Quota", "$97.50 $225 $0 $60"),
  ] {
    tab.click(name)
    expect legend(tab) == expected
  }

  tab.click("The government sells the licenses")
  expect legend(tab) == opening_legend
}

test "an amount can be typed, slid or picked" {
  tab = open_tab("/")
  enter(tab, "Tax per unit", "0.30")
  expect legend(tab) == "$247.60 $120.05 $14.70 $0.15"
  enter(tab, "Slide the amount", "300")
  expect legend(tab) == "$167.50 $80 $120 $15" and tab.value("Tax per unit") == "3.00"
  tab.click("$4.50")
  expect policy_tag(tab) == "Tax $4.50"
}

test "an amount that's off the paper stops at its edge, and nonsense changes nothing" {
  tab = open_tab("/")
  enter(tab, "Tax per unit", each("six", "", "1.234"))
  expect legend(tab) == opening_legend
  enter(tab, "Tax per unit", "99999")
  expect tab.value("Tax per unit") == "20.00" and legend(tab) == "$0 $0 $0 $382.50"
  enter(tab, "Tax per unit", "-4")
  expect tab.value("Tax per unit") == "0.00" and legend(tab) == free_legend
}

test "each change can be undone and redone, and a repeat isn't a change" {
  tab = open_tab("/")
  expect tab.is_disabled("Undo")
  tab.click("Ceiling")
  enter(tab, "Highest legal price", "5")
  tab.click("Ceiling")
  tab.click("Undo")
  expect policy_tag(tab) == "Ceiling $6"
  tab.press("ctrl+z")
  expect policy_tag(tab) == "Tax $6" and tab.is_disabled("Undo")
  tab.press("ctrl+shift+z")
  tab.click("Redo")
  expect policy_tag(tab) == "Ceiling $5" and tab.is_disabled("Redo")
}

test "the summary gives each share, its change, and bars to scale" {
  tab = open_tab("/")
  expect tab.texts(css("dd.share")).join(" ") == opening_legend
  expect tab.texts(css("dd.change")) == ["−$160", "−$80", "+$180", "+$60"]
  expect tab.texts(css("dd.total")) == ["$382.50"]
  whole = tab.bounding_box(css(".bar:last-child")).width
  revenue = tab.bounding_box(css(".bar:last-child .fill-government")).width
  expect (revenue - whole * 180.0 / 382.5).abs() < 1.0
}

test "a limit that doesn't bind changes nothing, and is labeled that way" {
  (name, field, amount) = each(
    ("Ceiling", "Highest legal price", "8"),
    ("Floor", "Lowest legal price", "3"),
    ("Quota", "Most units allowed", "70"),
  )
  tab = open_tab("/")
  tab.click(name)
  expect tab.texts(css(".verdict")) == ["Binding"]
  enter(tab, field, amount)
  expect tab.texts(css(".verdict")) == ["Not binding"]
  expect policy_tag(tab).ends_with(": not binding")
  expect legend(tab) == free_legend and tab.count(css(".area")) == 2
}

test "the table, the figure and the summary agree on a shortage of one unit, and of none" {
  (cents, traded, shortage, tags, ending): (Int, Text, Text, List<Text>, Text) = each(
    (792, "49", "1", ["Shortage 1"], "there's a shortage of 1 unit."),
    (795, "50", "0", [], "leaves no shortage."),
  )

  tab = open_tab("/#{link.write(textbook(:ceiling, cents))}")
  column = tab.texts(css(".after strong"))
  expect tab.texts(css(".verdict")) == ["Binding"] and column[0] == traded and column[3] == shortage
  expect tab.texts(css(".after small"))[1] == "50 wanted − {traded} offered"
  expect tab.texts(css(".excess-name")) == tags and tab.count(css(".excess")) == tags.size
  expect tab.texts(css(".story"))[0].ends_with(ending)
}

test "an awkward figure says so, and is tidied in one step" {
  tab = open_tab("/")
  expect tab.is_visible("Ready for an exam") and not tab.is_visible("Tidy up")
  enter(tab, "Tax per unit", "5")
  expect tab.is_visible("Exact, but awkward")
  tab.click("Tidy up")
  expect tab.is_visible("Ready for an exam") and policy_tag(tab) == "Tax $4.50"
  tab.click("Undo")
  expect policy_tag(tab) == "Tax $5"
}

test "a subsidy that would add to a fixed supply runs off the curves, and isn't suggested" {
  tab = open_tab("/")
  open_example(tab, "A tax on a fixed supply")
  expect tab.is_visible("Ready for an exam")
  tab.click("Subsidy")
  expect policy_tag(tab) == "Subsidy $4"
  enter(tab, "Subsidy per unit", "8")
  expect tab.is_visible("Ready for an exam") and legend(tab) == "$300 $2,000 −$800 $0"
  expect tab.texts(css(".after strong"))[..3] == ["100", "$12", "$20"]

  enter(tab, "Subsidy per unit", "11")
  expect tab.texts(css(".readiness strong")) == ["Runs off the curves"]
  expect tab.texts(css(".after strong"))[0] == "150"
  expect tab.has_text(css(".note"), "edge of the paper")
  expect tab.texts(css(".suggestions button")) == ["$1", "$2.50", "$4.50", "$6", "$7.50"]
}

test "a figure that runs off says what to try, and Tidy up brings it back onto the curves" {
  set_time_limit(120s)

  // Supply starts at 40 units, and crosses demand at 50.
  late = textbook(:free, 0).with_curve(supply([(8, 0), (13, 20)]))
  (sketch, advice) = each(
    (late.with_policy(:tax, 1100), "Try a smaller tax."),
    (textbook(:subsidy, 1255), "Try a smaller subsidy."),
    (textbook(:ceiling, 0), "Try a higher ceiling."),
    (textbook(:floor, 1500), "Try a lower floor."),
    (late.with_policy(:quota, 35).with_auction(true), "Try a larger quota."),
    (textbook(:tax, 600).with_curve(demand([(0, 18), (20, 14)])), "cross inside the paper."),
  )

  tab = open_tab("/#{link.write(sketch)}")
  expect tab.is_visible("Runs off the curves") and tab.has_text(css(".readiness"), advice)
  tab.click("Tidy up")
  expect tab.is_visible("Ready for an exam")
}

test "Tidy up says when it finds nothing, and leaves the figure alone" {
  set_time_limit(120s)
  jagged = Sketch(
    demand([(0, 20), (3, 19), (6, 17), (9, 16), (12, 12), (15, 8), (18, 3), (20, 0)]),
    supply([(0, 0), (1, 1), (4, 2), (7, 3), (10, 4), (13, 6), (19, 11), (20, 19)]),
    axes: Axes { quantity: :to_20, price: :to_10 },
  )

  tab = open_tab("/#{link.write(jagged.with_policy(:quota, 1))}")
  before = legend(tab)
  tab.click("Tidy up")
  expect tab.screen().contains("No tidy figure was found") and legend(tab) == before
}

test "amounts past the range of JavaScript's own numbers are exact on the page" {
  axes = Axes { quantity: :to_200, price: :to_2000 }
  widest = Sketch(demand([(0, 20), (19, 19), (20, 19)]), supply([(0, 0), (20, 0)]), axes: axes)
  tab = open_tab("/#{link.write(widest.with_policy(:quota, 1))}")

  // Demand falls by $10/19 a unit, and the whole area under it is $389,500.
  expect legend(tab) == "$0.26⁶/₁₉ $1,999.47⁷/₁₉ $0 $387,500.26⁶/₁₉"
}

test "an example replaces the sketch, and Undo brings that back" {
  tab = open_tab("/")
  open_example(tab, "Concert tickets, step by step")
  expect legend(tab) == "$100 $140 $200 $60"
  tab.click("Undo")
  expect legend(tab) == opening_legend
}

test "the page fits a phone, even with the longest numbers" {
  set_time_limit(120s)
  tab = open_tab("/")
  tab.resize(360, 740)
  open_example(tab, "Rent control")
  tab.press_in("Demand corner at 200 units, $0", "left")
  tab.press_in("Supply corner at 160 units, $2,000", "right")
  tab.click("Subsidy")
  expect not tab.overflows_horizontally(css("html"))
}

test "messages about a link keep clear of the readiness panel and the controls" {
  set_time_limit(120s)
  tab = open_tab("/#{link.write(examples.coffee().with_amount(500))}")
  tab.resize(each(1366, 1024, 1920), 800)
  tab.click("Export")
  tab.click("Copy a link to this sketch")
  tab.focus("Demand corner at 15 units, $15")
  messages = tab.bounding_boxes(css(".toast"))
  expect messages.size == 2
  for control in tab.bounding_boxes(css("aside, header button, main :is(button, input), .corner")) {
    expect not messages.any(message => message.overlaps(control))
  }
}

test "curves that never meet get a helpful sentence, under every policy" {
  apart = Sketch(demand([(0, 3), (20, 3)]), supply([(0, 4), (20, 4)]))
  tab = open_tab("/#{link.write(apart)}")
  expect tab.is_visible("Left alone, the market trades nothing.")
  for name in ["Tax", "Ceiling", "Floor", "Quota"] {
    tab.click(name)
    expect legend(tab) == "$0 $0 $0 $0" and tab.is_visible("There's no free-market trade")
  }

  tab.click("Subsidy")
  expect legend(tab) == "$150 $150 −$400 $100"
}

test "random use breaks nothing" {
  set_time_limit(5m)
  open_tab("/").run_random_steps(150)
}

test "the page doesn't jump from under a click, after a reload has made it shorter" {
  set_time_limit(120s)
  tab = open_tab("/")
  tab.click("Question")
  tab.click("See the working ↓")
  expect tab.bounding_box("Quota").y < 0.0
  tab.reload()
  tab.click("Quota")
  expect policy_tag(tab) == "Quota 30 units"
}

test "the legend's swatches match the areas, and no two are alike" {
  tab = open_tab("/")
  tab.click(each("Tax", "Subsidy", "Black and white"))
  for (name, label) in [
    ("buyers", "Buyers' gains"), ("sellers", "Sellers' gains"), ("government", "Net revenue"),
    ("lost", "Lost value"),
  ] {
    fill = tab.attribute(css(".area.{name}"), "fill") else ""
    expect tab.texts(css(".swatch[fill='{fill}'] + .legend-name")) == [label]
  }
}

import test_tabs { BrowserTab, css, open_tab }
import ../rules/link
import ../rules/samples { textbook }
import ./steps { legend, opening_legend, policy_tag }

with test_tabs

test "a question keeps the letters and the marked prices, and hides the answers" {
  tab = open_tab("/")
  tab.click("Ceiling")
  answers = css(".area, .legend-amount, .excess-name, .before, .after, .difference")
  expect tab.count(answers) == 3 + 4 + 1 + 3 * 9
  tab.click("Question")
  expect tab.count(answers) == 0 and tab.count(css(".blank")) == 3 * 9
  expect tab.count(css(".letter")) == 6 and tab.texts(css(".key-price")) == ["$12", "$8", "$6"]
}

test "black and white swaps colors for hatching" {
  tab = open_tab("/")
  tab.click("Black and white")
  expect tab.attribute(css(".area.buyers"), "fill") == "url(#rising)"
  expect legend(tab) == opening_legend
}

test "new scales and a new currency reach the figure and the table" {
  tab = open_tab("/")
  tab.click("Labels and scales")
  tab.type("Prices go up to", "$200")
  tab.type("Quantities go up to", "20 units")
  tab.type("Currency", "Euros")
  expect policy_tag(tab) == "Tax €60" and legend(tab) == "€195 €90 €360 €120"
  expect tab.texts(css(".after strong"))[..3] == ["6", "€120", "€60"]
}

test "a title shows as it's typed, outlasts its popover, and is undone in one step" {
  tab = open_tab("/")
  tab.click("Labels and scales")
  tab.type("Title", "Fig")
  tab.type("Title", "Figure 2")
  tab.type("Quantity axis", "Cups")
  tab.press("escape")
  expect tab.texts(css(".title, .axis-name")) == ["Figure 2", "Price per bag", "Cups"]
  tab.click("Undo")
  expect tab.texts(css(".title")) == ["The market for coffee"] and tab.is_disabled("Undo")
}

fn expect_words_in_figure(tab: BrowserTab) {
  board = tab.bounding_box(css(".board"))
  for words in tab.bounding_boxes(css(".picture text")) {
    expect board.x <= words.x and words.x + words.width <= board.x + board.width
  }
}

test "a long caption in capitals isn't cut off" {
  set_time_limit(120s)
  tab = open_tab("/")
  tab.click("Labels and scales")
  tab.type(
    each("Title", "Price axis"),
    "FIGURE 2: THE MARKET FOR HOME HEATING OIL WHEN THE GOVERNMENT IMPOSES A TAX ON EACH GALLON",
  )
  expect_words_in_figure(tab)
}

test "captions of any length fit the figure, in narrow or wide letters" {
  set_time_limit(120s)
  pair = each("e ", "no", "wm", "08", "OH", "WM", "ЖД", "価格")
  tab = open_tab("/")
  for pairs in 5..=45 by 5 {
    text = pair.repeat(pairs)
    wording = Wording { title: text, price_axis: text, quantity_axis: text }
    tab.visit("/#{link.write(textbook(:tax, 600).with_wording(wording))}")
    expect tab.texts(css(".title, .axis-name")).all(it => it == text.trim())
    expect_words_in_figure(tab)
  }
}

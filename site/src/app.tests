import test_tabs { css, open_tab }

with test_tabs

test "the page opens on a taxed market, with its four areas shaded" {
  tab = open_tab("/")
  expect tab.count(css(".area")) == 4
  expect tab.texts(css(".legend-amount")) == ["$97.50", "$45", "$180", "$60"]
}

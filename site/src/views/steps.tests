// Steps and readings that the page tests share.
import test_tabs { BrowserTab, css }

// The amounts in the figure's legend: buyers, sellers, government and lost.
pub fn legend(tab: BrowserTab) -> Text { tab.texts(css(".legend-amount")).join(" ") }

pub const opening_legend = "$97.50 $45 $180 $60"
pub const free_legend = "$257.50 $125 $0 $0"

pub fn policy_tag(tab: BrowserTab) -> Text { tab.texts(css(".policy-name")).join("") }

pub fn enter(tab: BrowserTab, field: Str, text: Str) {
  tab.type(field, text)
  tab.press("enter")
}

// Steps and readings that the page tests share.
import test_tabs { BrowserTab, TestFile, becomes_true, css }

// The amounts in the figure's legend: buyers, sellers, government and lost.
pub fn legend(tab: BrowserTab) -> Text { tab.texts(css(".legend-amount")).join(" ") }

pub const opening_legend = "$97.50 $45 $180 $60"
pub const free_legend = "$257.50 $125 $0 $0"

pub fn policy_tag(tab: BrowserTab) -> Text { tab.texts(css(".policy-name")).join("") }

pub fn enter(tab: BrowserTab, field: Str, text: Str) {
  tab.type(field, text)
  tab.press("enter")
}

// Opens an example, or an earlier sketch, by its title.
pub fn open_example(tab: BrowserTab, title: Str) {
  tab.click("Sketch")
  tab.click("Examples")
  tab.click(css("[role=menuitem]", showing: title))
}

// The link that's on the clipboard, as an address for a tab to visit.
pub fn copied_link(tab: BrowserTab) -> Text {
  "/#{tab.copied()?.cut('#').1 else panic("no link was copied")}"
}

pub fn export(tab: BrowserTab, item: Str) {
  tab.click("Export")
  tab.click(item)
}

pub fn download(tab: BrowserTab, item: Str) -> TestFile {
  export(tab, item)
  expect becomes_true(10s, () => tab.downloads().size == 1)
  tab.downloads()[0]
}

import test_tabs { BrowserTab, TestFile, becomes_true, css, open_tab }
import extra/data_table/clipboard_text
import ./steps { legend, policy_tag }

with test_tabs

fn pick(tab: BrowserTab, item: Str) {
  tab.click("Export")
  tab.click(item)
}

fn download(tab: BrowserTab, item: Str) -> TestFile {
  pick(tab, item)
  expect becomes_true(10s, () => tab.downloads().size == 1)
  tab.downloads()[0]
}

test "the SVG file has the screen's shapes and words, with the title escaped" {
  tab = open_tab("/")
  tab.click("Labels and scales")
  tab.type("Title", "Fish & chips")
  tab.type("Price axis", "<b>")
  tab.press("escape")
  file = download(tab, "Save the figure as SVG")
  expect file.name == "Fish & chips (key).svg"
  for name in ["buyers", "sellers", "government", "lost"] {
    expect file.text().contains(tab.attribute(css(".area.{name}"), "d") else "no path")
  }

  for words in ["Fish &amp; chips", "&lt;b&gt;", "$97.50", "Tax $6"] {
    expect file.text().contains(">{words}</text>")
  }
}

test "the PNG file is three times the figure's size, and is named for its version" {
  set_time_limit(120s)
  tab = open_tab("/")
  tab.click("Question")
  file = download(tab, "Save the figure as PNG")
  expect file.name == "The market for coffee (question).png"
  expect file.body[1..4] == "PNG".bytes
    and file.body.be32(16) == 2340
    and file.body.be32(20) == 1920
}

test "the handout has its answers on the second sheet only" {
  sheets = download(open_tab("/"), "Save the question and its key").text()
  [_, question, key] = sheets.split_text("<section>").list() else panic("there are two sheets")
  expect key.contains("Price buyers pay<small></small></th><td><b>$8</b><i></i></td><td><b>$12</b>")
  expect question.contains("<svg") and question.contains("With a tax of $6 a unit")
  for answer in [
    "$97.50",
    "<b>$180</b><i>B + C</i>",
    "½ × 20 × ($12 − $6) = $60",
    "−$160",
    "Buyers bear $4",
  ] {
    expect key.contains(answer) and not question.contains(answer)
  }
}

test "the table is copied as a spreadsheet's cells" {
  tab = open_tab("/")
  pick(tab, "Copy the answer table")
  rows = clipboard_text.read(tab.copied() else "")
  expect rows[0] == ["Measure", "Free market", "With a tax of $6 a unit", "Change"]
  expect rows[7]
    == ["Lost value", "$0", "$60 [E + F; From 30 to 50: ½ × 20 × ($12 − $6) = $60]", "$60"]
}

test "a copied link opens the same sketch in another browser" {
  tab = open_tab("/")
  tab.click("Floor")
  pick(tab, "Copy a link to this sketch")
  copied = tab.copied() else ""
  other = open_tab("/#{copied.cut('#').1 else ""}", browser: "colleague")
  expect policy_tag(other) == "Floor $10" and legend(other) == legend(tab)
}

test "a printout has the figure and the table, with no controls or handles" {
  tab = open_tab("/")
  controls = ["Export", "Question", "Tax per unit", css(".policy-handle"), css("#corner-demand-0")]
  expect controls.all(it => tab.is_visible(it))
  tab.set_printing(true)
  expect tab.is_visible(css(".area.lost")) and tab.is_visible("Worked answers")
  expect not controls.any(it => tab.is_visible(it))
}

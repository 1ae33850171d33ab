import test_tabs { BrowserTab, css, open_tab }
import extra/data_table/clipboard_text
import ../report/html_reader { question_and_key }
import ../rules/policy { Kind }
import ../rules/samples { textbook }
import ./png_reader { Bitmap, Color }
import ./steps { download, export, legend, open_example, policy_tag }

with test_tabs

test "the SVG file has the screen's shapes and words, with the title escaped" {
  tab = open_tab("/")
  tab.click("Labels and scales")
  tab.type("Title", "Fish & chips")
  tab.type("Price axis", "<b>")
  tab.press("escape")
  file = download(tab, "Save the figure as SVG")
  expect file.name == "Fish & chips (key).svg"
  for name in ["buyers", "sellers", "government", "lost"] {
    expect file.text().contains(tab.attribute(css(".area.{name}"), "d") else "no path")
  }

  for words in ["Fish &amp; chips", "&lt;b&gt;", "$97.50", "Tax $6"] {
    expect file.text().contains(">{words}</text>")
  }
}

const drawing_attributes: List<Text> = [
  "d", "fill", "fill-opacity", "stroke", "stroke-width", "stroke-dasharray", "x", "y",
  "text-anchor", "font-size", "font-weight",
]

fn attribute_in(tag: Str, name: Str) -> Text? { (try tag.cut_text(" {name}=\"").1).cut('"').0 }

test "the SVG file draws each mark just as the screen does, on the key or the question" {
  set_time_limit(120s)
  tab = open_tab("/")
  tab.click(each("Subsidy", "Question", "Black and white"))
  file = download(tab, "Save the figure as SVG").text()
  (patterns, some(picture)) = file.cut_text("</defs>") else panic("the patterns come first")
  tags = picture.split('<').list().filter(it => it.starts_with("path") or it.starts_with("text"))
  expect tags.size == tab.count(css(".picture > *"))
  for i, tag in tags {
    on_screen = css(".picture > :nth-child({i + 1})")
    for name in drawing_attributes {
      expect attribute_in(tag, name) == tab.attribute(on_screen, name)
    }

    if tag.cut_text("url(#").1 is some(rest) {
      id = rest.cut(')').0
      pattern = patterns.cut_text("<pattern id=\"{id}\"").1 else ""
      expect attribute_in(pattern, "d") == (tab.attribute(css("#{id} path"), "d") else "no path")
    }
  }
}

test "the PNG file is three times the figure's size, and its name says which sheet it is" {
  set_time_limit(120s)
  tab = open_tab("/")
  tab.click("Question")
  file = download(tab, "Save the figure as PNG")
  expect file.name == "The market for coffee (question).png"
  expect file.body[1..4] == "PNG".bytes
    and file.body.be32(16) == 2340
    and file.body.be32(20) == 1920
}

fn saved_png(tab: BrowserTab) -> Bitmap { Bitmap(download(tab, "Save the figure as PNG").body) }

// In the opening figure's PNG, a unit is 18 pixels wide and a dollar is 63 high.
fn pixel_of(units: Int, cents: Int) -> (Int, Int) { (300 + 18 * units, 1530 - 63 * cents / 100) }

// A pixel in each of the tax's four areas, well clear of any line or letter but the gridlines.
const in_buyers = pixel_of(3, 1350)
const in_sellers = pixel_of(3, 450)
const in_government = pixel_of(3, 1050)
const in_lost = pixel_of(32, 1050)
const in_nothing = pixel_of(62, 1850)

// Browsers round a blend of two colors in their own ways.
fn has_color(picture: Bitmap, pixel: (Int, Int), rgb: Int, percent: Int = 100) -> Bool {
  Color { red, green, blue } = picture.at(pixel.0, pixel.1)
  [(red, rgb >> 16), (green, (rgb >> 8) & 255), (blue, rgb & 255)].all(
    ((found, full)) => (found - (255 - (255 - full) * percent / 100)).abs() <= 2
  )
}

// The dark pixels in a square that's as large as a tile of hatching. Gridlines aren't dark.
fn ink_around(picture: Bitmap, pixel: (Int, Int)) -> List<(Int, Int)> {
  var found = List<(Int, Int)>()
  for x in pixel.0 - 12..pixel.0 + 12 {
    for y in pixel.1 - 12..pixel.1 + 12 {
      if picture.at(x, y).red < 110 { found.push((x, y)) }
    }
  }

  found
}

type Texture = plain | rising | falling | dots | solid

fn texture_at(picture: Bitmap, pixel: (Int, Int)) -> Texture {
  ink = ink_around(picture, pixel)
  if ink.is_empty() { return :plain }
  rises = ink.count(((x, y)) => picture.at(x + 8, y - 8).red < 110) > ink.size / 2
  falls = ink.count(((x, y)) => picture.at(x + 8, y + 8).red < 110) > ink.size / 2
  match (rises, falls) {
    (true, true) => :solid
    (true, false) => :rising
    (false, true) => :falling
    (false, false) => :dots
  }
}

test "a key's PNG has each area in its own color, under the curves and the words" {
  set_time_limit(120s)
  picture = saved_png(open_tab("/"))
  expect has_color(picture, in_buyers, 0x3b82f6, percent: 38)
  expect has_color(picture, in_sellers, 0xf59e0b, percent: 38)
  expect has_color(picture, in_government, 0x10a56f, percent: 38)
  expect has_color(picture, in_lost, 0xdc143c, percent: 38)
  expect has_color(picture, in_nothing, 0xffffff)

  // These are on demand, on supply and on the wedge.
  expect has_color(picture, pixel_of(70, 400), 0x1d56c4)
  expect has_color(picture, pixel_of(60, 900), 0xb85c00)
  expect has_color(picture, pixel_of(30, 700), 0x5b34b8)

  // These cross several letters of the title and of the legend's first amount, in any font.
  for (x, y) in [(1100, 80), (290, 1835)] {
    expect [0, 24, 48, 72].any(along => not ink_around(picture, (x + along, y)).is_empty())
  }
}

test "a question's PNG has the curves, and no shading" {
  set_time_limit(120s)
  tab = open_tab("/")
  tab.click("Question")
  picture = saved_png(tab)
  expect has_color(picture, pixel_of(70, 400), 0x1d56c4)
  for pixel in [in_buyers, in_sellers, in_government, in_lost] {
    expect has_color(picture, pixel, 0xffffff)
  }
}

test "a PNG in black and white tells its areas apart by their hatching" {
  set_time_limit(120s)
  tab = open_tab("/")
  tab.click("Black and white")
  picture = saved_png(tab)
  expect [in_buyers, in_sellers, in_government, in_nothing].map(it => texture_at(picture, it))
    == [:rising, :falling, :dots, :plain]
  expect has_color(picture, in_lost, 0x000000, percent: 38)
}

test "a subsidy's key explains the shading that both sides share, and a tax's doesn't" {
  (kind, amounts) = each((Kind.subsidy, "$490 $245 −$420 $60"), (Kind.tax, "$90 $45 $180 $60"))
  tab = open_tab("/#{link.write(textbook(kind, 600))}")
  tab.click(each("Answer key", "Black and white"))
  entry = "Counts for both buyers and sellers"
  expect legend(tab) == amounts and tab.has_text(css(".legend-name"), entry) == (kind == :subsidy)
  expect download(tab, "Save the figure as SVG").text().contains(entry) == (kind == :subsidy)
  tab.click("Question")
  expect not tab.has_text(css(".picture text"), entry)
}

test "the handout has its answers on the second sheet only" {
  sheets = download(open_tab("/"), "Save the question and its key").text()
  (question, key) = question_and_key(sheets)
  expect key.contains("Price buyers pay<small></small></th><td><b>$8</b><i></i></td><td><b>$12</b>")
  expect question.contains("<svg") and question.contains("With a tax of $6 a unit")
  for answer in [
    "$97.50",
    "<b>$180</b><i>B + C</i>",
    "½ × 20 × ($12 − $6) = $60",
    "−$160",
    "Buyers bear $4",
  ] {
    expect key.contains(answer) and not question.contains(answer)
  }
}

test "a limit that doesn't bind is labeled on the key alone, on the screen and when it's saved" {
  (kind, amount, tag, heading, fourth_row) = each(
    (Kind.ceiling, 1000, "Ceiling $10", "With a price ceiling of $10", "Shortage"),
    (Kind.floor, 500, "Floor $5", "With a price floor of $5", "Unsold units"),
    (Kind.quota, 60, "Quota 60 units", "With a quota of 60 units", "Buyers' gains"),
  )

  tab = open_tab("/#{link.write(textbook(kind, amount))}")
  expect policy_tag(tab) == "{tag}: not binding" and legend(tab) == "$250 $125 $0 $0"
  expect tab.texts(css("thead th"))[2] == "{heading} (not binding)"
  expect tab.texts(css(".after strong"))[..4]
    == ["50", "$8", "$8", if kind == :quota { "$250" } else { "0" }]
  expect tab.attribute(css(".policy"), "stroke-dasharray") == "9 6"

  // On a phone, each cell shows its heading from this attribute.
  hidden_labels = css("[data-label*='binding']")
  expect tab.count(hidden_labels) > 0

  tab.click("Question")
  expect policy_tag(tab) == tag and tab.texts(css("thead th"))[2] == heading
  expect tab.attribute(css(".policy"), "stroke-dasharray") == "none"
  expect tab.attribute(css(".policy"), "stroke") == "#5b34b8"
  expect tab.texts(css("tbody strong"))[3] == fourth_row
  expect tab.has_text(css(".note"), "value them most")
  expect not tab.has_text(css(".drawing, .answers"), "binding") and tab.count(hidden_labels) == 0
  expect tab.texts(css(".verdict")) == ["Not binding"]
    and tab.has_text(css(".story"), "not binding")

  file = download(tab, "Save the figure as SVG").text()
  expect file.contains(">{tag}</text>") and not file.contains("binding")
}

test "a handout in black and white is hatched, on its key only" {
  tab = open_tab("/")
  tab.click("Black and white")
  sheets = download(tab, "Save the question and its key").text()
  (question, key) = question_and_key(sheets)
  expect key.contains("url(#rising)") and not question.contains("url(#")
}

fn copied_table(tab: BrowserTab) -> List<List<Text>> {
  export(tab, "Copy the answer table")
  clipboard_text.read(tab.copied() else "")
}

test "the table is copied as a spreadsheet's cells" {
  rows = copied_table(open_tab("/"))
  expect rows[0] == ["Measure", "Free market", "With a tax of $6 a unit", "Change"]
  expect rows[7]
    == ["Lost value", "$0", "$60 [E + F; From 30 to 50: ½ × 20 × ($12 − $6) = $60]", "$60"]
}

test "the copied table is the key's even from the question, and its columns follow the policy" {
  tab = open_tab("/")
  open_example(tab, "A generous cap on bread")
  tab.click("Question")
  capped = copied_table(tab)
  expect capped[0][2] == "With a price ceiling of $7 (not binding)" and capped[4][0] == "Shortage"
  expect capped[5][0] == "Buyers' gains" and capped[5][2].starts_with("$250 [A + B;")

  tab.click("Free")
  free = copied_table(tab)
  expect free.all(row => row.size == 2 and row[0] != "Shortage")
  expect free[4][0] == "Buyers' gains" and free[4][1].starts_with("$250 [A;")
}

test "a printout has the figure and the table, with no controls or handles" {
  tab = open_tab("/")
  controls = ["Export", "Question", "Tax per unit", css(".policy-handle"), css("#corner-demand-0")]
  expect controls.all(it => tab.is_visible(it))
  tab.set_printing(true)
  expect tab.is_visible(css(".area.lost")) and tab.is_visible("Worked answers")
  expect not controls.any(it => tab.is_visible(it))
}

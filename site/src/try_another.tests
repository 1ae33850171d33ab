// "Try another", from the press to the screen, the files, Undo, links and other tabs.
import json
import test_tabs { BrowserTab, css, open_tab, wait }
import ./report/html_reader { all_between, read_document }
import ./rules/examples
import ./rules/samples { exam_of, example, level, three_questions }
import ./views/exam_steps {
  answers_by_version, await_versions, copy_exam_link, exam_marks, has_message, link_to, open_exam,
  part_answers, pick_versions, saved_files, show_exam, sizes, view_question,
}
import ./views/steps { enter, policy_tag }

with test_tabs

fn view_version(tab: BrowserTab, number: Int, letter: Str) {
  await_versions(tab)
  view_question(tab, number)
  tab.click("Version {letter}")
}

fn swap(tab: BrowserTab) {
  tab.click("Try another")
  await_versions(tab)
}

fn open_at_rent_c() -> BrowserTab {
  tab = open_exam(three_questions())
  pick_versions(tab, "Three")
  view_version(tab, 2, "C")
  tab
}

const first_rent_c = "60 | $1,200 | $1,200 | 20 | $30,000 | $18,000 | $0 | $1,000"

// Demand runs from (0, $1,900) to (190, $0), and supply from (0, $700) to (130, $2,000).
const second_rent_c = "30 | $1,000 | $1,000 | 60 | $22,500 | $4,500 | $0 | $9,000"

test "Try another gives rent's version C a new figure, and changes nothing else" {
  set_time_limit(120s)
  tab = open_at_rent_c()
  expect part_answers(tab) == first_rent_c
  others = [1, 3].map(number => answers_by_version(tab, number))
  view_version(tab, 2, "C")
  swap(tab)
  expect part_answers(tab) == second_rent_c and policy_tag(tab) == "Ceiling $1,000"
  expect answers_by_version(tab, 2) == [
    "40 | $800 | $800 | 80 | $40,000 | $8,000 | $0 | $16,000",
    "70 | $900 | $900 | 40 | $52,500 | $24,500 | $0 | $4,000",
    second_rent_c,
  ]

  expect [1, 3].map(number => answers_by_version(tab, number)) == others
  expect sizes(tab)[1] == "8 parts, 12 marks" and exam_marks(tab) == "35 marks"
}

test "both files have the new figure, and follow Undo and Redo" {
  set_time_limit(120s)
  tab = open_at_rent_c()
  before = saved_files(tab)
  swap(tab)
  after = saved_files(tab)
  for i, file in after {
    (ours, theirs) = (read_document(file.text()), read_document(before[i].text()))
    expect ours.head == theirs.head and ours.sections.size == 9
    expect ours.sections[..7] == theirs.sections[..7] and ours.sections[8] == theirs.sections[8]
    expect ours.sections[7].contains("Ceiling $1,000")
    expect theirs.sections[7].contains("Ceiling $1,200")
  }

  keyed = all_between(read_document(after[1].text()).sections[7], `"answer"><b>`, "<")
  expect keyed.join(" | ") == part_answers(tab)
  tab.click("Undo")
  expect saved_files(tab) == before
  tab.click("Redo")
  expect saved_files(tab) == after
}

test "three presses give three more tables, and three steps of Undo bring back the first" {
  set_time_limit(120s)
  tab = open_exam(exam_of([example("coffee")]))
  pick_versions(tab, "Two")
  tab.click("Version B")
  expect part_answers(tab) == "15 | $13 | $3 | $37.50 | $15 | $150 | $150"
  var tables = List<List<Text>>()
  for _ in 0..3 {
    tables.push(tab.texts(css(".choice label")))
    swap(tab)
    expect not tables.has(tab.texts(css(".choice label")))
  }

  tab.click("Version A")
  expect part_answers(tab) == "30 | $12 | $6 | $97.50 | $45 | $180 | $60"
  tab.click("Version B")
  for earlier in reverse tables {
    tab.click("Undo")
    expect tab.texts(css(".choice label")) == earlier
  }
}

test "presses on coffee's B and then its C give the figures that they always have" {
  set_time_limit(120s)
  tab = open_exam(exam_of([example("coffee")]))
  pick_versions(tab, "Three")
  tab.click("Version B")
  for buyers_gains in ["$27.50", "$32.50"] {
    swap(tab)
    expect part_answers(tab) == "15 | $13 | $3 | {buyers_gains} | $15 | $150 | $150"
  }

  tab.click("Version C")
  swap(tab)
  expect policy_tag(tab) == "Tax $3"
  expect part_answers(tab) == "20 | $11 | $8 | $47.50 | $20 | $60 | $15"
}

test "a picked figure outlasts new parts, marks and a move, but not a different sketch" {
  set_time_limit(120s)
  tab = open_exam(exam_of([example("coffee"), example("bread")]))
  pick_versions(tab, "Two")
  tab.click("Version B")
  first = tab.texts(css(".choice label"))
  swap(tab)
  picked = tab.texts(css(".choice label"))
  for row in [
    "Quantity traded", "Price buyers pay", "Price sellers keep", "Buyers' gains", "Sellers' gains",
    "Net revenue",
  ] {
    tab.click("{row} with the policy")
  }

  enter(tab, "Marks for Lost value with the policy", "4")
  tab.click("Move question 1 down")
  tab.click("Replace question 2 with the open sketch")
  expect has_message(tab, "already the open sketch")
  expect tab.texts(css(".choice label")) == picked and picked != first
  expect tab.texts(css(".part-number")) == ["2.1"] and sizes(tab)[1] == "1 part, 4 marks"

  tab.click("Sketch")
  enter(tab, "Tax per unit", "3")
  show_exam(tab)
  tab.click("Replace question 2 with the open sketch")
  expect part_answers(tab) == "$15"
  view_version(tab, 2, "B")
  fresh = open_tab("/", browser: "colleague")
  enter(fresh, "Tax per unit", "3")
  fresh.click("Add to exam")
  show_exam(fresh)
  pick_versions(fresh, "Two")
  fresh.click("Version B")
  expect tab.texts(css(".choice label")) == fresh.texts(css(".choice label"))
  tab.click("Undo")
  expect tab.texts(css(".choice label")) == picked
}

test "one press on each example's version C finds another figure" {
  set_time_limit(5m)
  tab = open_exam(exam_of(examples.all()))
  pick_versions(tab, "Three")
  for number in 1..=8 {
    view_version(tab, number, "C")
    before = part_answers(tab)
    swap(tab)
    expect part_answers(tab) != before
  }

  for file in saved_files(tab) {
    expect read_document(file.text()).sections.count(it => it.contains("Total: 91 marks")) == 3
  }
}

test "there's no button on version A, or on a version that wasn't found" {
  set_time_limit(120s)
  tab = open_exam(exam_of([example("coffee"), level()]))
  expect not tab.is_visible("Try another")
  pick_versions(tab, "Two")
  expect not tab.is_visible("Try another")
  tab.click("Version B")
  expect tab.is_visible("Try another")
  view_question(tab, 2)
  expect tab.is_visible("No version B of this question was found.")
  expect not tab.is_visible("Try another")
}

test "while it looks, neither file is saved, and what she changes meanwhile is kept" {
  set_time_limit(120s)
  tab = open_at_rent_c()
  tab.click("Try another")
  expect tab.has_text(css(".progress"), "Looking for another figure")
  tab.click("Lost value in the free market")
  tab.click("Move question 2 up")
  view_question(tab, 3)
  expect tab.is_disabled("Save the papers") and tab.is_disabled("Save the keys")
  await_versions(tab)
  expect tab.is_enabled("Save the papers") and tab.is_enabled("Save the keys")
  expect tab.texts(css(".preview h2")) == ["Question 3 (12 marks)"]
  view_version(tab, 1, "C")
  expect part_answers(tab) == "$0 | {second_rent_c}"
  tab.click("Undo")
  expect part_answers(tab) == "$0 | {first_rent_c}"
}

test "marks that she's typing when a figure arrives aren't lost" {
  set_time_limit(120s)
  tab = open_at_rent_c()
  tab.click("Try another")
  tab.type("Marks for Lost value with the policy", "7")
  expect part_answers(tab) == first_rent_c
  await_versions(tab)
  tab.press("enter")
  expect part_answers(tab) == second_rent_c and exam_marks(tab) == "40 marks"
}

test "a question takes one press at a time, and presses on others wait their turn" {
  set_time_limit(120s)
  tab = open_at_rent_c()
  before = [1, 2, 3].map(number => answers_by_version(tab, number))
  for number in [2, 1] {
    view_question(tab, number)
    tab.click("Try another")
    expect tab.attribute("Try another", "aria-disabled") == "true"
    tab.press("enter")
  }

  after = [1, 2, 3].map(number => answers_by_version(tab, number))
  expect after[0][2] != before[0][2] and after[1][2] == second_rent_c and after[2] == before[2]
  tab.click("Undo")
  tab.click("Undo")
  expect [1, 2, 3].map(number => answers_by_version(tab, number)) == before
}

test "a search is dropped if its question or version goes, or at Undo, and isn't taken up again" {
  set_time_limit(5m)
  steps: List<Text> = each(
    ["Remove question 2", "Undo"],
    ["Replace question 2 with the open sketch", "Undo"],
    ["Two", "Three"],
    ["Undo", "Redo"],
  )

  tab = open_at_rent_c()
  tab.click("Lost value in the free market")
  before = saved_files(tab)
  tab.click("Try another")
  tab.click(steps[0])
  if each(true, false) { await_versions(tab) }
  tab.click(steps[1])
  wait(1m)
  expect saved_files(tab) == before
}

test "a late figure doesn't land in a link's exam, or bring back one that was forgotten" {
  set_time_limit(120s)
  tab = open_at_rent_c()
  var linked = three_questions()
  linked.set_version_count(3)
  linked.retitle("Final")
  tab.click("Try another")
  if each(true, false) {
    tab.visit(link_to(linked))
    wait(1m)
    expect tab.stored(:local, "exam") == json.encode(linked)
  } else {
    tab.store(:local, "exam", none, is_heard: each(true, false))
    wait(1m)
    expect tab.stored(:local, "exam") is none and tab.count(css(".spinner, .question")) == 0
  }
}

test "two tabs that press at once end with the same exam" {
  set_time_limit(120s)
  (first, second) = (open_at_rent_c(), open_tab("/"))
  show_exam(second)
  (number, letter) = each((1, "C"), (2, "B"), (2, "C"))
  view_version(second, number, letter)
  before = part_answers(second)
  first.click("Try another")
  second.click("Try another")
  await_versions(first)
  expect saved_files(second) == saved_files(first) and part_answers(first) == second_rent_c

  // A press on the same question is dropped, since the versions that it had to fit have changed.
  expect (part_answers(second) == before) == (letter == "B")
}

test "a picked figure, and those passed over, outlast a reload and go in the link" {
  set_time_limit(120s)
  tab = open_at_rent_c()
  swap(tab)
  files = saved_files(tab)
  other = open_tab(copy_exam_link(tab), browser: "colleague")
  tab.reload()
  show_exam(tab)
  for reopened in [tab, other] {
    expect saved_files(reopened) == files
    view_version(reopened, 2, "C")
    swap(reopened)
    expect not [first_rent_c, second_rent_c].has(part_answers(reopened))
  }
}

test "a B that's swapped while two versions are picked leaves C as it was" {
  set_time_limit(120s)
  tab = open_exam(three_questions())
  pick_versions(tab, "Two")
  view_version(tab, 2, "B")
  swap(tab)
  picked = part_answers(tab)
  pick_versions(tab, "Three")
  expect answers_by_version(tab, 2)[1..] == [picked, first_rent_c]
}

test "if no more can be found, the page says so, and the figure stays" {
  set_time_limit(5m)
  var worn = exam_of([example("Rent")])
  worn.set_version_count(3)
  searched = samples.versions_found(worn)
  for _ in 0..21 { samples.try_another(edit worn, 0, :c, searched) }
  tab = open_exam(worn)
  view_version(tab, 1, "C")
  before = saved_files(tab)
  swap(tab)
  expect has_message(tab, "No other figure was found for version C of question 1")
  expect saved_files(tab) == before and tab.is_disabled("Undo")
}

test "the button keeps the focus, and neither covers the figure nor moves it" {
  set_time_limit(120s)
  tab = open_at_rent_c()
  tab.resize(each(360, 1000, 1280), 3000)
  (figure, button) = (tab.bounding_box(css(".key-figure > svg")), tab.bounding_box("Try another"))
  expect button.x >= figure.x + figure.width or button.y >= figure.y + figure.height
  tab.press_in("Try another", "enter")
  await_versions(tab)
  expect part_answers(tab) == second_rent_c and tab.is_focused("Try another")
  tab.click("Version A")
  expect tab.bounding_box(css(".key-figure > svg")) == figure
}

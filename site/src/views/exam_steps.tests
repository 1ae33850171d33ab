// Steps and readings that the exam's page tests share.
import json
import test_tabs { BrowserTab, TestFile, becomes_true, css, open_blank_tab }
import ../rules/exam { Exam }
import ../rules/exam_link
import ./steps { copied_link, enter }

pub fn show_exam(tab: BrowserTab) { tab.click(css("[role=tab]", showing: "Exam")) }

// Opens the page at its Exam tab, with this exam saved.
pub fn open_exam(exam: Exam) -> BrowserTab {
  tab = open_blank_tab()
  tab.store(:local, "exam", json.encode(exam))
  tab.visit("/")
  show_exam(tab)
  tab
}

pub const coffee = "The market for coffee (tax of $6)"
pub const rent = "Rent control (price ceiling of $800)"
pub const bread = "A generous cap on bread (price ceiling of $7)"

pub fn questions(tab: BrowserTab) -> List<Text> { tab.texts(css(".question .name")) }

pub fn expect_questions(tab: BrowserTab, names: [Text]) {
  expect questions(tab) == List.filled_by(names.size, i => "{i + 1}. {names[i]}")
}

pub fn sizes(tab: BrowserTab) -> List<Text> { tab.texts(css(".question .size")) }

pub fn exam_marks(tab: BrowserTab) -> Text { tab.texts(css(".exam-marks")).join("") }

pub fn has_message(tab: BrowserTab, words: Str) -> Bool {
  tab.count(css(".toast"), showing: words) > 0
}

pub fn view_question(tab: BrowserTab, number: Int) {
  tab.click(css(".questions li:nth-child({number}) .name"))
}

pub fn part_answers(tab: BrowserTab) -> Text { tab.texts(css(".part-answer strong")).join(" | ") }

// For coffee, asks only three blanks, which are ticked in the reverse of their order.
pub fn choose_three_parts(tab: BrowserTab) {
  tab.click("Price buyers pay as a change")
  for row in [
    "Quantity traded", "Price buyers pay", "Price sellers keep", "Buyers' gains", "Sellers' gains",
    "Net revenue",
  ] {
    tab.click("{row} with the policy")
  }

  enter(tab, "Marks for Lost value with the policy", "4")
  tab.click("Buyers' gains in the free market")
  enter(tab, "Marks for Buyers' gains in the free market", "3")
}

pub fn pick_versions(tab: BrowserTab, count: Str) {
  tab.click(count)
  await_versions(tab)
}

pub fn await_versions(tab: BrowserTab) {
  expect becomes_true(60s, () => tab.count(css(".spinner")) == 0)
}

// Saves the papers, and then the keys.
pub fn saved_files(tab: BrowserTab) -> List<TestFile> {
  await_versions(tab)
  before = tab.downloads().size
  tab.click("Save the papers")
  tab.click("Save the keys")
  expect becomes_true(10s, () => tab.downloads().size == before + 2)
  tab.downloads()[before..]
}

pub fn copy_exam_link(tab: BrowserTab) -> Text {
  tab.click("Copy a link to this exam")
  copied_link(tab)
}

pub fn answers_by_version(tab: BrowserTab, number: Int) -> List<Text> {
  await_versions(tab)
  view_question(tab, number)
  ["A", "B", "C"].map(letter => {
    tab.click("Version {letter}")
    part_answers(tab)
  })
}

pub fn link_to(linked: Exam) -> Text { "/#{exam_link.write(linked)}" }

pub fn listed(tab: BrowserTab) -> List<Text> { tab.texts(css(".earlier-exams .title")) }

// Copying and opening links in the page. Their text is tested beside its writers, in rules/.
import test_tabs { css, open_tab }
import ./rules/examples
import ./rules/link
import ./rules/samples { exam_of, example, textbook, three_questions, titled }
import ./views/exam_steps {
  bread, coffee, copy_exam_link, expect_questions, has_message, link_to, listed, open_exam,
  pick_versions, rent, saved_files, show_exam,
}
import ./views/steps { copied_link, export, legend, opening_legend, policy_tag }

with test_tabs

test "a copied link opens the same sketch in another browser" {
  tab = open_tab("/")
  tab.click("Floor")
  export(tab, "Copy a link to this sketch")
  other = open_tab(copied_link(tab), browser: "colleague")
  expect policy_tag(other) == "Floor $10" and legend(other) == legend(tab)
}

test "a sketch's link opens once, and can be undone" {
  tab = open_tab("/#{link.write(textbook(:subsidy, 300))}")
  expect legend(tab) == "$360 $180 −$180 $15"
  tab.click("Undo")
  tab.reload()
  expect legend(tab) == opening_legend
}

test "a sketch's link that was cut short changes nothing, and says why" {
  tab = open_tab("/#{link.write(textbook(:subsidy, 300)).first_bytes(99)}")
  expect legend(tab) == opening_legend and tab.has_text(css(".toast"), "damaged")
}

test "an exam's link gives the same files in another browser" {
  set_time_limit(5m)
  tab = open_exam(exam_of(examples.all()))
  tab.type("Exam title", "Midterm")
  tab.click("Total as a change")
  pick_versions(tab, "Three")
  other = open_tab(copy_exam_link(tab), browser: "colleague")
  expect saved_files(other) == saved_files(tab) and other.address() == "/"
}

test "an exam's link replaces the exam and not the sketch, and can be undone" {
  address = copy_exam_link(open_exam(exam_of([example("Rent")])))
  tab = open_exam(three_questions())
  tab.visit(address)
  expect_questions(tab, [rent])
  expect tab.has_text(css(".open-sketch"), coffee)
  tab.click("Undo")
  tab.reload()
  show_exam(tab)
  expect_questions(tab, [coffee, rent, bread])
}

test "an exam's link with its second half cut off is refused, and the exam stays" {
  address = copy_exam_link(open_exam(exam_of(examples.all())))
  tab = open_exam(three_questions())
  tab.visit(address.first_bytes(address.size / 2))
  expect has_message(tab, "That link is damaged")
  show_exam(tab)
  expect_questions(tab, [coffee, rent, bread])
}

test "an exam's link lists no empty exam, and only shows the Exam tab if it's already open" {
  tab = open_tab(link_to(titled("First")))
  expect has_message(tab, "This is the link's exam. Undo brings back the one before.")
  expect listed(tab) == []
  tab.reload()
  tab.visit(link_to(titled("First")))
  expect tab.value("Exam title") == "First" and tab.count(css(".toast")) == 0
  expect listed(tab) == [] and tab.is_disabled("Undo")
}

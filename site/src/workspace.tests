import json
import test_tabs { BrowserTab, css, open_tab }
import ./rules/samples { textbook }
import ./views/steps { enter, legend, open_example, opening_legend, policy_tag }

with test_tabs

test "a change outlasts a reload, and so does undoing it" {
  tab = open_tab("/")
  tab.click("Quota")
  tab.click("Floor")
  tab.click("Undo")
  tab.reload()
  expect policy_tag(tab) == "Quota 30 units"
}

test "two tabs show one sketch, and neither can undo the other's work" {
  (first, second) = (open_tab("/"), open_tab("/"))
  first.click("Quota")
  first.type("Slide the amount", "10")
  second.click("Ceiling")
  expect policy_tag(first) == "Ceiling $6" and first.is_disabled("Undo")
}

test "the page works if what was saved is damaged, or nothing can be saved" {
  tab = open_tab("/")
  tab.store(:local, "sketch", `{"demand":7}`)
  tab.reload()
  expect legend(tab) == opening_legend
  tab.set_storage_full(true)
  tab.click("Quota")
  expect policy_tag(tab) == "Quota 30 units"
}

test "a saved sketch that was edited opens only if it keeps the rules" {
  (old_text, new_text, opened) = each(
    (`"amount":30`, `"amount":100`, "Quota 100 units: not binding"),
    (`"amount":30`, `"amount":101`, "Tax $6"),
    (`"row":15}`, `"row":20}`, "Tax $6"),
  )

  tab = open_tab("/")
  tab.click("Quota")
  kept = tab.stored(:local, "sketch") else ""
  expect kept.contains(old_text)
  tab.store(:local, "sketch", kept.replace(old_text, new_text))
  tab.reload()
  expect policy_tag(tab) == opened
}

test "a sketch outlasts a look at a link in another tab" {
  tab = open_tab("/")
  tab.click("Quota")
  open_tab("/#{link.write(textbook(:subsidy, 300))}").close()
  open_example(tab, "The market for coffee (quota of 30 units)")
  expect policy_tag(tab) == "Quota 30 units"
}

type Step = draw | open_example | follow_link | look_at_link_elsewhere | reopen_first | reload

test "whatever is opened over her sketches, each can be had back as it was left" {
  set_time_limit(5m)
  steps: List<Step> = [
    :draw,
    Step.all[each(0..Step.all.size)],
    :draw,
    Step.all[each(0..Step.all.size)],
  ]
  (tab, address) = (open_tab("/"), "/#{link.write(textbook(:subsidy, 300))}")

  // What was saved for each title. A sketch that's drawn on becomes the new one.
  var hers = Map<Text, Text?>()
  for i, step in steps {
    match step {
      :draw => {
        _ = hers.swap_remove(tab.texts(css(".title")).join(""))
        tab.click("Labels and scales")
        tab.type("Title", "Figure {i}")
        tab.press("escape")
        hers["Figure {i}"] = tab.stored(:local, "sketch")
      }
      :open_example => open_example(tab, "Rent control")
      :follow_link => tab.visit(address)
      :look_at_link_elsewhere => open_tab(address).close()
      :reopen_first => if hers.size > 1 {
        open_example(tab, hers.keys().min() else panic("there are two"))
      }
      :reload => tab.reload()
    }
  }

  open_example(tab, "A minimum wage")
  tab.reload()
  for title, kept in hers {
    open_example(tab, title)
    expect tab.stored(:local, "sketch") == kept
  }
}

test "the 20 newest earlier sketches are listed, once each, and no untouched example is" {
  set_time_limit(120s)
  tab = open_tab("/")
  for units in List.filled_by(22, i => i + 2) + [5] {
    tab.visit("/#{link.write(textbook(:quota, units))}")
  }

  open_example(tab, "Rent control")
  open_example(tab, "A minimum wage")
  tab.click("Examples")
  newest = [5] + List.filled_by(18, i => 23 - i) + [4]
  expect tab.texts(css(".earlier button")) == newest.map(it => "Untitled (quota of {it} units)")
}

test "an earlier sketch with a long title fits a phone's menu" {
  set_time_limit(120s)
  tab = open_tab("/")
  tab.resize(360, 740)
  tab.click("Labels and scales")
  tab.type("Title", "A long title ".repeat(6))
  tab.press("escape")
  open_example(tab, "Rent control")
  tab.click("Examples")
  expect tab.bounding_box(css(".earlier button")).width <= 360.0
}

fn forget(tab: BrowserTab) {
  tab.click("Examples")
  tab.click("Forget these sketches")
}

fn listed(tab: BrowserTab) -> List<Text> {
  tab.click("Examples")
  items = tab.texts(css("[role=menuitem]"))
  tab.press("escape")
  items[examples.all().size..]
}

test "forgotten sketches are gone from every tab, for good, and the open one stays" {
  tabs = [open_tab("/"), open_tab("/")]
  enter(tabs[0], "Tax per unit", "3")
  open_example(tabs[0], "Rent control")
  tabs[0].click("Floor")
  tabs[0].click("Undo")
  expect listed(tabs[1]) == ["The market for coffee (tax of $3)", "Forget these sketches"]

  forget(tabs[each(0, 1)])
  for tab in tabs { expect tab.is_disabled("Undo") and tab.is_disabled("Redo") }
  for is_reloaded in [false, true] {
    for tab in tabs {
      if is_reloaded { tab.reload() }
      expect listed(tab) == []
      expect tab.texts(css(".title")) == ["Rent control"] and policy_tag(tab) == "Ceiling $800"
    }
  }

  tabs[1].click("Free")
  open_example(tabs[1], "A minimum wage")
  expect listed(tabs[0]) == ["Rent control (free market)", "Forget these sketches"]
  expect tabs[1].is_enabled("Undo")
}

test "no copy of a forgotten sketch is left in storage, even from a damaged list" {
  tab = open_tab("/")
  tab.store(:local, "earlier", `[{"title":"An exam on coffee"`)
  tab.click("Quota")
  open_example(tab, "Rent control")
  expect tab.stored_keys(:local).count(key => (tab.stored(:local, key) else "").contains("coffee"))
    == 2
  forget(tab)
  for key in tab.stored_keys(:local) {
    expect not (tab.stored(:local, key) else "").contains("coffee")
  }
}

test "a full list can be forgotten on a short screen" {
  set_time_limit(120s)
  tab = open_tab("/")
  tab.resize(1366, 600)
  tab.store(:local, "earlier", json.encode(List.filled_by(20, units => textbook(:quota, units))))
  tab.click("Examples")
  tab.press("end")
  item = tab.bounding_box("Forget these sketches")
  expect 0.0 <= item.y and item.y + item.height <= 600.0
  tab.press("enter")
  expect listed(tab) == []
}

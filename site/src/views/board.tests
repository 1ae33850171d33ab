import json
import test_tabs { BrowserTab, css, open_blank_tab, open_tab }
import ../rules/examples
import ../rules/policy { Kind }
import ../rules/solution { Solution }
import ./steps { enter, free_legend, legend, opening_legend, policy_tag }

with test_tabs

// Where a point of the grid is in the figure's viewBox.
fn place(column: Int, row: Int) -> (F64, F64) { (F64(100 + 30 * column), F64(510 - 21 * row)) }

fn point(tab: BrowserTab, column: Int, row: Int) {
  (x, y) = place(column, row)
  tab.point_at(css(".board"), x, y)
}

fn hold(tab: BrowserTab, from: (Int, Int), to: (Int, Int)) {
  point(tab, from.0, from.1)
  tab.pointer_down()
  point(tab, to.0, to.1)
}

test "answers follow a corner as it's dragged, and the whole drag is one step" {
  tab = open_tab("/")
  hold(tab, (0, 19), (0, 17))
  expect legend(tab) == "$82.50 $45 $180 $60"
  point(tab, -2, 3)
  tab.pointer_up()
  expect tab.is_focused("Demand corner at 0 units, $15")
  expect legend(tab) == "$67.50 $45 $180 $60"
  point(tab, 0, 18)
  expect legend(tab) == "$67.50 $45 $180 $60"
  tab.click("Undo")
  expect legend(tab) == opening_legend and tab.is_disabled("Undo")
}

test "pulling a line bends it, and a double click straightens it again" {
  tab = open_tab("/")
  hold(tab, (2, 4), (4, 3))
  tab.pointer_up()
  expect tab.count(css("[d='M100.00,447.00 220.00,447.00 520.00,300.00 700.00,153.00']")) == 1
  tab.double_click(css(".board"))
  expect tab.count(css(".corner")) == 6 and legend(tab) == opening_legend
}

test "the wedge slides from a tax, through the free market, to a subsidy" {
  tab = open_tab("/")
  hold(tab, (6, 9), (8, 9))
  expect policy_tag(tab) == "Tax $3"
  point(tab, 10, 8)
  expect legend(tab) == free_legend
  point(tab, 14, 7)
  tab.pointer_up()
  expect policy_tag(tab) == "Subsidy $6" and tab.value("Subsidy per unit") == "6.00"
}

test "a drag works straight after the slider, or a half-entered amount" {
  set_time_limit(120s)
  (field, text) = each(("Slide the amount", "300"), ("Tax per unit", "3"))
  tab = open_tab("/")
  tab.type(field, text)
  hold(tab, (0, 19), (0, 17))
  tab.pointer_up()
  expect legend(tab) == "$152.50 $80 $120 $15"
  tab.click("Undo")
  expect legend(tab) == "$167.50 $80 $120 $15"
}

test "Escape or Undo in the middle of a drag puts it back, and ends it" {
  tab = open_tab("/")
  hold(tab, (2, 4), (4, 3))
  expect legend(tab) != opening_legend
  tab.press(each("escape", "ctrl+z"))
  point(tab, 6, 3)
  tab.pointer_up()
  expect legend(tab) == opening_legend and tab.is_disabled("Undo")
}

test "a second finger is ignored, and an interrupted touch changes nothing" {
  tab = open_tab("/")
  (start, end, other) = (place(0, 19), place(0, 17), place(0, 3))
  tab.finger_down(css(".board"), start.0, start.1)
  tab.finger_down(css(".board"), other.0, other.1, finger: 2)
  tab.finger_move(css(".board"), end.0, end.1)
  tab.finger_move(css(".board"), other.0, other.1 - 40.0, finger: 2)
  tab.finger_up(finger: 2)
  expect legend(tab) == "$82.50 $45 $180 $60"
  tab.cancel_touch()
  expect legend(tab) == opening_legend and tab.is_disabled("Undo")
}

test "the keyboard adds, moves and removes a corner" {
  tab = open_tab("/")
  tab.press_in("Bend supply after corner 2", "enter")
  tab.press("up")
  tab.press("left")
  expect tab.is_focused("Supply corner at 80 units, $15")
  tab.press("down")
  tab.press("right")
  expect tab.is_focused("Supply corner at 85 units, $14")
  tab.press("delete")
  expect tab.count(css(".corner")) == 6
}

test "only a corner between the ends can be removed" {
  tab = open_tab("/")
  tab.focus("Demand corner at 0 units, $19")
  tab.press("delete")
  expect not tab.is_visible("Remove corner") and legend(tab) == opening_legend
  tab.focus("Demand corner at 15 units, $15")
  tab.click("Remove corner")
  expect tab.count(css(".corner")) == 5
}

test "a curve with eight corners says why it won't bend again" {
  tab = open_tab("/")
  for column in [5, 8, 12, 14, 16, 17] {
    hold(tab, (column, 18 - column), (column, 19 - column))
    point(tab, column, 18 - column)
    tab.pointer_up()
  }

  expect tab.count(css(".handles-demand .corner")) == 8 and legend(tab) == opening_legend
  expect tab.has_text(css(".toast"), "A curve can have 8 corners.")
}

// Presses at a point of the viewBox, moves by some pixels of the screen, and lets go.
fn press_and_slip(tab: BrowserTab, at: Point, right: F64, down: F64) {
  pixel = frame.width / tab.bounding_box(css(".board")).width
  tab.point_at(css(".board"), at.x, at.y)
  tab.pointer_down()
  tab.point_at(css(".board"), at.x + right * pixel, at.y + down * pixel)
  tab.pointer_up()
}

// This is 25 units and $5.50, which is between two gridlines.
const on_supply = Point { x: 250.0, y: 394.5 }

test "a click on a line changes nothing, and a pull from there adds a corner in one step" {
  set_time_limit(120s)
  tab = open_tab("/")
  press_and_slip(tab, on_supply, 1.0, 0.0)
  expect legend(tab) == opening_legend
  expect tab.count(css(".corner")) == 6 and tab.is_disabled("Undo")

  tab.pointer_down()
  point(tab, 5, 4)
  tab.pointer_up()
  expect tab.count(css(".corner")) == 7 and tab.is_focused("Supply corner at 25 units, $4")
  tab.click("Undo")
  expect legend(tab) == opening_legend and tab.is_disabled("Undo")
}

// Places along each piece of the curves and along the policy's line, apart from the + marks.
fn places_on_lines(solution: Solution) -> List<Point> {
  var lines: List<(Point, Point)> = [policy_marks.ends(solution)], pluses = List<Point>()
  for curve in [solution.sketch.demand, solution.sketch.supply] {
    for i in 1..curve.corners.size {
      lines.push((corner_point(curve.corners[i - 1]), corner_point(curve.corners[i])))
      if handles.bend_point(solution, curve, i) is some(plus) { pluses.push(plus) }
    }
  }

  lines
    .flat_map(((from, to)) => [0.0, 0.23, 0.5, 0.81].map(share => from.toward(to, share)))
    .filter(at => pluses.all(plus => plus.distance_to(at) > 12.0))
}

test "no press that moves under four pixels changes anything, on any line or size of screen" {
  set_time_limit(5m)

  // These amounts are between the steps that a drag would take them to.
  (kind, amount) = each((Kind.tax, 625), (Kind.ceiling, 625), (Kind.quota, 32))
  sketch = examples.coffee().with_policy(kind, amount)
  tab = open_blank_tab()
  tab.resize(each(1366, 400), 800)
  tab.store(:local, "sketch", json.encode(sketch))
  tab.visit("/")
  for i, at in places_on_lines(sketch.solve()) {
    press_and_slip(tab, at, 3.9 * F64(i).cos(), 3.9 * F64(i).sin())
    expect tab.is_disabled("Undo") and tab.stored(:local, "sketch") == json.encode(sketch)
  }
}

test "a press that moves four pixels is a pull, on any size of screen" {
  set_time_limit(120s)
  tab = open_tab("/")
  tab.resize(each(1920, 400), 1200)
  press_and_slip(tab, on_supply, 0.0, 4.1)
  expect tab.count(css(".corner")) == 7
}

test "a click on a + adds its corner in one step, even where a limit's line crosses it" {
  set_time_limit(120s)
  tab = open_tab("/")
  tab.click("Floor")
  enter(tab, "Lowest legal price", each("10", "13.50"))
  press_and_slip(tab, Point { x: 606.0, y: 226.5 }, 1.0, 0.0)
  expect tab.count(css(".corner")) == 7 and tab.is_focused("Supply corner at 85 units, $14")
  tab.click("Undo")
  expect tab.count(css(".corner")) == 6
  tab.click("Bend supply after corner 2")
  expect tab.count(css(".corner")) == 7
}

test "Escape or Undo cancels a press on a +" {
  set_time_limit(120s)
  tab = open_tab("/")
  tab.hover("Bend supply after corner 2")
  tab.pointer_down()
  tab.press(each("escape", "ctrl+z"))
  tab.pointer_up()
  expect tab.count(css(".corner")) == 6 and tab.is_disabled("Undo")
}

test "a click on a corner selects it" {
  set_time_limit(120s)
  tab = open_tab("/")
  press_and_slip(tab, Point { x: 200.0, y: 195.0 }, 1.0, 0.0)
  expect tab.is_focused("Demand corner at 15 units, $15") and tab.is_disabled("Undo")
}

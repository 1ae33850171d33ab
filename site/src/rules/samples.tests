// Short ways for tests to write curves and markets, and to generate them.
import ./curve { Curve, Side, max_corners }
import ./exam { Exam, Press }
import ./examples
import ./grid { Axes, Corner, Gridline, Units, squares }
import ./market { Market, Trade }
import ./money { Cents, from_cents }
import ./policy { Kind, Policy }
import ./sketch { Sketch }
import ./version_search
import ./versions { Version, Versions }

pub fn corners(points: [(Gridline, Gridline)]) -> List<Corner> {
  points.map(((column, row)) => Corner { column, row })
}

pub fn demand(points: [(Gridline, Gridline)]) -> Curve {
  Curve.through(:demand, corners(points)) else panic("that isn't a demand curve")
}

pub fn supply(points: [(Gridline, Gridline)]) -> Curve {
  Curve.through(:supply, corners(points)) else panic("that isn't a supply curve")
}

// A test that takes one of these can get any curve that the page allows. An end that isn't at the
// side of the paper is at its top or bottom.
pub data AnyCurve {
  first: Corner,
  bends: List<Corner>,
  last: Corner,
  starts_at_side: Bool,
  ends_at_side: Bool,
}

// Puts the columns and the rows in order, and then pushes each end out to its edge.
pub fn AnyCurve.curve(self, side: Side) -> Curve {
  points = [@first] + @bends[..min(@bends.size, max_corners - 2)] + [@last]
  var columns = points.map(it => it.column).sorted()
  var rows = points.map(it => it.row).sorted()
  if side == :demand { rows.reverse() }
  end = points.size - 1
  if @starts_at_side { columns[0] = 0 } else { rows[0] = side.first_row }
  if @ends_at_side { columns[end] = squares } else { rows[end] = side.last_row }

  var path = List<Corner>()
  for i, column in columns {
    corner = Corner { column, row: rows[i] }
    if not path.has(corner) { path.push(corner) }
  }

  // Both ends can land on the same corner of the paper.
  if path.size == 1 { return textbook(:free, 0).curve(side) }
  Curve.through(side, path) else panic("sorted corners make a curve")
}

test "a generated curve can start and end on either of the edges that it may" {
  wanted = each(
    demand([(0, 18), (20, 4)]),
    demand([(0, 18), (3, 9), (12, 0)]),
    demand([(5, 20), (20, 4)]),
    demand([(7, 20), (7, 0)]),
    supply([(0, 3), (20, 13)]),
    supply([(0, 3), (9, 5), (14, 20)]),
    supply([(4, 0), (20, 13)]),
    supply([(4, 0), (5, 1), (5, 3), (8, 3), (9, 9), (11, 10), (12, 19), (16, 20)]),
  )

  generated = AnyCurve {
    first: wanted.corners[0],
    bends: wanted.corners[1..wanted.corners.size - 1],
    last: wanted.last_corner(),
    starts_at_side: wanted.corners[0].column == 0,
    ends_at_side: wanted.last_corner().column == squares,
  }

  expect generated.curve(wanted.side) == wanted
}

// Demand is P = 18 - Q/5 and supply is P = 3 + Q/10, so they cross at 50 units and $8.
pub fn textbook(kind: Kind, amount: Int) -> Sketch {
  Sketch(demand([(0, 18), (18, 0)]), supply([(0, 3), (20, 13)])).with_policy(kind, amount)
}

// At 40 units, demand drops from $17 to $13 and supply jumps from $3 to $6. They go on to cross at
// 68 units and $10.20.
pub fn stepped(kind: Kind, amount: Int) -> Sketch {
  Sketch(demand([(0, 19), (8, 17), (8, 13), (20, 7)]), supply([(0, 1), (8, 3), (8, 6), (20, 15)]))
    .with_policy(kind, amount)
}

// These curves give sums such as +$21,746.66¹⁶/₁₉.
pub fn long_sums(kind: Kind, amount: Int) -> Sketch {
  axes = Axes { quantity: :to_200, price: :to_2000 }
  Sketch(demand([(0, 20), (19, 0)]), supply([(0, 4), (17, 20)]), axes: axes)
    .with_policy(kind, amount)
}

pub fn textbook_market() -> Market { textbook(:free, 0).market() }

pub fn trade(quantity: Units, buyers_pay: Cents, sellers_get: Cents) -> Trade {
  Trade { quantity, buyers_pay: from_cents(buyers_pay), sellers_get: from_cents(sellers_get) }
}

// A test that takes one of these gets a sketch of any shape, with its policy anywhere on the paper.
pub data AnySketch {
  demand: AnyCurve,
  supply: AnyCurve,
  axes: Axes,
  kind: Kind,
  reach: u8,
  is_auctioned: Bool,
}

pub fn AnySketch.sketch(self) -> Sketch {
  free = Sketch(@demand.curve(:demand), @supply.curve(:supply), axes: @axes)
  free.with_policy(@kind, @kind.max_amount(@axes) * @reach / 255).with_auction(@is_auctioned)
}

pub fn example(title: Str) -> Sketch {
  examples.all().first_where(it => it.wording.title.contains(title)) else panic("no such example")
}

// It's ready, but 100 units would trade in any version of it.
pub fn level() -> Sketch {
  Sketch(demand([(0, 10), (20, 10)]), supply([(0, 10), (20, 10)]))
}

pub fn exam_of(sketches: [Sketch]) -> Exam {
  var built = Exam()
  for sketch in sketches {
    built.add(sketch) catch _ { panic("that can't go in an exam") }
  }

  built
}

pub fn three_questions() -> Exam {
  exam_of([example("coffee"), example("Rent"), example("bread")])
}

pub fn versions_found(exam: Exam) -> List<Versions> {
  exam.questions.map(question => version_search.find(question.sketch))
}

// A press on the question at that position, and the figure that answers it.
pub fn press_on(exam: Exam, at: Size, version: Version, found: [Versions]) -> (Press, Sketch) {
  question = exam.questions[at]
  current = question.versions_in(found) else panic("it hasn't been searched")
  sketch = version_search.find_another(current, version) else panic("there's no other figure")
  (Press { id: question.id, version, versions: current }, sketch)
}

pub fn try_another(edit exam: Exam, at: Size, version: Version, found: [Versions]) {
  (press, sketch) = press_on(exam, at, version, found)
  exam.swap(press, sketch, found)
}

pub fn titled(title: Str) -> Exam {
  var built = exam_of([example("Rent")])
  built.retitle(title)
  built
}

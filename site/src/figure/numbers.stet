// The numbers along the axes, and the dashed guides that lead to those that matter.
import ../rules/grid { Units, squares }
import ../rules/money { Price }
import ../rules/solution { Solution }
import ./frame { point_at, x_of, y_of }
import ./marks { Label, Mark, Outline, Point, faint_ink, ink, line }

pub fn guides(solution: Solution) -> List<Mark> {
  (market, free, trade) = (solution.market, solution.free.trade, solution.outcome.trade)
  prices = solution.marked_prices()
  var across = prices.map(price => (trade.quantity, price))
  var down = List<(Units, Price)>()
  if prices.last() is some(highest) { down.push((trade.quantity, highest)) }
  if solution.wished_quantity() is some(wished) { down.push((wished, trade.buyers_pay)) }
  if free.quantity > 0 and free != trade {
    across.push((free.quantity, free.buyers_pay))

    // Under a subsidy this stops at the buyers' price, so that it doesn't cut an area in two.
    down.push(
      (
        free.quantity,
        if trade.quantity > free.quantity { trade.buyers_pay } else { free.buyers_pay },
      )
    )
  }

  var path = ""
  for (quantity, price) in across {
    path.add(line([point_at(market, 0, price), point_at(market, quantity, price)]))
  }

  for (quantity, price) in down {
    path.add(line([point_at(market, quantity, 0), point_at(market, quantity, price)]))
  }

  [:outline(Outline { name: "guides", path, stroke: ink, dashes: "4 3" })]
}

// `position` is how far along its axis a number is.
data Number { text: Text, position: F64, is_key: Bool = false }

pub fn on_axes(solution: Solution) -> List<Mark> {
  (market, axes) = (solution.market, solution.sketch.axes)
  var prices = key_prices(solution)
    .map(it => Number { text: solution.write(it), position: y_of(market, it), is_key: true })
  var quantities = key_quantities(solution)
    .map(it => Number { text: "{it}", position: x_of(market, it), is_key: true })
  for at in 0..=squares by 2 {
    prices.push(Number {
      text: solution.write(axes.price_at(at)),
      position: y_of(market, axes.price_at(at)),
    })

    quantities.push(Number {
      text: "{axes.units_at(at)}",
      position: x_of(market, axes.units_at(at)),
    })
  }

  make_room(prices, 17.0).map(price_label) + make_room(quantities, 27.0).map(quantity_label)
}

fn key_prices(solution: Solution) -> List<Price> {
  var prices = solution.price_lines()
  if solution.free.trade.quantity > 0 { prices.push(solution.free.trade.buyers_pay) }
  Set.of(prices).keys()
}

fn key_quantities(solution: Solution) -> List<Int> {
  policy = solution.sketch.policy
  var quantities: List<Int> = [solution.free.trade.quantity, solution.outcome.trade.quantity]
  if solution.wished_quantity() is some(wished) { quantities.push(wished) }
  if policy.kind == :quota { quantities.push(policy.amount) }
  Set.of(quantities).keys()
}

// Moves the key numbers apart, and leaves out any other that's in their way.
fn make_room(numbers: [Number], gap: F64) -> List<Number> {
  var keys = numbers.filter(it => it.is_key)
  keys.sort_with((a, b) => a.position < b.position)
  for i, position in marks.spread(keys.map(it => it.position), gap) { keys[i].position = position }
  keys + numbers.filter(
    it => not it.is_key and keys.all(key => (key.position - it.position).abs() >= gap)
  )
}

fn price_label(number: Number) -> Mark {
  :label(Label {
    ..number.label(Point { x: frame.left - 13.0, y: number.position + 5.0 }),
    name: if number.is_key { "key-price" } else { "price" },
    anchor: "end",
    size: if number.text.char_count() > 11 { 12 } else { 14 },
  })
}

fn quantity_label(number: Number) -> Mark {
  :label(Label {
    ..number.label(Point { x: number.position, y: frame.bottom + 25.0 }),
    name: if number.is_key { "key-quantity" } else { "quantity" },
  })
}

fn Number.label(self, at: Point) -> Label {
  Label {
    name: "number",
    text: @text,
    at,
    is_bold: @is_key,
    color: if @is_key { ink } else { faint_ink },
  }
}

// Figures to start from.
import ./curve { Curve, Side }
import ./grid { Axes, Corner, Gridline }
import ./sketch { Sketch, Wording }

pub fn all() -> List<Sketch> {
  [coffee(), flu_shots(), rent(), bread(), wages(), taxis(), parking(), tickets()]
}

pub fn coffee() -> Sketch {
  drawn([(0, 19), (3, 15), (18, 0)], [(0, 3), (14, 10), (20, 17)], Axes {})
    .with_wording(worded("The market for coffee", "Price per bag", "Bags per day"))
    .with_policy(:tax, 600)
}

fn flu_shots() -> Sketch {
  drawn([(0, 18), (18, 0)], [(0, 2), (18, 20)], Axes { price: :to_40 })
    .with_wording(worded("A subsidy for flu shots", "Price per shot", "Shots per day"))
    .with_policy(:subsidy, 1600)
}

fn rent() -> Sketch {
  drawn([(0, 20), (20, 0)], [(0, 4), (16, 20)], Axes { quantity: :to_200, price: :to_2000 })
    .with_wording(worded("Rent control", "Monthly rent", "Apartments"))
    .with_policy(:ceiling, 80_000)
}

fn bread() -> Sketch {
  drawn([(0, 17), (17, 0)], [(0, 2), (20, 12)], Axes { quantity: :to_200, price: :to_10 })
    .with_wording(worded("A generous cap on bread", "Price per loaf", "Loaves per day"))
    .with_policy(:ceiling, 700)
}

fn wages() -> Sketch {
  drawn([(0, 19), (19, 0)], [(0, 3), (17, 20)], Axes { quantity: :to_200 })
    .with_wording(worded("A minimum wage", "Hourly wage", "Hours of work"))
    .with_policy(:floor, 1400)
}

fn taxis() -> Sketch {
  drawn([(0, 19), (4, 13), (20, 5)], [(0, 3), (20, 13)], Axes { price: :to_40 })
    .with_wording(worded("A quota on taxi rides", "Fare", "Rides per hour"))
    .with_policy(:quota, 30)
}

fn parking() -> Sketch {
  drawn([(0, 18), (20, 6)], [(10, 0), (10, 20)], Axes { quantity: :to_200 })
    .with_wording(worded("A tax on a fixed supply", "Price per day", "Parking spaces"))
    .with_policy(:tax, 400)
}

fn tickets() -> Sketch {
  drawn(
    [(0, 17), (5, 17), (5, 13), (12, 13), (12, 7), (17, 7), (17, 0)],
    [(0, 3), (4, 3), (4, 6), (8, 6), (8, 10), (15, 10), (15, 20)],
    Axes { quantity: :to_20, price: :to_100 },
  )
    .with_wording(worded("Concert tickets, step by step", "Price per ticket", "Tickets"))
    .with_policy(:tax, 2500)
}

fn drawn(demand: [(Gridline, Gridline)], supply: [(Gridline, Gridline)], axes: Axes) -> Sketch {
  Sketch(curve(:demand, demand), curve(:supply, supply), axes: axes)
}

fn worded(title: Str, price_axis: Str, quantity_axis: Str) -> Wording {
  Wording { title, price_axis, quantity_axis }
}

fn curve(side: Side, points: [(Gridline, Gridline)]) -> Curve {
  corners = points.map(((column, row)) => Corner { column, row })
  Curve.through(side, corners) else panic("an example's corners make a curve")
}

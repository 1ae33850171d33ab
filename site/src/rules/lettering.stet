// Exam figures letter the cells that their lines enclose, so that an answer can be "A + B + C".
import ./grid { Units }
import ./market { Market }
import ./money { Money }
import ./outcome { Share }
import ./schedule { Strip }
import ./shading { Region, is_level_bar, region_of }
import ./solution { Solution }

// One unit, or the part of it between two shares of its width.
pub data Slice { unit: Units, from: F64, to: F64 }

// One slice's part of a cell, given by the areas under its bottom and under its top.
pub data Sliver { slice: Slice, under_bottom: Money, under_top: Money }

pub fn Sliver.area(self) -> Money { @under_top - @under_bottom }

pub fn Sliver.width(self) -> F64 { @slice.to - @slice.from }

// These two are its heights halfway across.
pub fn Sliver.low(self) -> Money { in_ticks(F64(@under_bottom) / @width()) }

pub fn Sliver.high(self) -> Money { in_ticks(F64(@under_top) / @width()) }

fn in_ticks(amount: F64) -> Money { amount.round().to_int() else panic("it's on the paper") }

// What sets a cell apart from its neighbors. Under a subsidy, one cell can be in several shares.
pub data Role { before: List<Share>, after: List<Share>, is_between_prices: Bool }

pub data Cell { letter: Text, role: Role, slivers: List<Sliver> }

pub fn Cell.area(self) -> Money { @slivers.sum(sliver => sliver.area()) }

pub fn cells(solution: Solution) -> List<Cell> {
  market = solution.market
  before = Share.all.map(share => region_of(share, market, solution.free.trade))
  after = Share.all.map(share => region_of(share, market, solution.outcome.trade))
  band = between_price_lines(solution)
  regions = before + after + [band]

  var found = Map<Role, List<Sliver>>()
  for unit in 0..market.size() {
    for sliver in slivers_of(unit, regions, market) {
      role = Role {
        before: Share.all.filter(share => covers(before[Int(share)], sliver, market)),
        after: Share.all.filter(share => covers(after[Int(share)], sliver, market)),
        is_between_prices: covers(band, sliver, market),
      }

      // Part of the band may be outside the curves, where nothing is shaded.
      if role.before.is_empty() and role.after.is_empty() { continue }
      found.get_or_insert(role, []).push(sliver)
    }
  }

  var lettered = List<Cell>()
  for role in found.keys().sorted_by(it => rank(found[it][0])) {
    lettered.push(Cell { letter: "{Char(u8('A' + lettered.size))}", role, slivers: found[role] })
  }

  lettered
}

// Letters go down the cells that start at the axis, and then on to the right, by the nearest unit.
fn rank(first: Sliver) -> (Int, Money) {
  (first.slice.unit + if first.slice.from < 0.5 { 0 } else { 1 }, -first.high())
}

fn between_price_lines(solution: Solution) -> Region {
  prices = solution.price_lines()
  Region {
    top: :price(prices.max() else 0),
    bottom: :price(prices.min() else 0),
    to: solution.outcome.trade.quantity,
  }
}

// Cuts a unit upright wherever two edges cross, and then along each edge of each region.
fn slivers_of(unit: Units, regions: [Region], market: Market) -> List<Sliver> {
  spans = regions
    .filter(it => it.from <= unit < it.to)
    .map(it => (it.top.at(market, unit), it.bottom.at(market, unit)))
  edges = Set.of(spans.flat_map(((top, bottom)) => [top, bottom])).keys()

  // A unit that's shaded as a level bar has no crossings to show.
  is_level = spans.any(((top, bottom)) => is_level_bar(top, bottom))
  cuts = [0.0] + (if is_level { [] } else { crossings(edges) }) + [1.0]
  var slivers = List<Sliver>()
  for cut in 1..cuts.size {
    slice = Slice { unit, from: cuts[cut - 1], to: cuts[cut] }
    areas = edges.map(edge => slice.area_under(edge)).sorted()
    for i in reverse 1..areas.size {
      if areas[i - 1] < areas[i] {
        slivers.push(Sliver { slice, under_bottom: areas[i - 1], under_top: areas[i] })
      }
    }
  }

  slivers
}

// How far across their unit each pair of edges cross, from left to right.
fn crossings(edges: [Strip]) -> List<F64> {
  var found = List<F64>()
  for falling in edges {
    for rising in edges {
      (above, below) = (falling.start - rising.start, rising.end - falling.end)
      if above > 0 and below > 0 { found.push(F64(above) / F64(above + below)) }
    }
  }

  found.sort_with((a, b) => a < b)
  found
}

// Each side is rounded to a tick, so that a unit's slices add up to exactly the whole.
fn Slice.area_under(self, edge: Strip) -> Money { area_up_to(edge, @to) - area_up_to(edge, @from) }

fn area_up_to(edge: Strip, share: F64) -> Money {
  in_ticks(share * (F64(edge.start) + share * F64(edge.middle - edge.start)))
}

fn covers(region: Region, sliver: Sliver, market: Market) -> Bool {
  slice = sliver.slice
  region.from <= slice.unit < region.to
    and slice.area_under(region.bottom.at(market, slice.unit)) <= sliver.under_bottom
    and slice.area_under(region.top.at(market, slice.unit)) >= sliver.under_top
}

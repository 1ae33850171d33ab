// Exam figures letter the cells that their lines enclose, so that an answer can be "A + B + C".
import ./grid { Units }
import ./market { Market }
import ./money { Money, Price }
import ./outcome { Share }
import ./shading { Region, region_of }
import ./solution { Solution }

// One unit's part of a cell.
pub data Sliver { unit: Units, low: Price, high: Price }

// What sets a cell apart from its neighbors. Under a subsidy, one cell can be in several shares.
pub data Role { before: List<Share>, after: List<Share>, is_between_prices: Bool }

pub data Cell { letter: Text, role: Role, slivers: List<Sliver> }

pub fn Cell.area(self) -> Money { @slivers.sum(sliver => sliver.high - sliver.low) }

// Letters go down the units that trade either way, and then on to the right.
pub fn cells(solution: Solution) -> List<Cell> {
  market = solution.market
  before = Share.all.map(share => region_of(share, market, solution.free.trade))
  after = Share.all.map(share => region_of(share, market, solution.outcome.trade))
  band = between_marked_prices(solution)
  regions = before + after + [band]

  var found = Map<Role, List<Sliver>>()
  for unit in 0..market.size() {
    for sliver in slivers_of(unit, regions, market) {
      role = Role {
        before: Share.all.filter(share => covers(before[Int(share)], sliver, market)),
        after: Share.all.filter(share => covers(after[Int(share)], sliver, market)),
        is_between_prices: covers(band, sliver, market),
      }

      found.get_or_insert(role, []).push(sliver)
    }
  }

  var lettered = List<Cell>()
  for role, slivers in found {
    lettered.push(Cell { letter: "{Char(u8('A' + lettered.size))}", role, slivers })
  }

  lettered
}

fn between_marked_prices(solution: Solution) -> Region {
  prices = solution.marked_prices()
  Region {
    top: :price(prices.last() else 0),
    bottom: :price(prices.first() else 0),
    to: solution.outcome.trade.quantity,
  }
}

// Cuts a unit at each edge of each region, from the top down.
fn slivers_of(unit: Units, regions: [Region], market: Market) -> List<Sliver> {
  edges = regions.filter(it => it.from <= unit < it.to).flat_map(it => [it.top, it.bottom])
  heights = edges.map(bound => bound.at(market, unit).middle).sorted()
  var slivers = List<Sliver>()
  for i in reverse 1..heights.size {
    if heights[i - 1] < heights[i] {
      slivers.push(Sliver { unit, low: heights[i - 1], high: heights[i] })
    }
  }

  slivers
}

fn covers(region: Region, sliver: Sliver, market: Market) -> Bool {
  region.from <= sliver.unit < region.to
    and region.bottom.at(market, sliver.unit).middle <= sliver.low
    and region.top.at(market, sliver.unit).middle >= sliver.high
}

import ./samples { AnyCurve, corners, demand, supply }

fn at(column: Gridline, row: Gridline) -> Corner { Corner { column, row } }

fn kinked() -> Curve { demand([(0, 18), (8, 10), (20, 4)]) }

test "corners that rise, turn back, repeat or stop short aren't a demand curve" {
  expect Curve.through(:demand, corners([(0, 5), (20, 6)])) is none
  expect Curve.through(:demand, corners([(0, 9), (8, 7), (7, 6), (20, 0)])) is none
  expect Curve.through(:demand, corners([(0, 9), (0, 9), (20, 0)])) is none
  expect Curve.through(:demand, corners([(0, 9), (19, 1)])) is none
  expect Curve.through(:demand, corners([(1, 9), (20, 1)])) is none
  expect Curve.through(:demand, []) is none
}

test "a corner follows the pointer, and stops level with its neighbors" {
  expect kinked().moved(1, at(5, 7)) == demand([(0, 18), (5, 7), (20, 4)])
  expect kinked().moved(1, at(5, 20)) == demand([(0, 18), (5, 18), (20, 4)])
  expect kinked().moved(1, at(5, 0)) == demand([(0, 18), (5, 4), (20, 4)])
  expect kinked().moved(1, at(20, 0)) is none
}

test "the ends slide round the edge, far enough to stand a curve upright" {
  sloped = supply([(0, 2), (20, 16)])
  expect sloped.moved(0, at(2, 6)) == supply([(0, 6), (20, 16)])
  expect sloped.moved(0, at(9, 1))?.moved(1, at(9, 19)) == supply([(9, 0), (9, 20)])
}

test "a corner can be added and taken out, but an end can't be taken out" {
  bent = demand([(0, 18), (8, 10), (12, 5), (20, 4)])
  expect kinked().bent(2, at(12, 5)) == bent
  expect bent.straightened(2) == kinked()
  expect bent.straightened(each(0, 3, 4)) is none
}

test "a full curve takes no more corners" {
  full = supply([(0, 0), (2, 2), (4, 4), (6, 6), (8, 8), (10, 10), (12, 12), (20, 20)])
  expect full.bent(1, at(1, 1)) is none
}

test "moving a corner leaves the others alone" (
  side: Side,
  generated: AnyCurve,
  pick: u8,
  target: Corner,
) {
  before = generated.curve(side)
  index = pick % before.corners.size
  expect before.moved(index, before.corners[index]) == before
  after = before.moved(index, target) else return
  expect after.corners[..index] == before.corners[..index]
  expect after.corners[index + 1..] == before.corners[index + 1..]
}

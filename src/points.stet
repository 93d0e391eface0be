// Index points as readers see them, to three places.
import ./levels { point }

pub type Points = Decimal(3)

const thousandth = point / 1000

// Rounds billionths of a point to the nearest thousandth. A half goes up.
pub fn rounded(billionths: Int) -> Points {
  claim result.units == nearest_thousandth(billionths)

  Points.units((billionths + thousandth / 2).floor_div(thousandth))
}

pub spec fn nearest_thousandth(billionths: Int) -> Int {
  (billionths + 500_000).floor_div(1_000_000)
}

// Returns how much each share has changed, rounded so that the changes add up to that of the
// rounded total. It moves the shares one at a time, and gives each what that does to the total.
pub fn rounded_changes(before: [Size], after: [Size]) -> List<Points> {
  require before.size == after.size
  claim result.size == before.size
  claim result.sum(change => change.units)
    == nearest_thousandth(after.sum()) - nearest_thousandth(before.sum())

  // Each is within a thousandth of the truth. So a share that didn't move gets exactly 0, and none
  // is shown moving the wrong way.
  claim every at in 0..before.size {
    -1_000_000 < result[at].units * 1_000_000 - (after[at] - before[at]) < 1_000_000
  }

  var total = before.sum(share => Int(share)), changes = List<Points>()
  for at, share in before {
    invariant total == before.sum() + after[..at].sum() - before[..at].sum()
    invariant changes.sum(change => change.units)
      == nearest_thousandth(total) - nearest_thousandth(before.sum())

    moved = total + after[at] - share
    changes.push(rounded(moved) - rounded(total))
    total = moved
  }

  changes
}

expect rounded(111_111_111_111) == 111.111
expect rounded(100_000_499_999) == 100
expect rounded(100_000_500_000) == 100.001

test "three changes that would each round to nothing still add up" {
  changes = rounded_changes([0, 0, 7, 0], [400_000, 400_000, 7, 400_000])
  expect changes.map(change => change.units) == [0, 1, 0, 0]
}

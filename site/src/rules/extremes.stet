// The ratios that a class's switch picks: each step's highest and lowest.
import ./history { Cell, Ratio }
import ./outline { Class }

pub type Extreme = highest | lowest

// With fewer ratios than this, picking two wouldn't leave two.
const fewest_ranked = 4

// Each picked ratio is named by its later total. There are none while the switch is off.
pub fn picks_of(class: Class) -> Map<Cell, Extreme> {
  var picks = Map<Cell, Extreme>()
  if not class.judgment.leaves_out_extremes { return picks }
  for _, ranked in ranked_ratios(class).group_by(ratio => ratio.cell.age) {
    if ranked.size < fewest_ranked { continue }
    highest = furthest(ranked, :highest)
    lowest = furthest(ranked.filter(ratio => ratio.cell != highest.cell), :lowest)
    picks[highest.cell] = :highest
    picks[lowest.cell] = :lowest
  }

  picks
}

// A ratio from zero has no value to be ranked by.
fn ranked_ratios(class: Class) -> List<Ratio> {
  class.history.totals
    .filter_map((cell, _) => class.history.ratio_at(cell))
    .filter(ratio => ratio.from > 0 and not class.judgment.left_out.has(ratio.cell))
}

fn furthest(ratios: [Ratio], extreme: Extreme) -> Ratio {
  var found = ratios[0]
  for ratio in ratios {
    if goes_before(ratio, found, extreme) { found = ratio }
  }

  found
}

// The two are multiplied out, since dividing could round different ratios to the same float.
fn goes_before(a: Ratio, b: Ratio, extreme: Extreme) -> Bool {
  (for_a, for_b) = (i128(a.to) * i128(b.from), i128(b.to) * i128(a.from))
  if for_a == for_b { return a.cell.year < b.cell.year }
  if extreme == :highest { for_a > for_b } else { for_a < for_b }
}

// Compares each method with starting over for each omission, on lists that are long enough for the
// package to work in blocks and rows.
import allbut { Omissions }
import sim
import ./affine { Step, compose, start }

fn steps(count: Size) -> List<Step> {
  List.filled_by(count, at => {
    noise = (u64(at + 1) *% 0x9e37_79b9_7f4a_7c15).rotate_left(29) *% 0xbf58_476d_1ce4_e5b9
    Step { scale: noise | 1, shift: u64(at) }
  })
}

// Returns the remaining steps composed in order, and the sum of their scales.
fn start_over(items: [Step], is_omitted: fn(Int) -> Bool) -> (Step, u64) {
  var composed = start, sum: u64 = 5
  for at, item in items {
    if not is_omitted(at) {
      (composed, sum) = (compose(composed, item), sum +% item.scale)
    }
  }

  (composed, sum)
}

fn compare(omissions: Omissions<Step, Int>, omits: fn(label: Int, at: Int) -> Bool) {
  combined = omissions.combine(start, compose)
  expect omissions.combine_by(item => item, start, compose) == combined
  expect omissions.fold_in_order(start, (edit all, item) => all = compose(all, item)) == combined

  sums = omissions.fold_any_order(u64(5), (edit sum, item) => sum = sum +% item.scale)
  expect sums.labels == omissions.labels and combined.labels == omissions.labels
  expect (combined.overall, sums.overall) == start_over(omissions.items, _ => false)
  for number, label in omissions.labels {
    expect (combined.without[number], sums.without[number])
      == start_over(omissions.items, at => omits(label, at))
  }
}

test "neighborhoods of many widths" (size: u8) {
  radius = sim.one_of([0, 1, 7, 31, 32, Sim.below(300)])
  items = steps(size)
  compare(allbut.each_neighborhood(items, radius), (center, at) => (at - center).abs() <= radius)
}

type Spread = even | uneven | in_runs | in_turn

test "groups that are even, uneven, in runs or in turn" (size: u8, spread: Spread) {
  items = steps(Int(size) * sim.one_of([1, 5]))
  count = 1 + Sim.below(80)
  keys = List.filled_by(items.size, at => match spread {
    :even => Sim.below(count)
    :uneven => count / (1 + Sim.below(count))
    :in_runs => at * count / items.size
    :in_turn => at % count
  })

  groups = allbut.each_group(items, item => keys[Int(item.shift)])
  expect groups.labels == Set.of(keys).keys()
  compare(groups, (key, at) => keys[at] == key)
}

test "sets that are scattered or close together" (last: u8) {
  items = steps(Int(last) * sim.one_of([1, 3]) + 1)
  sets = List.filled_by(Sim.below(45), _ => {
    (first, reach) = (Sim.below(items.size), sim.one_of([4, 40, items.size]))
    size = Sim.below(sim.one_of([3, 20, 40]))
    List.filled_by(size, _ => (first + Sim.below(reach)) % items.size)
  })

  members = sets.map(set => Set.of(set))
  compare(allbut.each_set(items, sets), (number, at) => members[number].has(at))
}

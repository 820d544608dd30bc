// In a search, the answer with no item left out is the overall answer itself, even if putting the
// items together in another way would give another.
import allbut { Found, Omissions }
import sim
import ./helpers { Kind, Method }

test "regrouping eight tenths doesn't make them 0.8" {
  tenths = List.filled(8, 0.1)
  omissions = match each(0..4) {
    0 => allbut.each_item(tenths).must_stay(at => at > 0)
    1 => allbut.each_group(tenths, _ => 0)
    2 => allbut.each_set(tenths, [])
    else => allbut.each_set(tenths, [[]])
  }

  expect omissions.combine(0.0, (a, b) => a + b).overall == 0.7999999999999999
  expect omissions.search_combine(0.0, (a, b) => a + b, (_, sum) => sum >= 0.8) is none
}

fn add_float(edit sum: F64, x: F64) { sum += x }

test "reordering three floats doesn't make them 0.6" {
  omissions = allbut.each_item([0.1, 0.2, 0.3]).must_stay(at => at > 0)
  expect omissions.fold_any_order(0.0, add_float).overall == 0.6000000000000001
  expect omissions.search_fold_any_order(0.0, add_float, (_, sum) => 0.55 <= sum <= 0.6) is none
}

// Each answer that's made has a new stamp, so the overall answer can't be made again.
data Answer { count: Int, stamp: Int = 0 }

fn stamped(edit stamps: Int, count: Int) -> Answer {
  stamps += 1
  Answer { count, stamp: stamps }
}

fn search(
  omissions: Omissions<Answer, Int>,
  method: Method,
  goal: fn(Answer, Answer) -> Bool,
) -> Found<Int, Answer>? {
  var stamps = 0
  empty = Answer { count: 0 }
  match method {
    :combine =>
      omissions.search_combine(empty, (a, b) => stamped(edit stamps, a.count + b.count), goal)
    :combine_by => omissions.search_combine_by(
      item => item,
      empty,
      (a, b) => stamped(edit stamps, a.count + b.count),
      goal,
    )
    :fold_in_order =>
      omissions.search_fold_in_order(0, (edit n, _) => n += 1, goal, n => stamped(edit stamps, n))
    :fold_any_order =>
      omissions.search_fold_any_order(0, (edit n, _) => n += 1, goal, n => stamped(edit stamps, n))
  }
}

type Count = Int where 0 <= it <= 8

// Many of the sets are empty, so that some can be out while no item is.
fn draw(items: [Answer], kind: Kind) -> Omissions<Answer, Int> {
  size = items.size
  match kind {
    :item => allbut.each_item(items)
    :neighborhood => allbut.each_neighborhood(items, 1 + Sim.below(2))
    :group => allbut.each_group(items, _ => Sim.below(3))
    :set => allbut.each_set(items, List.filled_by(Sim.below(6), _ => {
      List.filled_by(Sim.below(min(size, 2) + 1), _ => Sim.below(size))
    }))
  }
}

// The goal is met at random, and seldom in the first two steps, so that the steps take every path.
test "every answer with all the items in it is the overall answer" (size: Count, some_stay: Bool) {
  items = List.filled(size, Answer { count: 1 })
  omissions = draw(items, each(Kind.all)).must_stay(_ => some_stay and Sim.below(2) == 0)
  var shown = 0
  outcome = search(omissions, each(Method.all), (overall, answer) => {
    expect answer.count < size or answer == overall
    shown += 1
    Sim.below(if shown <= 1 + omissions.labels.size { 20 } else { 2 }) == 1
  })

  found = outcome else return
  expect (found.put_back + [found.without]).all(
    answer => answer.count < size or answer == found.overall
  )
}

// Counts the calls of a caller's functions, and holds them to the bounds in README.md. The inputs
// include the worst that are known for each bound.
import allbut { Omissions }
import random

pub data TooManyCalls { name: Text, calls: Int, bound: Int }

fn check(name: Str, calls: Int, bound: Int) {
  Console.print("{name}: {calls} of at most {bound}")
  if calls > bound { fail TooManyCalls { name, calls, bound } }
}

// Returns the joins that `combine` or `combine_by` makes, whichever makes more.
fn count_joins(omissions: Omissions<Int, Int>) -> Int {
  var plain = 0, by_value = 0
  _ = omissions.combine(0, (a, _) => {
    plain += 1
    a
  })

  _ = omissions.combine_by(n => n, 0, (a, _) => {
    by_value += 1
    a
  })

  max(plain, by_value)
}

fn count_adds(omissions: Omissions<Int, Int>) -> Int {
  var adds = 0
  _ = omissions.fold_any_order(0, (edit _, _) => adds += 1)
  adds
}

fn count_adds_in_order(omissions: Omissions<Int, Int>) -> Int {
  var adds = 0
  _ = omissions.fold_in_order(0, (edit _, _) => adds += 1)
  adds
}

// log2, rounded up.
fn halvings(count: Size) -> Int { u64(max(count - 1, 0)).bit_width() }

// A goal that ignores the answers. It misses in steps 1 and 2, then in each pass is met by every
// `period`th try, and counts the passes.
data Schedule { period: Int, early: Int, left: Int, tried: Int = 0, kept: Int = 0, passes: Int = 1 }

fn Schedule.new(count: Size, period: Int) -> Schedule {
  Schedule { period, early: count + 1, left: count }
}

fn Schedule.is_met(edit self) -> Bool {
  @early -= 1
  if @early >= 0 { return false }
  if @left == 0 {
    if @kept == @tried { return false }
    (@left, @tried, @kept, @passes) = (@kept, 0, 0, @passes + 1)
  }

  (@left, @tried) = (@left - 1, @tried + 1)
  if @tried % @period != 0 { @kept += 1 }
  @tried % @period == 0
}

fn check_search(name: Str, omissions: Omissions<Int, Int>) {
  n = omissions.items.size
  before = (count_joins(omissions) + n, count_adds(omissions) + 2 * n)
  check_passes(name, omissions, omissions.labels.size, before)

  most_stay = omissions.must_stay(label => label % 3 != 1)
  may_go = count_may_go(most_stay)
  check_passes("{name}, {may_go} may go", most_stay, may_go, before)

  // If they overlap, that holds back nearly all the rest.
  if may_go < omissions.labels.count(label => label % 3 == 1) {
    few_stay = omissions.must_stay(label => label % 50 == 0)
    others = count_may_go(few_stay)
    check_passes("{name}, {others} may go", few_stay, others, before)
  }
}

// A goal that's never met is asked in step 1, twice for each that may go, and perhaps in step 4.
fn count_may_go(omissions: Omissions<Int, Int>) -> Size {
  var asked = 0
  _ = omissions.search_fold_any_order(
    0,
    (edit _, _) => {},
    (_, _) => {
      asked += 1
      false
    },
  )

  (asked - 1) / 2
}

// `before` has the bounds on joins and on adds outside the passes.
fn check_passes(name: Str, omissions: Omissions<Int, Int>, may_go: Size, before: (Int, Int)) {
  (n, m) = (omissions.items.size, omissions.labels.size)
  (joins_before, adds_before) = before

  // These put back nothing, just the last omission, or half of those that are out.
  for period in [may_go + 1, max(may_go, 1), 2] {
    var calls = 0, goal = Schedule(may_go, period)
    _ = omissions.search_combine(
      0,
      (a, _) => {
        calls += 1
        a
      },
      (_, _) => goal.is_met(),
    )
    check("search's joins, {name}", calls, joins_before + goal.passes * (2 * n * halvings(n) + m))

    (calls, goal) = (0, Schedule(may_go, period))
    _ = omissions.search_fold_any_order(0, (edit _, _) => calls += 1, (_, _) => goal.is_met())
    check("search's adds, {name}", calls, adds_before + goal.passes * n)
  }
}

pub fn check_neighborhoods(n: Size, radius: Size) {
  items = List.filled(n, 0)
  (singly, wider) = (allbut.each_item(items), allbut.each_neighborhood(items, radius))
  name = "{n} items, radius {radius}"
  check("joins, {name}", count_joins(wider), min(count_joins(singly), 3 * n))
  check("adds, {name}", count_adds(wider), min(count_adds(singly), n * halvings(n) + 1))
  in_order = min(count_adds_in_order(singly), n * (n + 3) / 2)
  check("adds in order, {name}", count_adds_in_order(wider), in_order)
  check_search(name, wider)
}

fn check_in_order(name: Str, omissions: Omissions<Int, Int>) {
  bound = (omissions.labels.size + 2) * omissions.items.size

  // The largest cases would take minutes.
  if bound < 10_000_000 {
    check("adds in order, {name}", count_adds_in_order(omissions), bound)
  }
}

fn check_groups(name: Str, keys: [Int]) {
  groups = allbut.each_group(keys, key => key)
  (n, m) = (keys.size, groups.labels.size)
  bound = if m < 65_536 { 14 * n + m.isqrt() * n / 16 + 2 * m + 200 } else { 4 * n + 32 * (n + m) }
  check("joins, {n} items, {m} groups {name}", count_joins(groups), bound)
  check("adds, {n} items, {m} groups {name}", count_adds(groups), n * (2 + 2 * halvings(m)))
  check_in_order("{n} items, {m} groups {name}", groups)
  check_search("{n} items, {m} groups {name}", groups)
}

fn check_sets(name: Str, n: Size, sets: [List<Int>]) {
  items = List.filled(n, 0)
  omissions = allbut.each_set(items, sets)
  (m, k, joins) = (sets.size, sets.sum(set => set.size), count_joins(omissions))
  check("joins, {n} items, {m} sets {name}", joins, 4 * n + 32 * (k + m))
  check(
    "joins by runs, {n} items, {m} sets {name}",
    joins,
    8 * n + sets.sum(set => cost_of_runs(set, n)),
  )
  check("adds, {n} items, {m} sets {name}", count_adds(omissions), 2 * n + k * halvings(m))
  check_in_order("{n} items, {m} sets {name}", omissions)
  check_search("{n} items, {m} sets {name}", omissions)
}

// Each run that a set leaves may take a join for each item if it's short, and otherwise four.
fn cost_of_runs(set: [Int], size: Size) -> Int {
  var cost = 0, from = 0
  for to in set.sorted() + [size] {
    cost += if to - from <= 32 { max(to - from, 0) } else { 4 }
    from = to + 1
  }

  cost
}

pub fn try_groups(size: Size, count: Size, edit rng: random.Rng) {
  check_groups("in turn", List.filled_by(size, at => at % count))
  check_groups("in runs", List.filled_by(size, at => at * count / size))
  check_groups("at random", List.filled_by(size, _ => rng.below(count)))
  check_groups("of uneven sizes", List.filled_by(size, _ => count / (1 + rng.below(count))))

  // Many groups make each chunk costly, and so do a few that each come twice in a block.
  check_groups("once each, then 17 in turn", List.filled_by(size, at => if at < count {
    at
  } else {
    at % 17
  }))
}

pub fn try_sets(size: Size, count: Size, length: Size, edit rng: random.Rng) {
  for gap in [0, 1, 16, 32, 33, 1000] {
    check_sets(
      "of {length}, {gap} apart",
      size,
      List.filled_by(count, set => List.filled_by(length, k => (set + k * gap) % size)),
    )
  }

  // Each run then fills a block, so the tables don't help.
  check_sets(
    "of {length}, at the blocks' starts",
    size,
    List.filled(count, List.filled_by(length, k => k * 32 % size)),
  )
  check_sets(
    "of {length}, at random",
    size,
    List.filled_by(count, _ => List.filled_by(length, _ => rng.below(size))),
  )
}

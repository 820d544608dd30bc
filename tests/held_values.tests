// Holds the calls that join to README.md's bounds on the values that they hold at once. Some values
// here have such a bulk that the memory which a call uses counts them.
import allbut { Omissions }
import sim
import ./helpers { UpperLimit, runs_in }

data Value { bulk: List<u8> = [], count: Int }
type JoiningCall = combine | combine_by | search_combine | search_combine_by

// Makes a call, and returns the number of answers that it showed the goal with no item in them.
fn run(
  omissions: Omissions<Value, Int>,
  call: JoiningCall,
  empty: Value,
  join: fn(Value, Value) -> Value,
  most: Int,
) -> Int {
  var goal = UpperLimit { most }
  match call {
    :combine => _ = omissions.combine(empty, join)
    :combine_by => _ = omissions.combine_by(value => copy value, empty, join)
    :search_combine => _ = omissions.search_combine(empty, join, (_, a) => goal.is_met(a.count))
    :search_combine_by => _ =
      omissions.search_combine_by(value => copy value, empty, join, (_, a) => goal.is_met(a.count))
  }

  goal.zeros
}

fn groups_by_position(items: [Value], key_of: fn(Int) -> Int) -> Omissions<Value, Int> {
  from items

  var at = -1
  allbut.each_group(items, _ => {
    at += 1
    key_of(at)
  })
}

const empty_bytes = 1 << 21

// Like an intersection, this is small even if one side is large.
fn shrink(a: Value, b: Value) -> Value { Value { count: a.count + b.count } }

fn holds_few_empties(omissions: Omissions<Value, Int>) {
  (small, large) = (Value { count: 0 }, Value { bulk: List.filled(empty_bytes, u8(1)), count: 0 })
  bare_singly = omissions.combine(small, shrink).without.count(answer => answer.count == 0)
  most = Sim.below(omissions.items.size + 2) - 1
  for call in JoiningCall.all {
    copies = 2 + max(bare_singly, run(omissions, call, small, shrink, most))
    expect runs_in(copies * empty_bytes + empty_bytes / 2, () => {
      _ = run(omissions, call, large, shrink, most)
    })
  }
}

type Count = Int where 0 <= it <= 40

// Groups and sets go through a long list in chunks, of 1,024 items or more.
fn draw_items() -> List<Value> {
  List.filled(1 + Sim.below(100) + sim.one_of([0, 1000, 2000]), Value { count: 1 })
}

test "neighborhoods hold few copies of the empty value" (size: Count, radius: Count) {
  holds_few_empties(allbut.each_neighborhood(List.filled(size, Value { count: 1 }), radius / 2))
}

type Spread = at_random | in_turn | in_runs | at_the_end

test "groups hold few copies of the empty value" (others: Count, spread: Spread) {
  (items, count) = (draw_items(), others + 1)
  holds_few_empties(groups_by_position(items, at => match spread {
    :at_random => Sim.below(count)
    :in_turn => at % count
    :in_runs => at * count / items.size
    :at_the_end => max(at, items.size - count)
  }))
}

test "the most groups that 16 bits can number, and more, hold few copies of the empty value" {
  items = List.filled(each(65_535, 65_537), Value { count: 1 })
  groups = groups_by_position(items, at => at)
  large = Value { bulk: List.filled(32 << 20, u8(1)), count: 0 }
  expect runs_in(80 << 20, () => { _ = groups.combine(large, shrink) })
}

// A set that begins with a long run has nothing joined until a later chunk.
test "sets hold few copies of the empty value" (count: Count, starts_with_run: Bool) {
  items = draw_items()
  sets = List.filled_by(count, _ => {
    run_size = if starts_with_run { max(items.size - Sim.below(100), 0) } else { 0 }
    List.filled_by(run_size, at => at) + List.filled_by(Sim.below(4), _ => Sim.below(items.size))
  })

  holds_few_empties(allbut.each_set(items, sets))
}

const value_bytes = 1 << 15

fn keep_large(a: Value, b: Value) -> Value { Value { bulk: a.bulk, count: a.count + b.count } }

// `plain` and `by_value` are the bounds for `combine` and `combine_by`.
fn holds_at_most(omissions: Omissions<Value, Int>, plain: Int, by_value: Int) {
  (n, m) = (omissions.items.size, omissions.labels.size)
  searching = max(plain, 2 * n + m + u64(n - 1).bit_width() + 5)
  call = each(JoiningCall.all)
  bound = match call {
    :combine => plain
    :combine_by => by_value
    :search_combine => searching
    :search_combine_by => searching + n
  }

  // The rest is for the lists that the values are in, and for positions.
  room = bound * value_bytes + value_bytes / 2 + 256 * (n + m)
  empty = Value { ..omissions.items[0], count: 0 }
  expect runs_in(room, () => { _ = run(omissions, call, empty, keep_large, n / 3) })
}

fn each_large_list() -> List<Value> {
  List.filled(each(1, 7, 70, 1100), Value { bulk: List.filled(value_bytes, u8(1)), count: 1 })
}

test "single items and neighborhoods hold about one value for each item" {
  items = each_large_list()
  omissions = allbut.each_neighborhood(items, each(0, 3, 500))
  holds_at_most(omissions, items.size + 3, 2 * items.size + 3)
}

test "groups hold about one value for each item of a chunk" {
  (items, count) = (each_large_list(), each(2, 300))
  groups = groups_by_position(items, at => at % count)
  m = groups.labels.size
  chunk = min(items.size, max((64 * 64 * m).isqrt(), 1024))
  bound = m + chunk * 104 / 100 + 40
  holds_at_most(groups, bound, bound)
}

test "sets hold a few values for each item of a chunk" {
  (items, m) = (each_large_list(), each(1, 100))
  sets = allbut.each_set(items, List.filled_by(m, set => [set * 7 % items.size].list()))
  chunk = min(items.size, max(16 * m, 1024))
  holds_at_most(sets, m + 3 * chunk + 5, m + 4 * chunk + 5)
}

test "a longer list holds no more values, for the same few groups or sets" {
  items = List.filled_by(6000, at => at)
  (omissions, bound) = if each(true, false) {
    (allbut.each_group(items, at => at % 2), 2 + 1024 * 104 / 100 + 40)
  } else {
    (allbut.each_set(items, [[5]]), 1 + 4 * 1024 + 5)
  }

  large = Value { bulk: List.filled(value_bytes, u8(1)), count: 0 }
  expect runs_in(bound * value_bytes, () => {
    _ = omissions.combine_by(_ => copy large, large, keep_large)
  })
}

test "arrays need room for one more for each group or set, and twenty on the stack" {
  items = List.filled_by(70, at => [u8(at); 1 << 18])
  (n, m) = (items.size, each(2, 70))
  (omissions, bound) = match each(0..3) {
    0 => (allbut.each_neighborhood(items, m), n + 3)
    1 => (allbut.each_group(items, item => Int(item[0]) % m), 2 * m + n * 104 / 100 + 40)
    else => (allbut.each_set(items, List.filled_by(m, at => [at].list())), 2 * m + 3 * n + 5)
  }

  expect runs_in((bound + 20) << 18, () => {
    _ = omissions.combine(items[0], (a, b) => if a[0] > b[0] { a } else { b })
  })
}

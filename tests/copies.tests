// Holds the folds to README.md's bounds on copies of the state. The state here is so large that the
// memory which a fold uses counts them.
import allbut { Omissions }
import sim
import ./helpers { Kind, UpperLimit, omissions_of, runs_in }

const state_bytes = 1 << 18

type Fold = in_order | any_order

// Each kind, with as many omissions as items.
fn each_kind(items: [Int]) -> Omissions<Int, Int> {
  omissions_of(items, each(Kind.all), radius: 3, count: items.size)
}

// The bulk is a List or an array.
data State<Bulk> { bulk: Bulk, sum: Int = 0 }

fn add<Bulk>(edit state: State<Bulk>, item: Int) { state.sum += item }

fn fold<Bulk: Copy>(omissions: Omissions<Int, Int>, method: Fold, empty: State<Bulk>) {
  _ = match method {
    :in_order => omissions.fold_in_order(empty, add, state => state.sum)
    :any_order => omissions.fold_any_order(empty, add, state => state.sum)
  }
}

fn fold_keeping_states(omissions: Omissions<Int, Int>, method: Fold, empty: State<List<u8>>) {
  _ = match method {
    :in_order => omissions.fold_in_order(empty, add)
    :any_order => omissions.fold_any_order(empty, add)
  }
}

// The memory for this many copies, and for the small lists beside them.
fn room_for(copies: Int) -> Int { copies * state_bytes + state_bytes / 2 }

fn fits(copies: Int, omissions: Omissions<Int, Int>, method: Fold) -> Bool {
  empty = State { bulk: List.filled(state_bytes, u8(1)) }
  runs_in(room_for(copies), () => fold(omissions, method, empty))
}

// log2, rounded up.
fn halvings(count: Size) -> Int { u64(max(count - 1, 0)).bit_width() }

test "a fold makes one copy for each omission" {
  (count, method) = (each(0, 1, 7, 64, 103), each(Fold.all))
  items = List.filled_by(count, at => at)
  (omissions, empty) = (each_kind(items), State { bulk: List.filled(state_bytes, u8(1)) })
  copies = sim.bytes_allocated(() => fold(omissions, method, empty)) / state_bytes
  expect count < copies <= count + if method is :in_order { 2 } else { 1 }
}

test "keeping the groups' states as their answers takes no more copies than the bound" {
  items = List.filled_by(64, at => at)
  (groups, empty) =
    (allbut.each_group(items, n => n), State { bulk: List.filled(state_bytes, u8(1)) })
  bytes = sim.bytes_allocated(() => { _ = groups.fold_in_order(empty, add) })
  expect bytes / state_bytes <= 2 * 64 + 2
}

test "a fold holds 34 copies at once in order, and one for each halving in any order" {
  items = List.filled_by(each(1, 7, 64, 103), at => at)
  omissions = each_kind(items)
  expect fits(min(items.size, 32) + 2, omissions, :in_order)
  expect fits(halvings(items.size) + 2, omissions, :any_order)
}

test "states that are kept as answers stay held, and take nothing more" {
  (count, method) = (each(0, 1, 7, 64, 103), each(Fold.all))
  items = List.filled_by(count, at => at)
  omissions = each_kind(items)
  empty = State { bulk: List.filled(state_bytes, u8(1)) }
  (made, held) = match method {
    :in_order => (2 * count + 2, 34)
    :any_order => (count + 1, halvings(count) + 2)
  }

  copies = sim.bytes_allocated(() => fold_keeping_states(omissions, method, empty)) / state_bytes
  expect count < copies <= made
  expect runs_in(room_for(held + count + 1), () => fold_keeping_states(omissions, method, empty))
}

test "an array takes the same room, apart from a few copies that are passed on the stack" {
  items = List.filled_by(each(1, 7, 64, 103), at => at)
  (omissions, empty) = (each_kind(items), State { bulk: [u8(1); state_bytes] })
  method = each(Fold.all)
  held = if method is :in_order { 34 } else { 3 * halvings(items.size) + 2 }
  expect runs_in(room_for(held + 10), () => fold(omissions, method, empty))
}

test "groups that keep growing are held to a bound on their items" {
  var keys = List<Int>(), size = 1, next = 1
  for key in 0..16 {
    keys.grow_by(size, key)
    (size, next) = (next, size + next)
  }

  expect fits(
    2 * halvings(keys.size),
    allbut.each_group(keys + List.filled_by(200, n => 16 + n), key => key),
    :any_order,
  )
}

test "too little room is noticed" {
  sim.allow_panics(1)
  expect not fits(3, allbut.each_item(List.filled(64, 0)), each(Fold.all))
}

// Returns the number of answers that the goal was shown.
fn search<Bulk: Copy + Owned>(
  omissions: Omissions<Int, Int>,
  method: Fold,
  empty: State<Bulk>,
  most: Int,
) -> Int {
  var goal = UpperLimit { most }
  _ = match method {
    :in_order =>
      omissions.search_fold_in_order(empty, add, (_, sum) => goal.is_met(sum), state => state.sum)
    :any_order =>
      omissions.search_fold_any_order(empty, add, (_, sum) => goal.is_met(sum), state => state.sum)
  }

  goal.shown
}

fn search_keeping_states(
  omissions: Omissions<Int, Int>,
  method: Fold,
  empty: State<List<u8>>,
  most: Int,
) -> Int {
  var goal = UpperLimit { most }
  _ = match method {
    :in_order => omissions.search_fold_in_order(empty, add, (_, state) => goal.is_met(state.sum))
    :any_order => omissions.search_fold_any_order(empty, add, (_, state) => goal.is_met(state.sum))
  }

  goal.shown
}

// Goals for the sum of `0..count` that end at step 1, at step 2, or at step 4 in each of its ways.
fn each_goal(count: Size) -> Int {
  total = count * (count - 1) / 2
  each(total, total - 1, total / 2, 0, -1)
}

// Each kind of omission, with none, half or all of them having to stay.
fn each_search(items: [Int]) -> Omissions<Int, Int> {
  (omissions, gap) = (each_kind(items), each(0, 2, 1))
  if gap == 0 { omissions } else { omissions.must_stay(label => label % gap == 0) }
}

test "a search makes one copy for each try in order, and two in any order" {
  (count, method, keeps_states) = (each(0, 1, 7, 20), each(Fold.all), each(false, true))
  (items, most) = (List.filled_by(count, at => at), each_goal(count))
  omissions = each_search(items)
  empty = State { bulk: List.filled(state_bytes, u8(1)) }
  var tries = 0
  bytes = sim.bytes_allocated(() => {
    tries = if keeps_states {
      search_keeping_states(omissions, method, empty, most)
    } else {
      search(omissions, method, empty, most)
    }
  })

  expect bytes / state_bytes <= if method is :in_order { tries + 2 } else { 2 * tries + count + 2 }
}

test "a search holds few copies at once, apart from those that are its answers" {
  (count, method) = (each(1, 7, 20), each(Fold.all))
  (items, most) = (List.filled_by(count, at => at), each_goal(count))
  omissions = each_search(items)
  empty = State { bulk: List.filled(state_bytes, u8(1)) }
  held = if method is :in_order { 1 } else { halvings(count) + 3 }
  expect runs_in(room_for(held), () => { _ = search(omissions, method, empty, most) })
  expect runs_in(room_for(held + count + 3), () => {
    _ = search_keeping_states(omissions, method, empty, most)
  })
}

test "a search needs no more room for an array than a fold does" {
  (count, method) = (each(1, 20), each(Fold.all))
  items = List.filled_by(count, at => at)
  (omissions, empty) = (each_kind(items), State { bulk: [u8(1); state_bytes] })
  held = if method is :in_order { 1 } else { 3 * halvings(count) + 3 }
  expect runs_in(room_for(held + 10), () => { _ = search(omissions, method, empty, count - 2) })
}

import allbut { Omissions }
import sim
import ./helpers { Kind, Method, Overdrawn, omissions_of, post }
import ./search_model

data Refused { call: Int }

// Runs a method with functions that fail at one of their calls, and returns the number of calls.
fn run(omissions: Omissions<Int, Int>, method: Method, failing: Int?) -> Int {
  var calls = 0
  _ = match method {
    :combine => omissions.combine(0, (_, _) => count(edit calls, failing))
    :combine_by => omissions.combine_by(_ => count(edit calls, failing), 0, max)
    :fold_in_order => omissions.fold_in_order(0, (edit n, _) => n = count(edit calls, failing))
    :fold_any_order => omissions.fold_any_order(0, (edit n, _) => n = count(edit calls, failing))
  }

  calls
}

fn count(edit calls: Int, failing: Int?) -> Int {
  calls += 1
  if failing == calls { fail Refused { call: calls } }
  0
}

test "a failure reaches the caller early or late, from any method, for any kind of omission" {
  items = List.filled_by(103, at => at)
  omissions = omissions_of(items, each(Kind.all), radius: 2, count: 39)
  method = each(Method.all)
  calls = run(omissions, method, none)
  for part in 0..=50 {
    call = 1 + (calls - 1) * part / 50
    expect run(omissions, method, call) fails refusal and refusal == Refused { call }
  }
}

// The least that a plain fold has to start with.
fn needed(amounts: [Int], is_omitted: fn(Int) -> Bool) -> Int {
  var balance = 0, lowest = 0
  for at, amount in amounts {
    if not is_omitted(at) { balance += amount }
    lowest = min(lowest, balance)
  }

  -lowest
}

fn needs_no_more(omissions: Omissions<Int, Int>, omits: fn(label: Int, at: Int) -> Bool) {
  var enough = needed(omissions.items, _ => false)
  for label in omissions.labels {
    enough = max(enough, needed(omissions.items, at => omits(label, at)))
  }

  expect omissions.fold_in_order(enough, post).overall == enough + omissions.items.sum()
  if enough > 0 {
    expect omissions.fold_in_order(enough - 1, post) fails Overdrawn {}
  }
}

// The claims only cover calls that succeed, so they'd allow an extra `add` that fails.
test "fold_in_order fails just when starting over for each omission would" (last: u8) {
  amounts = List.filled_by(Int(last) + 1, _ => Sim.below(81) - 40)
  radius = Sim.below(4)
  sets =
    List.filled_by(Sim.below(45), _ => List.filled_by(Sim.below(9), _ => Sim.below(amounts.size)))
  needs_no_more(
    allbut.each_neighborhood(amounts, radius),
    (center, at) => (at - center).abs() <= radius,
  )
  needs_no_more(allbut.each_group(amounts, n => n), (key, at) => amounts[at] == key)
  needs_no_more(allbut.each_set(amounts, sets), (number, at) => sets[number].has(at))
}

// The numbers of calls of a search's `join` or `add`, its `value_of` or `answer_of`, and its goal.
type Calls = [Int; 3]

// Like `run`, but for a search, in which each function has its own call to fail at, or 0.
fn run_search(omissions: Omissions<Int, Int>, method: Method, most: Int, failing: Calls) -> Calls {
  var steps = 0, conversions = 0, goals = 0
  _ = match method {
    :combine => omissions.search_combine(
      0,
      (a, b) => max(a, b) + count(edit steps, failing[0]),
      (_, n) => n + count(edit goals, failing[2]) <= most,
    )
    :combine_by => omissions.search_combine_by(
      n => n + count(edit conversions, failing[1]),
      0,
      (a, b) => max(a, b) + count(edit steps, failing[0]),
      (_, n) => n + count(edit goals, failing[2]) <= most,
    )
    :fold_in_order => omissions.search_fold_in_order(
      0,
      (edit a, b) => a = max(a, b) + count(edit steps, failing[0]),
      (_, n) => n + count(edit goals, failing[2]) <= most,
      n => n + count(edit conversions, failing[1]),
    )
    :fold_any_order => omissions.search_fold_any_order(
      0,
      (edit a, b) => a = max(a, b) + count(edit steps, failing[0]),
      (_, n) => n + count(edit goals, failing[2]) <= most,
      n => n + count(edit conversions, failing[1]),
    )
  }

  [steps, conversions, goals]
}

test "a failure of any function, in any step of a search, reaches the caller" {
  items = List.filled_by(41, at => at)
  (omissions, method, most) =
    (omissions_of(items, each(Kind.all), radius: 2, count: 39), each(Method.all), each(-1, 30))
  for function, calls in run_search(omissions, method, most, [0; 3]) {
    if calls == 0 { continue }
    for part in 0..=20 {
      call = 1 + (calls - 1) * part / 20
      var failing = [0; 3]
      failing[function] = call
      expect run_search(omissions, method, most, failing) fails refusal
        and refusal == Refused { call }
    }
  }
}

test "the test of who has to stay is asked once for each label, and its failure reaches the caller" {
  items = List.filled_by(41, at => 40 - at)
  omissions = omissions_of(items, each(Kind.all), radius: 2, count: 39)
  var asked = List<Int>()
  some_stay = omissions.must_stay(label => {
    asked.push(label)
    label % 3 == 0
  })

  for method in Method.all { _ = run_search(some_stay, method, -1, [0; 3]) }
  expect asked == omissions.labels

  for call in 1..=asked.size {
    var calls = 0
    expect omissions.must_stay(_ => count(edit calls, call) > 0) fails refusal
      and refusal == Refused { call }
  }
}

test "a search in order fails just when following its steps by plain folds would" (
  picks: [u8; 7],
  most: u8,
  stays: [Bool; 7],
) {
  amounts = picks.map(pick => Int(pick % 13) - 4)
  some_stay = each(false, true)
  may_go = List.filled_by(amounts.size, at => at).filter(at => not (some_stay and stays[at]))
  var has_failed = false
  expected = search_model.named(may_go, out => {
    var balance = 3
    for at, amount in amounts {
      if not out.has(at) { post(edit balance, amount) }
    }

    balance <= most % 16
  }) catch Overdrawn {} {
    has_failed = true
    none
  }

  var omissions = allbut.each_item(amounts)
  if some_stay { omissions = omissions.must_stay(at => stays[at]) }
  if has_failed {
    expect omissions.search_fold_in_order(3, post, (_, n) => n <= most % 16) fails Overdrawn {}
  } else {
    expect omissions.search_fold_in_order(3, post, (_, n) => n <= most % 16)?.labels == expected
  }
}

test "the goal can fail with a type of its own" {
  amounts = allbut.each_item([5, 5, 2])
  expect amounts.search_fold_in_order(0, post, (_, _) => fail Refused { call: 1 }) fails Refused {
    ..,
  }

  expect amounts.search_combine(0, max, (_, n) => if n < 5 {
    fail Overdrawn {}
  } else {
    false
  }) fails Overdrawn {}
}

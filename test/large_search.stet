// Searches large lists in which many omissions tie for the worst score, and prints the times.
import allbut { Found, Omissions }
import random

const worst = 1
const best = 1_000_000

data WrongAnswer { name: Text }

// `tied` has the labels that the search should name.
fn check(name: Str, omissions: Omissions<Batch, Int>, tied: [Int], without: Int) {
  expected = Found<Int, Int> {
    overall: worst,
    labels: tied,
    without,
    put_back: tied.map(_ => worst),
  }

  check_outcome(name, omissions, expected)
}

fn check_outcome(name: Str, omissions: Omissions<Batch, Int>, expected: Found<Int, Int>?) {
  start = Clock.monotonic()
  combined = omissions.search_combine_by(batch => batch.score, best, min, (a, b) => a != b)
  between = Clock.monotonic()
  folded = omissions.search_fold_any_order(
    best,
    (edit low, batch) => low = min(low, batch.score),
    (a, b) => a != b,
  )
  Console.print("{name}: combined in {between - start}, folded in {Clock.monotonic() - between}")
  if combined != expected or folded != expected { fail WrongAnswer { name } }
}

data Batch { group: Int, score: Int }

fn lowest(batches: [Batch], is_omitted: fn(Int) -> Bool) -> Int {
  var low = best
  for at, batch in batches {
    if not is_omitted(at) { low = min(low, batch.score) }
  }

  low
}

fn draw(size: Size, groups: Size, edit rng: random.Rng) -> List<Batch> {
  List.filled_by(size, _ => Batch { group: rng.below(groups), score: 2 + rng.below(best) })
}

// The last item in each `gap` has the worst score.
fn try_items(gap: Size, edit rng: random.Rng) {
  var batches = draw(1_000_000, 1, edit rng)
  tied = List.filled_by(batches.size / gap, k => k * gap + gap - 1)
  for at in tied { batches[at].score = worst }
  without = lowest(batches, at => batches[at].score == worst)
  check("{tied.size} items tie", allbut.each_item(batches), tied, without)

  // Each set has an item and the next, so a tied item's own set is the last that covers it. But if
  // every item ties, each set that stays out covers for the one after it.
  pairs = List.filled_by(batches.size, at => [at, min(at + 1, batches.size - 1)].list())
  outside_pairs = lowest(batches, at => at % gap == gap - 1 or (at > 0 and at % gap == 0))
  named = tied.filter(at => gap > 1 or at % 2 == 0)
  check("{tied.size} items tie, in pairs", allbut.each_set(batches, pairs), named, outside_pairs)
}

// The two ends have the worst score, and the last neighborhood that covers each is named.
fn try_neighborhoods(radius: Size, edit rng: random.Rng) {
  var batches = draw(1_000_000, 1, edit rng)
  last = batches.size - 1
  for at in [0, last] { batches[at].score = worst }
  without = lowest(batches, at => at <= 2 * radius or at >= last - radius)
  check("radius {radius}", allbut.each_neighborhood(batches, radius), [radius, last], without)

  // If those two have to stay, so do both ends.
  omissions = allbut.each_neighborhood(batches, radius).must_stay(at => at == radius or at == last)
  check_outcome("radius {radius}, and two have to stay", omissions, none)
}

// The neighborhoods from `first` on have to stay, and hold back the 400,000 before them.
fn try_holding_back(first: Size) {
  readings = List.filled_by(1_000_000, at => if at == 0 { 50 } else { 1 })
  start = Clock.monotonic()
  wide = allbut.each_neighborhood(readings, 200_000).must_stay(at => at >= first)
  combined = wide.search_combine(0, max, (_, high) => high <= 10)
  folded =
    wide.search_fold_any_order(0, (edit high, n) => high = max(high, n), (_, high) => high <= 10)
  name = "neighborhoods from {first} on have to stay"
  Console.print("{name}: combined and folded in {Clock.monotonic() - start}")

  named = Found<Int, Int> { overall: 50, labels: [0], without: 1, put_back: [50] }
  expected = if first > 400_000 { some(named) } else { none }
  if combined != expected or folded != expected { fail WrongAnswer { name } }
}

// The sets all share the last item, so any one of them holds back all the others.
fn try_star(edit rng: random.Rng) {
  var batches = draw(1_000_000, 1, edit rng)
  batches[0].score = worst
  star = List.filled_by(batches.size, at => [at, batches.size - 1].list())
  check_outcome("a star", allbut.each_set(batches, star).must_stay(at => at >= 500_000), none)
}

// The even positions have to stay, and the last item in each even `gap` has the worst score.
fn try_half_staying(gap: Size, edit rng: random.Rng) {
  var batches = draw(1_000_000, 1, edit rng)
  tied = List.filled_by(batches.size / gap, k => k * gap + gap - 1)
  for at in tied { batches[at].score = worst }
  without = lowest(batches, at => batches[at].score == worst)
  omissions = allbut.each_item(batches).must_stay(at => at % 2 == 0)
  check("{tied.size} items tie, and half have to stay", omissions, tied, without)
}

fn try_groups(ties: Size, edit rng: random.Rng) {
  var batches = draw(2_000_000, 5000, edit rng)
  for edit batch in batches {
    if batch.group < ties { batch.score = worst }
  }

  groups = allbut.each_group(batches, batch => batch.group)
  without = lowest(batches, at => batches[at].group < ties)
  tied = groups.labels.filter(group => group < ties)
  check("{ties} groups tie", groups, tied, without)
  check(
    "{ties} groups tie, and no others may go",
    groups.must_stay(key => key >= ties),
    tied,
    without,
  )
}

fn main() {
  var rng = random.new(1)
  for gap in [500_000, 200, 2, 1] { try_items(gap, edit rng) }
  for radius in [1, 1000, 400_000] { try_neighborhoods(radius, edit rng) }
  for ties in [2, 2500, 4999, 5000] { try_groups(ties, edit rng) }
  for gap in [200, 2] { try_half_staying(gap, edit rng) }
  for first in [500_000, 400_001, 400_000, 200_000] { try_holding_back(first) }
  try_star(edit rng)
}

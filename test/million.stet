// Runs a million items through each kind of omission, and prints the times. The answers are sums,
// so that subtraction can check them.
import allbut { Omissions }

const size = 1_000_000

data WrongAnswers { name: Text }

fn check(name: Str, omissions: Omissions<Int, Int>, omitted_sum: fn(Int) -> Int) {
  start = Clock.monotonic()
  combined = omissions.combine(0, (a, b) => a + b)
  between = Clock.monotonic()
  folded = omissions.fold_any_order(0, (edit sum, n) => sum += n)
  Console.print("{name}: combine {between - start}, fold_any_order {Clock.monotonic() - between}")

  total = sum_between(0, size)
  expected = combined.labels.map(label => total - omitted_sum(label))
  if combined.overall != total or combined.without != expected or folded != combined {
    fail WrongAnswers { name }
  }
}

// This is for omissions that leave few items after they start, since those can't be shared.
fn check_in_order(name: Str, omissions: Omissions<Int, Int>) {
  start = Clock.monotonic()
  folded = omissions.fold_in_order(0, (edit sum, n) => sum += n)
  Console.print("{name}: fold_in_order {Clock.monotonic() - start}")
  if folded != omissions.combine(0, (a, b) => a + b) { fail WrongAnswers { name } }
}

// The sum of the numbers `from..to`.
fn sum_between(from: Int, to: Int) -> Int { (from + to - 1) * (to - from) / 2 }

fn main() {
  items = List.filled_by(size, at => at)
  check("items", allbut.each_item(items), at => at)
  for radius in [5, 100_000] {
    check("radius {radius}", allbut.each_neighborhood(items, radius), center => {
      sum_between(max(center - radius, 0), min(center + radius + 1, size))
    })
  }

  for count in [1000, 62_500, 100_000, size] {
    members = size / count
    check("{count} groups", allbut.each_group(items, n => n % count), key => {
      key * members + count * sum_between(0, members)
    })
  }

  mirrored = List.filled_by(size, at => [at, size - 1 - at].list())
  check("pairs", allbut.each_set(items, mirrored), _ => size - 1)

  check_in_order("wide neighborhoods", allbut.each_neighborhood(items, size - 1000))
  check_in_order("late groups", allbut.each_group(items, n => max(n, size - 1000)))
  check_in_order("empty sets", allbut.each_set(items, List.filled(2 * size, List<Int>())))
  check_in_order("late sets", allbut.each_set(items, List.filled(2 * size, [size - 1].list())))
}

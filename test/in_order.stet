// Joins large lists with a function that depends on their order, and compares a sample of the
// results with starting over.
import allbut { Omissions }
import random
import /tests/affine { Step, compose, start }

data WrongAnswer { name: Text, label: Int? }

fn start_over(items: [Step], is_omitted: fn(Int) -> Bool) -> Step {
  var composed = start
  for at, item in items {
    if not is_omitted(at) { composed = compose(composed, item) }
  }

  composed
}

fn check(name: Str, omissions: Omissions<Step, Int>, omits: fn(label: Int, at: Int) -> Bool) {
  results = omissions.combine(start, compose)
  if results.overall != start_over(omissions.items, _ => false) {
    fail WrongAnswer { name, label: none }
  }

  for sample in 0..=100 {
    number = (results.labels.size - 1) * sample / 100
    label = results.labels[number]
    if results.without[number] != start_over(omissions.items, at => omits(label, at)) {
      fail WrongAnswer { name, label }
    }
  }
}

fn main() {
  var rng = random.new(1)
  items = List.filled_by(300_007, at => Step { scale: u64(rng.below(1 << 60) | 1), shift: u64(at) })
  for radius in [0, 50, 100_000] {
    check("radius {radius}", allbut.each_neighborhood(items, radius), (center, at) => {
      (at - center).abs() <= radius
    })
  }

  for count in [1, 2, 500, 5000, 200_000] {
    even = items.map(_ => rng.below(count))
    uneven = items.map(_ => F64(count).pow(rng.float()).to_int_clamped(1, count))
    for keys in [even, uneven] {
      groups = allbut.each_group(items, item => keys[Int(item.shift)])
      check("{count} groups", groups, (key, at) => keys[at] == key)
    }
  }

  // Groups are numbered in 16 bits until those run out, which may be at the very last item.
  for count in 65_535..=65_537 {
    for size in [count, 100_000] {
      groups = allbut.each_group(items[..size], item => Int(item.shift) % count)
      check("{count} groups of {size} items", groups, (key, at) => at % count == key)
    }
  }

  for count in [3, 3000, 100_000] {
    for reach in [30, 3000, items.size] {
      sets = List.filled_by(count, _ => {
        first = rng.below(items.size)
        List.filled_by(rng.below(40), _ => (first + rng.below(reach)) % items.size)
      })

      check("{count} sets", allbut.each_set(items, sets), (number, at) => sets[number].has(at))
    }
  }
}

// Holds short lists of every kind, and large groups, to README.md's bounds on calls.
import random
import ./support/call_bounds { check_neighborhoods, try_groups, try_sets }

fn main() {
  var rng = random.new(1)
  for size in List.filled_by(100, at => at + 1) + [1023, 1024, 1025, 1056, 5000] {
    for radius in [0, 1, 2, 16, size / 2, size] { check_neighborhoods(size, radius) }
    for count in [1, 2, 3, 16, 17, 18, 33, 256, size] {
      try_groups(size, count, edit rng)
      for length in [0, 1, 2, 40] { try_sets(size, count, length, edit rng) }
    }
  }

  for count in [2, 3, 16, 17, 500, 5000, 65_535, 65_536, 200_000] {
    try_groups(200_000, count, edit rng)
  }
}

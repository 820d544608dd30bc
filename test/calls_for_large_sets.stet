// Holds large sets to README.md's bounds on calls. In calls.stet, they'd take it over a minute.
import random
import ./support/call_bounds { try_sets }

fn main() {
  var rng = random.new(1)
  for count in [1, 64, 5000, 200_000] { try_sets(200_000, count, 10, edit rng) }
}

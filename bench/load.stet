// Times a mix of jobs, each written as an ordinary caller would write it, from choosing the
// omissions to listing the influential ones.
//
//     stet build bench/load.stet && tmp/load [JOB...]
//
// The times are logged. A digest of each job's answers is printed, to compare between builds.
import allbut { Results }
import random

type Job = suppliers | ranges | readings | graph | matrices | knapsack | tank

data UnknownJob { name: Text }

// Repeats some work for two seconds, and logs its mean time. The first run isn't timed, and is told
// to show its answers.
fn time(name: Str, work: fn(shows: Bool) -> Int) {
  influential = work(true)
  start = Clock.monotonic()
  var runs = 0
  while Clock.monotonic() - start < 2s {
    if work(false) != influential { panic("the answers changed between runs") }
    runs += 1
  }

  Log.line("{name}: {(Clock.monotonic() - start) / runs}")
}

// Returns the number of influential omissions.
fn finish<Label: Copy + Shown, Answer: Copy + Owned + Equal + Shown>(
  results: Results<Label, Answer>,
  shows: Bool,
) -> Int {
  influential = results.influential()
  if shows {
    var digest = mix(0, "{results.overall}")
    for at, label in results.labels { digest = mix(digest, "{label} {results.without[at]}") }
    for label in influential { digest = mix(digest, "{label}") }
    Console.print("{influential.size} of {results.labels.size} are influential, digest {digest}")
  }

  influential.size
}

fn mix(take digest: Int, text: Str) -> Int {
  for byte in text.bytes { digest = (digest * 257 + byte) % prime }
  digest
}

data Batch { supplier: Text, score: Int }
data Tally { sum: Int = 0, count: Int = 0 }

fn time_suppliers(edit rng: random.Rng) {
  towns = ["Ash", "Birchwood", "Cedar Falls", "Dunmore", "East Harbor"]
  trades = ["Mills", "Metalworks", "Supply", "Trading Company"]
  names = List.filled_by(5000, n => "{towns[n % 5]} {trades[n / 5 % 4]} {n / 20}")

  // Each supplier has a batch, and the nth has about 1 / n as many as the first.
  var ranks = List.filled_by(2_000_000, at => {
    u16(if at < names.size { at } else { 5001.0.pow(rng.float()).to_int_clamped(1, 5000) - 1 })
  })

  rng.shuffle(edit ranks)
  var batches = ranks.map(rank => Batch { supplier: names[rank], score: rng.below(100_000_000) })
  time("suppliers", shows => rate_suppliers(batches, shows))

  // Now reading each name misses the cache.
  rng.shuffle(edit batches)
  time("suppliers, names scattered in memory", shows => rate_suppliers(batches, shows))
}

fn rate_suppliers(batches: [Batch], shows: Bool) -> Int {
  suppliers = allbut.each_group(batches, batch => batch.supplier)
  worst = suppliers.combine_by(batch => batch.score, Int.max_value(), min)
  tallies = suppliers.combine_by(
    batch => Tally { sum: batch.score, count: 1 },
    Tally {},
    (a, b) => Tally { sum: a.sum + b.sum, count: a.count + b.count },
  )

  folded_worst =
    suppliers.fold_any_order(Int.max_value(), (edit low, batch) => low = min(low, batch.score))
  folded_tallies = suppliers.fold_any_order(Tally {}, (edit tally, batch) => {
    tally.sum += batch.score
    tally.count += 1
  })

  finish(worst, shows)
    + finish(tallies, shows)
    + finish(folded_worst, shows)
    + finish(folded_tallies, shows)
}

data Range { from: Int, to: Int }

fn overlap(a: Range, b: Range) -> Range { Range { from: max(a.from, b.from), to: min(a.to, b.to) } }

fn time_ranges(edit rng: random.Rng) {
  ranges = List.filled_by(1_000_000, _ => Range { from: -rng.below(prime), to: rng.below(prime) })
  everything = Range { from: Int.min_value(), to: Int.max_value() }
  time("ranges", shows => finish(allbut.each_item(ranges).combine(everything, overlap), shows))
}

fn time_readings(edit rng: random.Rng) {
  readings = List.filled_by(1_000_000, _ => rng.below(prime))
  time("readings", shows => finish(allbut.each_neighborhood(readings, 50).combine(0, max), shows))
}

fn time_graph(edit rng: random.Rng) {
  values = List.filled_by(200_000, _ => rng.below(prime))
  var nearby = List.filled_by(values.size, node => [node].list())
  for _ in 0..5 * values.size {
    (a, b) = (rng.below(values.size), rng.below(values.size))
    nearby[a].push(b)
    nearby[b].push(a)
  }

  time("graph", shows => {
    nodes = allbut.each_set(values, nearby) catch _ { panic("each neighbor is a node") }
    finish(nodes.combine(0, max), shows)
  })
}

const prime = 1_000_000_007

data Matrix { a: Int, b: Int, c: Int, d: Int }
data Factor { group: Int, matrix: Matrix }

fn multiply(x: Matrix, y: Matrix) -> Matrix {
  Matrix {
    a: (x.a * y.a + x.b * y.c) % prime,
    b: (x.a * y.b + x.b * y.d) % prime,
    c: (x.c * y.a + x.d * y.c) % prime,
    d: (x.c * y.b + x.d * y.d) % prime,
  }
}

fn time_matrices(edit rng: random.Rng) {
  identity = Matrix { a: 1, b: 0, c: 0, d: 1 }
  matrices = List.filled_by(200_000, _ => {
    Matrix { a: rng.below(prime), b: rng.below(prime), c: rng.below(prime), d: rng.below(prime) }
  })

  factors = matrices.map(matrix => Factor { group: rng.below(500), matrix })
  time("matrices", shows => finish(allbut.each_item(matrices).combine(identity, multiply), shows))
  time("matrices by group", shows => {
    groups = allbut.each_group(factors, factor => factor.group)
    finish(groups.combine_by(factor => factor.matrix, identity, multiply), shows)
  })
}

data Good { weight: Int, value: Int }

fn pack(edit best: List<Int>, good: Good) {
  for room in reverse good.weight..best.size {
    best[room] = max(best[room], best[room - good.weight] + good.value)
  }
}

fn time_knapsack(edit rng: random.Rng) {
  goods = List.filled_by(2000, _ => Good { weight: 1 + rng.below(500), value: rng.below(1000) })
  time("knapsack", shows => {
    no_goods = List.filled(10_000, 0)
    finish(allbut.each_item(goods).fold_any_order(no_goods, pack, best => best[9999]), shows)
  })
}

data Flow { group: Int, amount: Int }

fn pour(edit level: Int, flow: Flow) { level = max(level + flow.amount, 0) }

fn time_tank(edit rng: random.Rng) {
  flows = List.filled_by(20_000, _ => Flow { group: rng.below(500), amount: rng.below(201) - 100 })
  time("tank", shows => finish(allbut.each_item(flows).fold_in_order(0, pour), shows))
  time("tank by group", shows => {
    finish(allbut.each_group(flows, flow => flow.group).fold_in_order(0, pour), shows)
  })
}

fn main() {
  chosen = Env.args().map(name => Job.from_name("{name}") else fail UnknownJob { name: "{name}" })
  for job in Job.all {
    if not chosen.is_empty() and not chosen.has(job) { continue }
    var rng = random.new(1)
    match job {
      :suppliers => time_suppliers(edit rng)
      :ranges => time_ranges(edit rng)
      :readings => time_readings(edit rng)
      :graph => time_graph(edit rng)
      :matrices => time_matrices(edit rng)
      :knapsack => time_knapsack(edit rng)
      :tank => time_tank(edit rng)
    }
  }
}

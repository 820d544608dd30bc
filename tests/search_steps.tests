// Compares each search with the model. Each item lists just its own position, and an answer lists
// those that were used, after the empty value's -1.
import allbut { Found, Omissions }
import sim
import ./helpers { Method }
import ./search_model

const empty: List<Int> = [-1]

fn items_of(size: Size) -> List<List<Int>> { List.filled_by(size, at => [at].list()) }

fn add(edit used: List<Int>, item: List<Int>) { used.extend(item) }

fn search(
  omissions: Omissions<List<Int>, Int>,
  method: Method,
  goal: fn(List<Int>, List<Int>) -> Bool,
) -> Found<Int, List<Int>>? {
  match method {
    :combine => omissions.search_combine(empty, (a, b) => a + b, goal)
    :combine_by => omissions.search_combine_by(item => copy item, empty, (a, b) => a + b, goal)
    :fold_in_order => omissions.search_fold_in_order(empty, add, goal)
    :fold_any_order => omissions.search_fold_any_order(empty, add, goal, used => used.sorted())
  }
}

// It asks for enough items to be absent, and then for a lucky hash, so that putting an omission
// back can help as well as harm.
data Goal { absent: Int, odds: Int, salt: Int }

fn Goal.is_met(self, overall: [Int], answer: [Int]) -> Bool {
  var hash = @salt
  for at in answer { hash = (hash * 31 + at + 2) % 1009 }
  overall.size - answer.size >= @absent and hash % @odds == 0
}

// Tries saying nothing, and then that none, a few, about half or all of them have to stay. Last, it
// says so of one at a time, since a few neighborhoods can hold back all the others.
fn compare(omissions: Omissions<List<Int>, Int>, omits: fn(label: Int, at: Int) -> Bool) {
  compare_staying(omissions, [], omits)
  for eighths in [0, 1, 4, 8] {
    staying = omissions.labels.filter(_ => Sim.below(8) < eighths)
    compare_staying(omissions.must_stay(label => staying.has(label)), staying, omits)
  }

  if omissions.labels.is_empty() { return }
  var told = copy omissions, so_far = List<Int>()
  for _ in 0..3 {
    chosen = sim.one_of(omissions.labels)
    told = told.must_stay(label => label == chosen)
    so_far.push(chosen)
    compare_staying(told, so_far, omits)
  }
}

fn compare_staying(
  omissions: Omissions<List<Int>, Int>,
  staying: [Int],
  omits: fn(label: Int, at: Int) -> Bool,
) {
  (size, labels) = (omissions.items.size, omissions.labels)
  goal = Goal { absent: Sim.below(size + 1), odds: 1 + Sim.below(4), salt: Sim.below(1009) }
  overall = answer_without(omissions, [], omits)
  var tried = List<List<Int>>()
  free = search_model.may_go(labels, staying, size, omits)
  may_go = List.filled_by(labels.size, at => at).filter(at => free.has(labels[at]))
  named = search_model.named(may_go, out => {
    answer = answer_without(omissions, out, omits)
    tried.push(answer)
    goal.is_met(overall, answer)
  })

  // If none may go, step 4 doesn't ask about the overall answer again.
  if may_go.is_empty() and not staying.is_empty() { tried.truncate(1) }

  expected = named.map(out => Found {
    overall,
    labels: out.map(omission => labels[omission]),
    without: answer_without(omissions, out, omits),
    put_back: out.map(back => answer_without(omissions, out.filter(other => other != back), omits)),
  })

  have_to_count =
    List.filled_by(size, at => at).filter(at => staying.any(label => omits(label, at)))
  for method in Method.all {
    var shown = List<List<Int>>()
    found = search(omissions, method, (first, answer) => {
      expect first == overall
      expect have_to_count.all(at => answer.has(at))
      shown.push(answer)
      goal.is_met(first, answer)
    })

    expect found == expected
    expect shown == tried
  }
}

fn answer_without(
  omissions: Omissions<List<Int>, Int>,
  out: [Int],
  omits: fn(label: Int, at: Int) -> Bool,
) -> List<Int> {
  empty + search_model.present(omissions.items.size, out, (omission, at) => {
    omits(omissions.labels[omission], at)
  })
}

type Count = Int where 0 <= it <= 40

test "a search of single items follows the steps" (size: Count) {
  compare(allbut.each_item(items_of(size)), (label, at) => at == label)
}

test "a search of neighborhoods follows the steps" (size: Count) {
  (items, radius) = (items_of(size), each(1, 2, 7, Int.max_value()))
  compare(allbut.each_neighborhood(items, radius), (center, at) => (at - center).abs() <= radius)
}

test "a search of groups follows the steps" (size: Count, count: Count) {
  items = items_of(size)
  keys = items.map(_ => 100 + Sim.below(count + 1))
  compare(allbut.each_group(items, item => keys[item[0]]), (key, at) => keys[at] == key)
}

test "a search of sets follows the steps" (size: Count, count: Count) {
  items = items_of(size)
  sets =
    List.filled_by(count, _ => List.filled_by(Sim.below(min(size, 6) + 1), _ => Sim.below(size)))
  compare(allbut.each_set(items, sets), (number, at) => sets[number].has(at))
}

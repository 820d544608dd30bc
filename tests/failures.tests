import allbut { Omissions }

type Kind = item | neighborhood | group | set
type Method = combine | combine_by | fold_in_order | fold_any_order

data Refused { call: Int }

// Runs a method with functions that fail at one of their calls, and returns the number of calls.
fn run(omissions: Omissions<Int, Int>, method: Method, failing: Int?) -> Int {
  var calls = 0
  _ = match method {
    :combine => omissions.combine(0, (_, _) => count(edit calls, failing))
    :combine_by => omissions.combine_by(_ => count(edit calls, failing), 0, max)
    :fold_in_order => omissions.fold_in_order(0, (edit n, _) => n = count(edit calls, failing))
    :fold_any_order => omissions.fold_any_order(0, (edit n, _) => n = count(edit calls, failing))
  }

  calls
}

fn count(edit calls: Int, failing: Int?) -> Int {
  calls += 1
  if failing == calls { fail Refused { call: calls } }
  0
}

test "a failure reaches the caller early or late, from any method, for any kind of omission" {
  items = List.filled_by(103, at => at)
  omissions = match each(Kind.all) {
    :item => allbut.each_item(items)
    :neighborhood => allbut.each_neighborhood(items, 2)
    :group => allbut.each_group(items, n => n % 39)
    :set => allbut.each_set(items, items[..39].map(n => [n, n / 2].list()))
  }

  method = each(Method.all)
  calls = run(omissions, method, none)
  for part in 0..=50 {
    call = 1 + (calls - 1) * part / 50
    expect run(omissions, method, call) fails refusal and refusal == Refused { call }
  }
}

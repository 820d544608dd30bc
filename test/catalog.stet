// Intersects 2,000 small rules, starting from a catalog of 100,000 ids. Each call has to fit in 100
// MiB and a second of the processor's time.
import allbut { Found, Omissions }
import tasks

// This rule allows one id fewer than the others.
const strict = 5

const limits = tasks.Limits { memory: 100 << 20, cpu: :total(1s) }

data WrongAnswer { name: Text }

data Rule { number: Int = 0, allows: Set<Int> }

fn ids(count: Size) -> Rule { Rule { allows: Set.of(List.filled_by(count, id => id)) } }

fn intersect(a: Rule, b: Rule) -> Rule { Rule { allows: a.allows.intersection(b.allows) } }

fn has_ten(_overall: Rule, rest: Rule) -> Bool { rest.allows.size >= 10 }

fn check(name: Str, rules: Omissions<Rule, Int>, covers_strict: fn(Int) -> Bool) {
  Console.print(name)
  catalog = ids(100_000)
  without = rules.labels.map(label => ids(if covers_strict(label) { 10 } else { 9 }))
  for results in [
    tasks.isolated(limits, () => rules.combine(catalog, intersect)),
    tasks.isolated(limits, () => rules.combine_by(rule => copy rule, catalog, intersect)),
  ] {
    if results.overall != ids(9) or results.without != without { fail WrongAnswer { name } }
  }

  labels = copy rules.labels.filter(covers_strict)[..1]
  expected = Found { overall: ids(9), labels, without: ids(10), put_back: [ids(9)] }
  for found in [
    tasks.isolated(limits, () => rules.search_combine(catalog, intersect, has_ten)),
    tasks.isolated(
      limits,
      () => rules.search_combine_by(rule => copy rule, catalog, intersect, has_ten),
    ),
  ] {
    if found != expected { fail WrongAnswer { name } }
  }
}

fn main() {
  rules =
    List.filled_by(2000, number => Rule { ..ids(if number == strict { 9 } else { 10 }), number })
  check("single items", allbut.each_item(rules), at => at == strict)
  check("neighborhoods", allbut.each_neighborhood(rules, 500), at => at <= strict + 500)
  for count in [2, rules.size] {
    in_turn = allbut.each_group(rules, rule => rule.number % count)
    check("{count} groups", in_turn, key => key == strict % count)
  }

  check("one set", allbut.each_set(rules, [[strict]]), _ => true)
  singles = List.filled_by(rules.size, at => [at].list())
  check("a set for each", allbut.each_set(rules, singles), set => set == strict)
}

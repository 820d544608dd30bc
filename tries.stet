// Shows a search's goal the answers that the steps try, and keeps those that it has to give. This
// is the part of a search that's the same however the answers are made.

part proofs/tries

import ./folding { added, is_answer }
import ./passes { Passes }
import ./shapes { Shape, numbers_of }
import ./staying { MayGo }
import ./steps { Problem, is_met }

// The numbers of the omissions that a search names, the answer without them all, and the answer
// with each one put back.
pub data Named<Answer: Copy + Owned> { out: List<Size>, without: Answer, put_back: List<Answer> }

// What step 1 names.
internal fn Named.no_omission(overall: Answer) -> Named<Answer> {
  claim result.out.is_empty()

  Named { out: [], without: overall, put_back: [] }
}

// What step 2 names.
internal fn Named.one_omission(
  omission: Size,
  take without: Answer,
  overall: Answer,
) -> Named<Answer> {
  Named { out: [omission], without, put_back: [overall] }
}

// Makes the answer for a try from `source`, unless no item is absent. Then it's `overall` itself,
// since floats could round differently a second time, and meet a goal that they missed in step 1.
internal inline fn answer_from<Source, Answer: Copy + Owned, E>(
  take source: Source,
  make: fn(take Source) -> Answer fails E,
  has_all_items: Bool,
  overall: Answer,
) -> Answer fails E {
  if has_all_items { overall } else { make(source) }
}

// Step 2. `singly` has an entry for each omission, in which `answer_in` finds the answer without
// it. That's a function so that joining needn't turn its list into one of optionals, which is
// slower. The list is taken, so that it's freed before the passes.
internal fn first_alone<Single, Answer: Copy + Owned, E>(
  take singly: List<Single>,
  answer_in: fn(Single) -> read Answer?,
  shape: Shape,
  may_go: MayGo,
  size: Size,
  goal: fn(Answer, Answer) -> Bool fails E,
  overall: Answer,
) -> Named<Answer>? fails E {
  require singly.size == shape.count(size)
  proved require shape.is_valid(size), may_go.flags.size == shape.count(size)
  claim if succeeds and result is some(named) {
    named.out.size == 1 and named.out.all(omission => omission < (old singly).size)
  }

  spec given = (old singly).map(single => copy answer_in(single))
  claim if succeeds {
    is_first_alone(result, given, shape, may_go.flags, goal, overall)
  }

  for omission, single in singly {
    if not may_go.has(omission) { continue }
    made = answer_in(single) else continue

    // This is the rule of `answer_from`, which would copy each answer.
    answer = if shape.is_empty_set(omission, size) { overall } else { made }
    if goal(overall, answer) { return Named.one_omission(omission, answer, overall) }
  }

  none
}

// Steps 3 and 4, partway through. `met` is the latest answer that met the goal, and `missed` has
// those that didn't in this pass. So once a pass puts nothing back, they're the search's results.
pub type Tries<Answer: Copy + Owned> {
  pub readonly passes: Passes,
  met: Answer? = none,
  missed: List<Answer> = [],
  shown: ProofOnly<Answer?> = proof_only(none),  // The latest answer that the goal was shown.
}

internal fn Tries.new(shape: Shape, may_go: MayGo, size: Size) -> Tries<Answer> {
  proved require shape.is_valid(size), may_go.flags.size == shape.count(size)
  claim result.passes.size == size and result.passes.count == shape.count(size)
  claim identical(result.passes.shape, shape)
    and result.passes.out == numbers_of(may_go.flags)
    and result.passes.next == 0
  claim result.met is none and result.missed.is_empty()

  Tries { passes: Passes.new(shape, may_go, size) }
}

// One try of step 3. `make` gives the answer with the next omission put back. Returns whether that
// met the goal, in which case it's back for good.
internal inline fn Tries.try_next<Answer: Copy + Owned, E>(
  edit self,
  make: fn() -> Answer fails E,
  goal: fn(Answer, Answer) -> Bool fails E,
  overall: Answer,
) -> Bool fails E {
  require not @passes.are_over()

  answer = answer_from((), _ => make(), @passes.would_have_all_items(), overall)
  is_put_back = goal(overall, answer)
  @record(answer, is_put_back)
  is_put_back
}

fn Tries.record(edit self, take answer: Answer, is_put_back: Bool) {
  require not @passes.are_over()
  claim @passes.out.size < old @passes.out.size
    or (@passes.out.size == old @passes.out.size and @passes.next > old @passes.next)
  claim @follow(old self, old answer, is_put_back)
  claim @shown is some(shown) and identical(shown, old answer)

  @shown = proof_only(some(answer))
  if is_put_back { @met = answer } else { @missed.push(answer) }
  @passes.advance(is_put_back)
  if @passes.next == 0 { @missed.clear() }
}

// Step 4. `make` turns `present` into the answer without those that are still out. It's only called
// if nothing was put back, since there may be no such answer, as with a mean of no items.
internal inline fn Tries.finish<Answer: Copy + Owned, Present, E>(
  take self,
  take present: Present,
  make: fn(take Present) -> Answer fails E,
  goal: fn(Answer, Answer) -> Bool fails E,
  overall: Answer,
) -> Named<Answer>? fails E {
  if @met is none and not @is_ruled_out() {
    answer = answer_from(present, make, @passes.have_all_items(), overall)
    if goal(overall, answer) { @met = answer }
  }

  @named()
}

fn Tries.named(take self) -> Named<Answer>? {
  claim if result is some(named) {
    named.out.all(omission => omission < (old self).passes.count)
  }

  Named { out: @passes.out, without: try @met, put_back: @missed }
}

// Whether `must_stay` has ruled out every omission. Step 4 then doesn't show the goal the overall
// answer again. If there are no omissions, none was ruled out, so it does. Only a goal that records
// its calls can tell the difference.
fn Tries.is_ruled_out(self) -> Bool { @passes.count > 0 and @passes.out.is_empty() }

// The claims are written in terms of these definitions, which are never compiled.

// Whether step 2 chose the first of these answers that meets the goal.
pub spec fn is_first_alone<Answer: Copy + Owned>(
  alone: Named<Answer>?,
  singly: [Answer?],
  shape: Shape,
  may_go: [Bool],
  goal: fn(Answer, Answer) -> Bool,
  overall: Answer,
) -> Bool {
  named = alone else return all_miss(singly, shape, may_go, goal, overall)
  named.out.size == 1
    and named.out[0] < singly.size
    and all_miss(singly[..named.out[0]], shape, may_go, goal, overall)
    and may_go.get(named.out[0]) == true
    and singly[named.out[0]] is some(made)
    and identical(named.without, if shape.omits_nothing(named.out[0]) { overall } else { made })
    and meets(named.without, goal, overall)
    and named.put_back.size == 1
    and identical(named.put_back[0], overall)
}

spec fn all_miss<Answer>(
  singly: [Answer?],
  shape: Shape,
  may_go: [Bool],
  goal: fn(Answer, Answer) -> Bool,
  overall: Answer,
) -> Bool {
  every omission, single in singly {
    if may_go.get(omission) == true and single is some(made) {
      not meets(if shape.omits_nothing(omission) { overall } else { made }, goal, overall)
    }
  }
}

pub spec fn is_overall_if_none_named<Answer: Copy + Owned>(
  outcome: Named<Answer>?,
  goal: fn(Answer, Answer) -> Bool,
  overall: Answer,
) -> Bool {
  named = outcome else return true
  named.out.size > 0 or (identical(named.without, overall) and meets(overall, goal, overall))
}

pub spec fn meets<Answer>(
  answer: Answer,
  goal: fn(Answer, Answer) -> Bool,
  overall: Answer,
) -> Bool {
  if ask(answer, goal, overall) returns _ { ask(answer, goal, overall) } else { false }
}

fn ask<Answer>(answer: Answer, goal: fn(Answer, Answer) -> Bool, overall: Answer) -> Bool {
  goal(overall, answer)
}

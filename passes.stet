// The passes of a search's step 3: which omissions are out, which to try putting back next, and
// which items that would bring back. It knows nothing of the answers.
//
// An item can only come back with the last omission that covers it, so a pass tries it at most
// once, however many omissions overlap there.

part proofs/passes

import ./positions { is_rising }
import ./shapes { Shape, mark, numbers_of, run_of }
import ./staying { MayGo }

// `out` has the omissions that were out when this pass began. Those before `next` have been tried,
// and `kept` has the ones among them that stay out.
//
// Only sets need `owners`. For each item, it has a set in `kept` that covers it, or else the last
// one in `out` that does.
//
// Some can be out while no item is, if they're empty sets. All those in `out` from `empty_from` on
// are, and `are_kept_empty` says whether all those in `kept` are.
pub type Passes {
  pub readonly shape: Shape,
  pub readonly size: Size,
  pub readonly count: Size,
  pub readonly out: List<Size>,
  pub readonly next: Size,
  pub readonly kept: List<Size>,
  owners: List<Size>,
  empty_from: Size,
  are_kept_empty: Bool,
}
  where count == shape.count(size)
    and out.all(omission => omission < count)
    and kept.all(omission => omission < count)
    and kept.size <= next <= out.size
    and (shape is not :sets(_) or owners.size == size)
  claim @shape.is_valid(@size) and is_rising(@kept + @out[@next..])
  claim @kept.size < @next or @kept == @out[..@next]
  claim @next < @out.size or @kept.size == @next
  claim are_owners(@owners, @shape, @kept, @out[@next..])
  claim is_empty_from(@empty_from, @shape, @out)
    and @are_kept_empty == @shape.all_omit_nothing(@kept)

// Starts with every omission out that may go.
internal fn Passes.new(shape: Shape, may_go: MayGo, size: Size) -> Passes {
  proved require shape.is_valid(size), may_go.flags.size == shape.count(size)
  claim result.size == size and result.count == shape.count(size)
  claim identical(result.shape, shape)
    and result.out == numbers_of(may_go.flags)
    and result.next == 0

  count = shape.count(size)
  var out = run_of(0, count)
  if not may_go.has_all() { out.retain(omission => may_go.has(omission)) }
  proof filter_gives_may_go(may_go, count)
  var owners = List<Size>()
  if shape is :sets(_) {
    owners.grow_to(size, 0)
    assign_owners(edit owners, shape, out)
  }

  empty_from = start_of_empty_sets(shape, out, size)
  Passes { shape, size, count, out, next: 0, kept: [], owners, empty_from, are_kept_empty: true }
}

// Where the empty sets at the end of some omissions begin.
fn start_of_empty_sets(shape: Shape, omissions: [Size], size: Size) -> Size {
  require omissions.all(omission => omission < shape.count(size))
  proved require shape.is_valid(size)
  claim is_empty_from(result, shape, omissions)

  for at, omission in reverse omissions {
    if not shape.is_empty_set(omission, size) { return at + 1 }
  }

  0
}

// Makes the last of these omissions that covers an item its owner.
fn assign_owners(edit owners: [Size], shape: Shape, omissions: [Size]) {
  require omissions.all(omission => omission < shape.count(owners.size))
  proved require shape.is_valid(owners.size), is_rising(omissions)
  claim are_assigned(owners, old owners, shape, omissions)

  for omission in omissions {
    mark(edit owners, shape.positions(omission, owners.size), omission)
  }
}

// Whether a whole pass has put nothing back.
internal fn Passes.are_over(self) -> Bool { @next == @out.size }

// Whether no item is absent now.
internal fn Passes.have_all_items(self) -> Bool {
  claim result == @shape.all_omit_nothing(@current())

  @are_kept_empty and @empty_from <= @next
}

// The same, with the next omission put back.
internal fn Passes.would_have_all_items(self) -> Bool {
  claim result == @shape.all_omit_nothing(@candidate())

  @are_kept_empty and @empty_from <= @next + 1
}

// The positions, in order, that the next omission covers and no other that's out does.
internal fn Passes.returning(self) -> List<Size> {
  require not @are_over()
  claim result.all(at => at < @size)
  claim @shape.are_returning(result, @current(), @candidate(), @size)

  omission = @out[@next]
  returning = match @shape {
    :windows(radius) => window_between(@kept, omission, @out[@next + 1..], radius, @size)
    :groups(_, _) => @shape.positions(omission, @size)
    :sets(_) => owned_by(omission, @shape.positions(omission, @size), @owners)
  }

  proof only_its_own_return(self, returning)
  returning
}

// The part of a window that the nearest ones on either side of it don't cover.
fn window_between(
  earlier: [Size],
  center: Size,
  later: [Size],
  radius: Size,
  size: Size,
) -> List<Size> {
  proved require is_rising(earlier + [center] + later)
  claim result.all(at => at < size)
  claim is_rising(result)
  claim every at in 0..size {
    result.has(at)
      == (center - radius <= at <= center + radius
        and (every other in earlier { other + radius < at })
        and every other in later { at < other - radius })
  }

  var from = max(center - radius, 0), to = min(center + radius + 1, size)
  if earlier.last() is some(before) { from = max(from, min(before + radius + 1, size)) }
  if later.first() is some(after) { to = min(to, max(after - radius, 0)) }
  run_of(from, to)
}

fn owned_by(omission: Size, members: [Size], owners: [Size]) -> List<Size> {
  require members.all(at => at < owners.size)
  proved require is_rising(members)
  claim result.all(at => at < owners.size)
  claim is_rising(result)
  claim every at, owner in owners { result.has(at) == (members.has(at) and owner == omission) }

  members.filter(at => owners[at] == omission)
}

// Puts the next omission back for good, or keeps it out, and moves on.
internal fn Passes.advance(edit self, is_put_back: Bool) {
  require not @are_over()
  claim @out.size < old @out.size or (@out.size == old @out.size and @next > old @next)
  claim @follow(old self, is_put_back)
  claim @current() == if is_put_back { (old self).candidate() } else { (old self).current() }

  omission = @out[@next]
  @next += 1
  if not is_put_back {
    @kept.push(omission)
    if not @shape.is_empty_set(omission, @size) { @are_kept_empty = false }
    if @shape is :sets(_) { assign_owners(edit @owners, @shape, [omission]) }
  }

  if @next == @out.size and @kept.size < @out.size {
    (@out, @next, @kept) = (@kept, 0, [])
    (@empty_from, @are_kept_empty) = (start_of_empty_sets(@shape, @out, @size), true)
    if @shape is :sets(_) { assign_owners(edit @owners, @shape, @out) }
  }
}

// The claims are written in terms of these definitions, which are never compiled.

// The omissions that are out now.
pub spec fn Passes.current(self) -> [Int] { @kept + @out[@next..] }

// The same, with the next one put back.
pub spec fn Passes.candidate(self) -> [Int] { @kept + @out[min(@next + 1, @out.size)..] }

// Whether these are the passes one try after `before`.
pub spec fn Passes.follow(self, before: Passes, is_put_back: Bool) -> Bool {
  if before.next == before.out.size or @count != before.count { return false }
  kept = if is_put_back { before.kept } else { before.kept + [before.out[before.next]] }
  if before.next + 1 == before.out.size and kept.size < before.out.size {
    @out == kept and @next == 0
  } else {
    @out == before.out and @next == before.next + 1 and @kept == kept
  }
}

// The passes of a search's step 3: which omissions are out, which to try putting back next, and
// which items that would bring back. It knows nothing of the answers.
//
// An item can only come back with the last omission that covers it, so a pass tries it at most
// once, however many omissions overlap there.

import ./shapes { Shape, run_of }

// `out` has the omissions that were out when this pass began. Those before `next` have been tried,
// and `kept` has the ones among them that stay out.
//
// Only sets need `holders`. For each item, it has a set in `kept` that covers it, or else the last
// one in `out` that does.
pub type Passes {
  shape: Shape,
  pub readonly size: Size,
  pub readonly count: Size,
  pub readonly out: List<Size>,
  pub readonly next: Size,
  pub readonly kept: List<Size>,
  holders: List<Size>,
}
  where count == shape.count(size)
    and out.all(omission => omission < count)
    and kept.all(omission => omission < count)
    and kept.size <= next <= out.size
    and (shape is not :sets(_) or holders.size == size)

// Starts with every omission out.
internal fn Passes.new(shape: Shape, size: Size) -> Passes {
  claim result.size == size and result.count == shape.count(size)

  count = shape.count(size)
  holders = List<Size>.filled(if shape is :sets(_) { size } else { 0 }, 0)
  var passes = Passes { shape, size, count, out: [], next: 0, kept: [], holders }
  passes.begin(run_of(0, count))
  passes
}

fn Passes.begin(edit self, take out: List<Size>) {
  require out.all(omission => omission < @count)
  claim @out.size == (old out).size and @next == 0

  for omission in out { @hold(omission) }
  (@out, @next, @kept) = (out, 0, [])
}

fn Passes.hold(edit self, omission: Size) {
  require omission < @count

  if @shape is not :sets(_) { return }
  for at in @shape.positions(omission, @size) { @holders[at] = omission }
}

// Whether a whole pass has put nothing back.
internal fn Passes.are_over(self) -> Bool { @next == @out.size }

// The positions, in order, that the next omission covers and no other that's out does.
internal fn Passes.returning(self) -> List<Size> {
  require not @are_over()
  claim result.all(at => at < @size)

  omission = @out[@next]
  match @shape {
    :windows(radius) => {
      var from = max(omission - radius, 0), to = min(omission + radius + 1, @size)
      if @kept.last() is some(before) { from = max(from, min(before + radius + 1, @size)) }
      if @out.get(@next + 1) is some(after) { to = min(to, max(after - radius, 0)) }
      run_of(from, to)
    }
    :groups(_, _) => @shape.positions(omission, @size)
    :sets(_) => @shape.positions(omission, @size).filter(at => @holders[at] == omission)
  }
}

// Puts the next omission back for good, or keeps it out, and moves on.
internal fn Passes.advance(edit self, is_put_back: Bool) {
  require not @are_over()
  claim @out.size < old @out.size or (@out.size == old @out.size and @next > old @next)

  omission = @out[@next]
  @next += 1
  if not is_put_back {
    @kept.push(omission)
    @hold(omission)
  }

  if @next == @out.size and @kept.size < @out.size { @begin(@kept) }
}

// The slow, obvious version, written from SPEC.md. It calls nothing in the package.

// Items that can all be told apart, so that a joined text shows which were used and in what order.
pub fn tokens(count: Size) -> List<Text> { List.filled_by(count, at => "<{at}>") }

// Joins the items that aren't omitted, in their original order.
pub fn text_without(items: [Text], is_omitted: fn(Int) -> Bool) -> Text {
  var text = ""
  for at, item in items {
    if not is_omitted(at) { text.add(item) }
  }

  text
}

// Turns generated numbers into sets of positions in a list that isn't empty.
pub fn sets_within(size: Size, picks: [List<u8>]) -> List<List<Int>> {
  picks.map(set => set.map(pick => Int(pick) % size))
}

// With so few keys, generated items often share one.
pub type Color = red | green | blue | black | white

// The positions that aren't omitted, in order.
pub fn positions_without(size: Size, is_omitted: fn(Int) -> Bool) -> List<Int> {
  List.filled_by(size, at => at).filter(at => not is_omitted(at))
}

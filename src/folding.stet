// Plain folding, which the other modules build on.

pub fn add_all<State: Copy, Item, E>(
  edit state: State,
  items: [Item],
  add: fn(edit State, Item) fails E,
) fails E {
  for item in items { add(edit state, item) }
}

// A quick check of the module by itself. AGENTS.md says where the other tests are.

// What's done to a light switch. Doing one thing after another is associative, and order matters.
type Touch = leave | flip | turn_on | turn_off

table then(first: Touch, second: Touch) -> Touch {
  _         | :turn_on  => :turn_on
  _         | :turn_off => :turn_off
  _         | :leave    => first
  :leave    | :flip     => :flip
  :flip     | :flip     => :leave
  :turn_on  | :flip     => :turn_off
  :turn_off | :flip     => :turn_on
}

fn use_each_method<Label: Copy + Equal>(omissions: Omissions<Touch, Label>) {
  combined = omissions.combine(:flip, then)
  expect omissions.combine_by(touch => touch, :flip, then) == combined
  expect omissions.fold_in_order(Touch.flip, (edit all, touch) => all = then(all, touch))
    == combined
  expect omissions.fold_any_order(
    false,
    (edit is_odd, touch) => is_odd = is_odd != (touch is :flip),
  ) == omissions.combine_by(touch => touch is :flip, false, (a, b) => a != b)
}

test "the methods agree with each other, for each kind of omission" (
  touches: [Touch; 9],
  picks: [[u8; 3]; 5],
  radius: u8,
) {
  use_each_method(each_neighborhood(touches, radius % 4))
  use_each_method(each_group(touches, touch => touch))
  use_each_method(each_set(touches, picks.map(set => set.map(pick => Int(pick) % touches.size))))
}

data NoKey {}

expect each_group([1, 0], n => 6.checked_div(n) else fail NoKey {}) fails NoKey {}

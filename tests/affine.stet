// Items for which order matters, which the script test/in_order.stet uses too.

// The function x => scale * x + shift.
pub data Step { scale: u64, shift: u64 }

// This is associative, and depends on the steps' order.
pub fn compose(first: Step, second: Step) -> Step {
  Step { scale: first.scale *% second.scale, shift: first.shift *% second.scale +% second.shift }
}

// An empty value that isn't neutral.
pub const start = Step { scale: 3, shift: 7 }

// Lemmas for allbut.stet.

part of allbut

// Ties `remaining` to the definitions that each shape's own module uses.
proof fn remaining_by_shape<Item, Label: Copy, Value>(
  omissions: Omissions<Item, Label>,
  values: [Value],
) {
  require values.size == omissions.items.size
  claim every omission in 0..omissions.labels.size {
    identical(omissions.remaining(values, omission), match omissions.shape {
      :windows(radius) => windows.remaining(values, omission, radius)
      :groups(omitted, _) | :sets(omitted) => positions.remaining(values, omitted.set(omission))
    })
  }

  remaining_of_one(omissions, values)
  shapes.remaining_singly(omissions.shape, values)
}

proof fn remaining_of_one<Item, Label: Copy, Value>(
  omissions: Omissions<Item, Label>,
  values: [Value],
) {
  claim every omission in 0..omissions.labels.size {
    identical(omissions.remaining(values, omission), omissions.shape.remaining(values, [omission]))
  }

  if values.size > 0 { remaining_of_one(omissions, values[..values.size - 1]) }
}

// Lemmas for allbut.stet.

part of allbut

// Ties `remaining` to the definitions that each shape's own module uses.
proof fn remaining_by_shape<Item, Label: Copy, Value>(
  omissions: Omissions<Item, Label>,
  values: [Value],
) {
  require values.size == omissions.items.size
  claim every omission in 0..omissions.labels.size {
    identical(omissions.remaining(values, omission), match omissions.shape {
      :windows(radius) => windows.remaining(values, omission, radius)
      :groups(omitted, _) | :sets(omitted) => positions.remaining(values, omitted.set(omission))
    })
  } by {
    remaining_of_prefix(omissions, values, omission)
  }
}

proof fn remaining_of_prefix<Item, Label: Copy, Value>(
  omissions: Omissions<Item, Label>,
  values: [Value],
  omission: Int,
) {
  require 0 <= omission < omissions.labels.size
  claim identical(omissions.remaining(values, omission), match omissions.shape {
    :windows(radius) => values[..min(max(omission - radius, 0), values.size)]
      + values[min(omission + radius + 1, values.size)..]
    :groups(omitted, _) | :sets(omitted) => positions.remaining(values, omitted.set(omission))
  })

  if values.size > 0 {
    remaining_of_prefix(omissions, values[..values.size - 1], omission)
  }
}

// Ties `remaining` to the definition for several omissions, which the search uses.
proof fn remaining_singly<Item, Label: Copy, Value>(
  omissions: Omissions<Item, Label>,
  values: [Value],
) {
  claim every omission in 0..omissions.labels.size {
    identical(omissions.remaining(values, omission), omissions.shape.remaining(values, [omission]))
  }

  if values.size > 0 { remaining_singly(omissions, values[..values.size - 1]) }
}

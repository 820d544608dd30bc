fn Sets.lists(self) -> List<List<Int>> {
  List.filled_by(@count(), number => {
    list = List.filled_by(
      @starts[number + 1] - @starts[number],
      k => @member_in(@starts[number] + k, 0, any_size),
    )
    for at in list {
      expect @slot_from(number, at) - @starts[number] == list.find(at)
    }

    list
  })
}

test "lists of every short length are sorted, whether or not their positions fit in 32 bits" {
  size = each(50, (1 << 32) - 1, 1 << 32, 1 << 40)
  lists = List.filled_by(40, length => {
    List.filled_by(length, k => size - 1 - k * k * 987_654_321 % size)
  })

  expect of_lists(lists, size).lists() == lists.map(list => list.sorted())
}

test "the first stray position is reported, whichever batch it's in" {
  size = each(50, 1 << 40)
  var lists = List.filled(3 * batch_size, [0].list())
  lists[batch_size + 5] = [1, size, -1]
  lists[2 * batch_size] = [-2]
  expect of_lists(lists, size) fails stray
    and stray == Stray { set: batch_size + 5, position: size }
}

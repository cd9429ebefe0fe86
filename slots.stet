// The driver never allocates, so each of its lists is the first so many slots of an array.

must not panic

// Moves the wanted items to the front, in order, and returns how many there are.
pub fn drop_where<T: Plain + Equal>(edit items: [T], is_unwanted: pure fn(T) -> Bool) -> Size {
  claim result <= items.size
  claim every i in 0..items.size {
    is_unwanted(old items[i]) or any j in 0..result { items[j] == old items[i] }
  }

  var kept = 0
  for i in 0..items.size {
    invariant kept <= i and every k in i..items.size { items[k] == old items[k] }

    // Each wanted item so far has been moved down among those that are kept.
    invariant every k in 0..i {
      is_unwanted(old items[k]) or any j in 0..kept { items[j] == old items[k] }
    }

    if is_unwanted(items[i]) { continue }
    items[kept] = items[i]
    kept += 1
  }

  kept
}

test "the wanted items keep their order" (numbers: List<u8>) {
  var items = copy numbers
  kept = drop_where(edit items[..], number => number % 2 == 0)
  expect items[..kept] == numbers.filter(number => number % 2 == 1)
}

// Notes what a supposition changes, so that it can be taken back at the cost of those changes.
// Copying a long history for each one would cost far more.
//
// A trail's owner has two methods. `mark` opens the trail, and `take_back` closes it and undoes
// each change, newest first.

pub data Trail<T> { is_open: Bool = false, changes: List<T> = [] }

pub fn Trail.open(edit self) {
  @is_open = true
  @changes.clear()
}

// A change is only noted while the trail is open.
pub fn Trail.note(edit self, take change: T) {
  if @is_open { @changes.push(change) }
}

// Returns the changes since it was opened. The newest is the last.
pub fn Trail.close(edit self) -> List<T> {
  @is_open = false
  replace(edit @changes, [])
}

// An item of a list was overwritten.
pub data Change<T> { at: Size, was: T }

// What the items were as the trail was opened, given what they are now.
pub spec fn rewound<T: Copy>(items: [T], changes: [Change<T>]) -> [T] {
  claim result.size == items.size

  last = changes.last() else return items
  earlier = if last.at < items.size { items.with_item_at(last.at, last.was) } else { items }
  rewound(earlier, changes[..changes.size - 1])
}

test "a trail has just the changes since it was last opened" {
  var trail = Trail<Int> {}
  trail.note(1)
  trail.open()
  for change in [2, 3] { trail.note(change) }
  expect trail.close() == [2, 3]

  trail.note(4)
  expect trail.close() == []
}

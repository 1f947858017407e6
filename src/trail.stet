// Remembers what the items of a list were, so that a supposition can be taken back at the cost of
// what it changed. Copying a long history for each one would cost far more.

pub data Change<T> { at: Size, was: T }

// Changes are only noted while it's open.
pub data Trail<T> { is_open: Bool = false, changes: List<Change<T>> = [] }

pub fn Trail.note(edit self, at: Size, take was: T) {
  if @is_open { @changes.push(Change { at, was }) }
}

// What the items were as the trail was opened, given what they are now.
pub spec fn rewound<T: Copy>(items: [T], changes: [Change<T>]) -> [T] {
  claim result.size == items.size

  last = changes.last() else return items
  earlier = if last.at < items.size { items.with_item_at(last.at, last.was) } else { items }
  rewound(earlier, changes[..changes.size - 1])
}

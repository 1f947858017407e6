// The reads that are waiting for more to be known of a store in doubt.
//
// Of the stores that could explain a read, it only watches a few, its *witnesses*. The latest are
// the quickest to find, but all reads may then watch the same ones. If stores are placed from the
// last one back, as a linked list's are, each wakes every read for nothing. That's a *stampede*.
import ./path { Step }
import ./reads { PendingReads, Read }

pub type Watchers {
  read_count: Size,
  by_store: Map<Step, List<Read>> = Map(),
  before_mark: Map<Step, List<Read>> = Map(),
  wakes: Size = 0,

  // In a stampede, this has each read's newest witnesses, so that its former ones don't wake it.
  newest: Map<Read, List<Step>> = Map(),
}

pub fn Watchers.new(read_count: Size) -> Watchers { Watchers { read_count } }

pub fn Watchers.is_stampede(self) -> Bool { @wakes > @read_count }

pub fn Watchers.watch(edit self, read: Read, take witnesses: List<Step>) {
  for store in witnesses { @by_store.get_or_insert(store, []).push(read) }
  if @is_stampede() { @newest[read] = witnesses }
}

// Queues each read that's waiting for the store.
pub fn Watchers.wake(edit self, store: Step, edit pending: PendingReads) {
  var reads = @by_store.swap_remove(store) else []
  if @before_mark.get(store) is some(older) { reads.extend(older) }
  @wakes += reads.size
  for read in reads {
    if @newest.get(read)?.has(store) != false { pending.add(read) }
  }
}

// Ends any stampede, once no read is left to settle.
pub fn Watchers.calm(edit self) {
  @wakes = 0
  @newest = Map()
}

pub fn Watchers.mark(edit self) { @before_mark = replace(edit @by_store, Map()) }

// Leaves each read watching what it did at the mark.
pub fn Watchers.take_back(edit self) {
  @by_store = replace(edit @before_mark, Map())
  @calm()
}

test "a read isn't woken by its former witnesses, unless the new ones are taken back" {
  var watchers = Watchers(1), pending = PendingReads(1)
  read = Read.at_step(0)
  watchers.watch(read, [7, 8, 9])
  watchers.mark()
  for store in [9, 8] { watchers.wake(store, edit pending) }
  expect watchers.is_stampede() and pending.next() == read

  watchers.watch(read, [3])
  watchers.wake(7, edit pending)
  expect pending.next() is none
  watchers.wake(3, edit pending)
  expect pending.next() == read

  watchers.take_back()
  watchers.wake(7, edit pending)
  expect pending.next() == read
}

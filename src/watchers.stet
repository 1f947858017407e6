// The reads that are waiting for more to be known of a store in doubt.
//
// Of the stores that could explain a read, it only watches a few, its *witnesses*. The latest are
// the quickest to find, but all reads may then watch the same ones. If stores are placed from the
// last one back, as a linked list's are, each wakes every read for nothing. That's a *stampede*.
//
// In a stampede the witnesses are picked at random, and so seldom wake a read, in whatever order
// the stores are placed. Putting off the woken reads would be as quick, but what's recovered can
// depend on the order of the reads.
import random { Rng }
import ./doubts { Doubts }
import ./path { Step }
import ./reads { PendingReads, Read }
import ./sources { Explanation, Sighting }

pub type Watchers {
  read_count: Size,
  by_store: Map<Step, List<Read>> = Map(),
  before_mark: Map<Step, List<Read>> = Map(),  // This is empty unless there's a mark.
  wakes: Size = 0,

  // In a stampede, this has each read's newest witnesses, so that its former ones don't wake it.
  newest: Map<Read, List<Step>> = Map(),

  // `take_back` doesn't rewind this, since any witnesses give a read the same explanation.
  rng: Rng = random.new(0),
}

pub fn Watchers.new(read_count: Size) -> Watchers { Watchers { read_count } }

fn Watchers.is_stampede(self) -> Bool { @wakes > @read_count }

// Explains what the read saw, and has it watch the stores that shape that explanation.
pub fn Watchers.explain(edit self, read: Read, sighting: Sighting, doubts: Doubts) -> Explanation {
  claim result.explains(sighting, doubts)

  split = if @is_stampede() { random_split(sighting, doubts, edit @rng) } else { sighting.to }
  var witnesses = List<Step>()
  found = explain_at(split, sighting, doubts, store => witnesses.push(store))
  @watch(read, witnesses)
  found
}

// Takes the witnesses from just before `split`, if it can. Any split gives the same word, and the
// same sole source.
fn explain_at(split: Step, sighting: Sighting, doubts: Doubts, witness: fn(Step)) -> Explanation {
  require sighting.from <= split <= sighting.to
  claim result.explains(sighting, doubts)

  earlier = sighting.add_stores(sighting.without_stores(), doubts, sighting.from, split, witness)
  sighting.add_stores(earlier, doubts, split, sighting.to, witness)
}

// Picks a store that could explain the sighting, and returns the step after it. If there's none, it
// returns the sighting's own step.
fn random_split(sighting: Sighting, doubts: Doubts, edit rng: Rng) -> Step {
  Sighting { address, seen, from, to, .. } = sighting
  last = doubts.latest(address, seen, from, to) else return to
  var start = from
  loop {
    end = rng.between(start, last) + 1
    if doubts.latest(address, seen, start, end) is some(store) { return store + 1 }
    start = end
  }
}

fn Watchers.watch(edit self, read: Read, take witnesses: List<Step>) {
  for store in witnesses { @by_store.get_or_insert(store, []).push(read) }
  if @is_stampede() { @newest[read] = witnesses }
}

// Queues each read that's waiting for the store.
pub fn Watchers.wake(edit self, store: Step, edit pending: PendingReads) {
  var reads = @by_store.swap_remove(store) else []
  if @before_mark.get(store) is some(older) { reads.extend(older) }
  @wakes += reads.size
  for read in reads {
    if @newest.get(read)?.has(store) != false { pending.add(read) }
  }
}

// Ends any stampede, once no read is left to settle.
pub fn Watchers.calm(edit self) {
  @wakes = 0
  @newest = Map()
}

// This has no trail, for speed. A trail would have to note every watch, and keep every list that's
// woken. Instead the whole map is set aside, at no cost, and `wake` only reads it.
pub fn Watchers.mark(edit self) { @before_mark = replace(edit @by_store, Map()) }

// Leaves each read watching what it did at the mark.
pub fn Watchers.take_back(edit self) {
  @by_store = replace(edit @before_mark, Map())
  @calm()
}

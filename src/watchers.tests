import ./bits { Bits, exactly }
import ./doubts { Doubt, Reach }
import ./samples { vague_below }

// What a read learns, and the store that learns from it.
fn Explanation.outcome(self) -> (Bits, Size, Step?) {
  (@word, min(@sources, 2), if @sources == 1 { @suspect } else { none })
}

test "any split gives the same explanation, and its witnesses alone give it too" (seed: Int) {
  var rng = random.new(seed)
  steps = rng.between(1, 100)
  var doubts = Doubts(steps)
  for _ in 0..rng.below(steps) {
    reach = Reach(vague_below(16, edit rng), exactly(0), bits.unknown)
    _ = doubts.set(rng.below(steps), Doubt { reach, word: vague_below(16, edit rng) })
  }

  for address in u32(0)..16 {
    seen = vague_below(16, edit rng)
    sighting = Sighting { address, seen, held: exactly(0), from: 0, to: steps }
    var witnesses = Doubts(steps)
    found = explain_at(rng.below(steps), sighting, doubts, store => {
      _ = witnesses.set(store, doubts.of(store))
    })

    for other in [doubts, witnesses] { expect sighting.explain(other).outcome() == found.outcome() }
  }
}

test "a read isn't woken by its former witnesses, unless the new ones are taken back" {
  var watchers = Watchers(1), pending = PendingReads(1)
  read = Read.at_step(0)
  watchers.watch(read, [7, 8, 9])
  watchers.mark()
  for store in [9, 8] { watchers.wake(store, edit pending) }
  expect watchers.is_stampede() and pending.next() == read

  watchers.watch(read, [3])
  watchers.wake(7, edit pending)
  expect pending.next() is none
  watchers.wake(3, edit pending)
  expect pending.next() == read

  watchers.take_back()
  watchers.wake(7, edit pending)
  expect pending.next() == read
}

fn vague_digit(edit rng: Rng) -> Bits { bits.partly(u32(rng.below(16)), ~u32(rng.below(16))) }

// What a read learns, and the store that learns from it.
fn Explanation.outcome(self) -> (Bits, Size, Step?) {
  (@word, min(@sources, 2), if @sources == 1 { @suspect } else { none })
}

test "any split gives the same explanation, and its witnesses alone give it too" (seed: Int) {
  var rng = random.new(seed)
  steps = rng.between(1, 100)
  zeros = List.filled(16, u32(0))
  facts: ProofOnly<Facts> =
    proof_only(Facts { run: runs.any_run(), relations: [], truth: Truth {} })
  var memory = Memory(steps, zeros, zeros, facts)
  empty = copy memory
  for _ in 0..rng.below(steps) {
    reach = Reach(vague_digit(edit rng), exactly(0), bits.unknown)
    _ = memory.doubts.set(rng.below(steps), Doubt { reach, word: vague_digit(edit rng) })
  }

  for address in u32(0)..16 {
    seen = vague_digit(edit rng)
    var witnesses = copy empty
    found = memory.explain(address, none, rng.below(steps), steps, seen, Values(), store => {
      _ = witnesses.doubts.set(store, memory.doubts.of(store))
    })

    for other in [memory, witnesses] {
      expect other.explain(address, none, steps, steps, seen, Values(), _ => {}).outcome()
        == found.outcome()
    }
  }
}

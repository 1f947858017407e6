import random { Rng }

fn vague_digit(edit rng: Rng) -> Bits { bits.partly(u32(rng.below(8)), ~u32(rng.below(8))) }

test "a search finds what a scan of every step does" (seed: Int) {
  var rng = random.new(seed)
  steps = rng.between(1, 70)
  var doubts = Doubts(steps), plain = List<Doubt?>.filled(steps, none)
  for _ in 0..100 {
    step = rng.below(steps)
    var doubt: Doubt? = none
    if rng.chance(0.6) {
      (base, offset) = (vague_digit(edit rng), vague_digit(edit rng))
      reach = Reach { base, offset, address: vague_digit(edit rng) }
      doubt = Doubt { reach, word: vague_digit(edit rng) }
    }

    expect doubts.set(step, doubt) == (plain[step] != doubt)
    plain[step] = doubt

    to = rng.below(steps + 1)
    from = rng.below(to + 1)
    (word, address) = (vague_digit(edit rng), u32(rng.below(8)))
    found = plain[from..to].find_last_where(entry => entry?.could_put(word, address) == true)
    expect doubts.latest(from, to, entry => entry.could_put(word, address))
      == found.map(index => from + index)
  }
}

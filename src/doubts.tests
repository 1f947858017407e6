import random { Rng }
import ./arithmetic { Equation }
import ./samples { vague_below }

test "a lookup finds what a scan of every step does" (seed: Int) {
  var rng = random.new(seed)
  steps = rng.between(1, 70)
  var doubts = Doubts(steps), plain = List<Doubt?>.filled(steps, none)
  for _ in 0..100 {
    step = rng.below(steps)
    var doubt: Doubt? = none
    if rng.chance(0.6) {
      (base, offset) = (vague_below(8, edit rng), vague_below(8, edit rng))
      reach = Reach(base, offset, vague_below(8, edit rng))
      doubt = Doubt { reach, word: vague_below(8, edit rng) }
    }

    expect doubts.set(step, doubt) == (plain[step] != doubt)
    plain[step] = doubt

    to = rng.below(steps + 1)
    from = rng.below(to + 1)
    (word, address) = (vague_below(8, edit rng), u32(rng.below(8)))
    found = plain[from..to].find_last_where(entry => entry?.could_put(word, address) == true)
    expect doubts.latest(address, word, from, to) == found.map(index => from + index)
  }
}

fn store_to_table(start: u32, size: u32) -> Doubt { store_by_mask(start, size - 1) }

fn store_by_mask(start: u32, mask: u32) -> Doubt {
  index = bits.partly(0, ~mask)
  sum = arithmetic.add(Equation { left: bits.exactly(start), right: index, answer: bits.unknown })
  Doubt { reach: Reach(sum.left, sum.right, sum.answer), word: bits.unknown }
}

// Gives each step one of the stores, none of which could have put the word at the address. Returns
// how many entries a lookup needs to see that.
fn looks_to_rule_out(stores: [Doubt], steps: Size, address: u32, word: Bits, edit rng: Rng) -> Int {
  var doubts = Doubts(steps), looks = 0
  for step in 0..steps { _ = doubts.set(step, rng.choice(stores)) }
  found = doubts.latest_where(address, word, 0, steps, _ => {
    looks += 1
    true
  })

  expect found is none
  looks
}

test "a lookup skips the stores to distant tables, however they're mixed" (seed: Int) {
  var rng = random.new(seed), stores = List<Doubt>()
  address = u32(rng.below(0x1_0000))
  for _ in 0..8 {
    (start, size) = (u32(rng.below(0xe000)), u32(2) << rng.below(13))
    if address + 1024 < start or start + size + 1024 < address {
      stores.push(store_to_table(start, size))
    }
  }

  steps = rng.between(1, 500)
  expect looks_to_rule_out(stores, steps, address, bits.unknown, edit rng) <= steps.bit_width()
}

test "a lookup skips the stores to a record's other fields, and to other tables" (seed: Int) {
  var rng = random.new(seed), stores = List<Doubt>()
  (start, size) = (u32(rng.between(0x4000, 0x8000)), u32(4) << rng.below(8))
  records = 0x3fff & ~(size - 1)
  field = u32(rng.below(size))
  address = start + (u32(rng.below(0x4000)) & records) + field
  for _ in 0..rng.between(2, 20) {
    stores.push(store_by_mask(start + (field + u32(rng.between(1, size - 1))) % size, records))
  }

  // The same field of another table, and any word of a buffer.
  if rng.chance(0.5) { stores.push(store_by_mask(start + 0x4400 + field, records)) }
  if rng.chance(0.5) { stores.push(store_to_table(0x100, 0x1000)) }

  steps = 2048
  expect looks_to_rule_out(stores, steps, address, bits.unknown, edit rng) <= steps / 32
}

test "a lookup skips the stores whose words don't fit, whatever those are" (seed: Int) {
  set_time_limit(120s)
  var rng = random.new(seed), stores = List<Doubt>()
  (real, blank) = (u32.wrap(rng.next()), u32.wrap(rng.next() & rng.next()))
  seen = bits.partly(real, ~each(u32(0), blank & 0x7fff_fffe))
  count = each(2, 3, 10, 1000)
  while stores.size < count {
    // Each differs from what was seen in one bit or many, and may be only partly known.
    flipped = if rng.chance(0.5) { u32(1) << rng.below(32) } else { u32.wrap(rng.next()) }
    known = if rng.chance(0.5) { bits.all_bits } else { u32.wrap(rng.next()) }
    word = bits.partly(real ^ flipped, known)
    if not word.can_equal(seen) {
      stores.push(Doubt { ..store_to_table(0x8000, 0x8000), word })
    }
  }

  // This one's word fits, but its address doesn't.
  if rng.chance(0.5) { stores.push(store_to_table(0x100, 0x10)) }

  (steps, address) = (2048, u32(rng.between(0x8000, 0xffff)))
  expect looks_to_rule_out(stores, steps, address, seen, edit rng) <= steps / 32
}

import random

test "the index agrees with a plain list, as accesses are added and taken back" (seed: Int) {
  var rng = random.new(seed)
  steps = rng.between(1, 40)
  addresses: [u32; 3] = [0x10, 0x11, 0xffff]
  var accesses = Accesses(steps), plain = List<Placement?>.filled(steps, none)
  var at_mark: List<Placement?>? = none
  for _ in 0..60 {
    (step, address) = (rng.below(steps), addresses[rng.below(addresses.size)])
    if rng.chance(0.7) {
      placement = Placement { address, word: Value(u32(rng.below(9))), is_store: rng.chance(0.5) }
      accesses.add(step, placement)
      plain[step] = plain[step] else placement
    } else if at_mark.take() is some(marked) {
      accesses.take_back()
      plain = marked
    } else {
      accesses.mark()
      at_mark = plain
    }

    var here = List<Access>(), stores = List<Step>()
    for at, entry in plain {
      expect accesses.has(at) == (entry is not none)
      placed = entry else continue
      if placed.address != address { continue }
      here.push(Access { step: at, word: placed.word })
      if placed.is_store { stores.push(at) }
    }

    expect accesses.last_before(address, step) == here.last_where(access => access.step < step)
    expect accesses.first_from(address, step) == here.first_where(access => access.step >= step)
    expect accesses.last_store(address, step) == stores.last_where(store => store < step)
    expect stores.all(store => store < accesses.stored_until[address])
  }
}

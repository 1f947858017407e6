// Searches out the addresses that loads and stores used.
//
// A step's *candidates* are the addresses in its reach, less those that these tests rule out.
// 1. A load can't have read a word that conflicts with what it loaded.
// 2. A store can't have gone where the dump conflicts with it, unless a later store could hide it.
// 3. If few are left, each is supposed in turn, and can't be one that leads to a contradiction.
import ./bits { Bits }
import ./later_stores { LaterStores }
import ./machine { first_address, memory_size }
import ./path { Contradiction, Step }
import ./recovery { History, Transfer }
import ./worklist { Worklist }

const max_suppositions = 256

// `word` is what a load would have read there. For a store, it's blank.
type Candidate { address: u32, word: Bits }

// The bits on which some candidates agree.
type Agreement { address: Bits = bits.impossible, word: Bits = bits.impossible }

spec fn Candidate.is_true_of(self, history: History, step: Int) -> Bool {
  @address == history.real_address(step) and @word.allows(history.real_word(step))
}

spec fn Agreement.is_true_of(self, history: History, step: Int) -> Bool {
  @address.allows(history.real_address(step)) and @word.allows(history.real_word(step))
}

// Searches the last `count` steps, until none gains a bit. Fails with a Contradiction, if it finds
// one.
pub fn search(edit history: History, count: Size) {
  // No bit is lost, every bit that's gained is true, and an honest dump is never contradicted.
  claim history.keeps(old history)
  claim if (old history).is_true() { succeeds and history.is_true() }

  var pending = Worklist(history.visits.size)
  for step in history.first_of_last(count)..history.visits.size { pending.add(step) }

  // A supposition can reach any step, so a gain anywhere calls for another look at all of these.
  var tried = List<Step>()
  while pending.next() is some(step) {
    invariant history.keeps(old history) and if (old history).is_true() { history.is_true() }

    transfer = history.transfer(step) else continue
    if transfer.address.is_exact() { continue }
    tried.push(step)
    agreed = agreement(edit history, step, transfer)
    if not agreed.adds_to(transfer) { continue }
    history.narrow(step, agreed.address, agreed.word)
    while tried.pop() is some(earlier) { pending.add(earlier) }
  }
}

// Lists a load's or a store's candidates in rising order. Fails with a Contradiction if it has
// none.
pub fn candidates(edit history: History, step: Step) -> List<u32> {
  // Nothing that's known changes, and the address that was really used is never ruled out.
  claim history.knows_same_as(old history)
  claim if (old history).is_true() {
    succeeds and history.is_true() and result.has(history.real_address(step))
  }

  transfer = history.transfer(step) else panic("only a load or a store has candidates")
  var left = shortlist(history, step, transfer, memory_size).map(candidate => candidate.address)
  if left.size <= max_suppositions { left = suppose_each(edit history, step, left) }
  if left.is_empty() { fail no_candidate(history, step, transfer) }
  left
}

fn suppose_each(edit history: History, step: Step, addresses: [u32]) -> List<u32> {
  spec real = (old history).real_address(step)
  claim history.knows_same_as(old history)
  claim if (old history).is_true() {
    history.is_true() and result.has(real) == addresses.has(real)
  }

  var left = List<u32>()
  for at, address in addresses {
    invariant if (old history).is_true() {
      history.is_true() and left.has(real) == addresses[..at].has(real)
    }

    if history.can_suppose(step, address) { left.push(address) }
  }

  left
}

fn agreement(edit history: History, step: Step, transfer: Transfer) -> Agreement {
  spec is_true = (old history).is_true() and transfer.is_true_of(old history, step)
  claim history.knows_same_as(old history)
  claim if is_true {
    succeeds and history.is_true() and result.is_true_of(history, step)
  }

  left = shortlist(history, step, transfer, max_suppositions + 1)
  if left.size > max_suppositions { return agreement_of_many(history, step, transfer) }
  var agreed = Agreement {}
  for at, candidate in left {
    invariant if is_true {
      history.is_true() and every earlier in 0..at {
        if left[earlier].is_true_of(old history, step) { agreed.is_true_of(old history, step) }
      }
    }

    // A candidate that would change nothing needn't be supposed.
    wider = agreed.including(candidate)
    if wider != agreed and history.can_suppose(step, candidate.address) { agreed = wider }
  }

  if not agreed.address.is_possible() { fail no_candidate(history, step, transfer) }
  agreed
}

// When there are too many to suppose, they seldom agree on much, and most needn't be looked at.
fn agreement_of_many(history: History, step: Step, transfer: Transfer) -> Agreement {
  spec is_true = history.is_true() and transfer.is_true_of(history, step)
  claim if is_true { result.is_true_of(history, step) }

  later = history.stores_from(step + 1)
  var agreed = Agreement {}, start: u32 = first_address
  while first_candidate(history, step, transfer, later, start) is some(candidate) {
    invariant if is_true and history.real_address(step) < start { agreed.is_true_of(history, step) }

    agreed = agreed.including(candidate)
    if not agreed.adds_to(transfer) { break }
    start = agreed.end_of_block(candidate.address, transfer) + 1
  }

  agreed
}

// The last address of a block from `first` on, in which no candidate could change what's gained. If
// only the address stands to gain, that runs until the lowest of its new bits changes.
fn Agreement.end_of_block(self, first: u32, transfer: Transfer) -> u32 {
  claim result >= first
  claim every other: u32 {
    if @address.allows(first) and first <= other <= result and transfer.address.allows(other) {
      @address.allows(other)
    }
  } by bits

  if new_bits(@word, transfer.word) != 0 { return first }
  gain = new_bits(@address, transfer.address)
  first | ((gain - 1) & ~gain)
}

fn Agreement.including(self, candidate: Candidate) -> Agreement {
  Agreement {
    address: @address.either(bits.exactly(candidate.address)),
    word: @word.either(candidate.word),
  }
}

fn Agreement.adds_to(self, transfer: Transfer) -> Bool {
  new_bits(@address, transfer.address) != 0 or new_bits(@word, transfer.word) != 0
}

fn new_bits(agreed: Bits, shown: Bits) -> u32 {
  claim every word: u32 {
    if result == 0 and shown.allows(word) { agreed.allows(word) }
  } by bits

  (agreed.zeros & ~shown.zeros) | (agreed.ones & ~shown.ones)
}

// The lowest addresses that pass the first two tests, up to `limit` of them.
fn shortlist(history: History, step: Step, transfer: Transfer, limit: Size) -> List<Candidate> {
  spec is_true = history.is_true() and transfer.is_true_of(history, step)
  claim if is_true and (result.size < limit or limit >= memory_size) {
    any candidate in result { candidate.is_true_of(history, step) }
  }

  later = history.stores_from(step + 1)
  var left = List<Candidate>(), start: u32 = first_address
  while left.size < limit
      and first_candidate(history, step, transfer, later, start) is some(candidate) {
    invariant left.size < start
    invariant if is_true and history.real_address(step) < start {
      any earlier in left { earlier.is_true_of(history, step) }
    }

    left.push(candidate)
    start = candidate.address + 1
  }

  left
}

// The lowest address from `start` on that passes the first two tests.
fn first_candidate(
  history: History,
  step: Step,
  transfer: Transfer,
  later: LaterStores,
  start: u32,
) -> Candidate? {
  spec real = history.real_address(step)
  spec is_true = history.is_true()
    and transfer.is_true_of(history, step)
    and (not later.all_miss(real)
      or history.real_word(step) == history.run().state(history.visits.size).word(real))
  claim if result is some(found) { found.address >= start }
  claim if is_true and start <= real {
    result is some(found) and (found.address < real or found.is_true_of(history, step))
  }

  proof if is_true { bits.limits_hold(transfer.address, real) }
  for address in max(start, transfer.address.smallest())..transfer.address.largest() + 1 {
    invariant if is_true and start <= real { address <= real }

    final = history.final_word(address)
    fits_dump = transfer.word.allows(final)
    may_change = later.may_touch(address)
    if not (fits_dump or may_change) or not transfer.reach.has(address) { continue }
    if transfer.is_load {
      word = if may_change {
        history.word(address, step, transfer.word)
      } else {
        bits.exactly(final)
      }

      if transfer.word.can_equal(word) { return Candidate { address, word } }
    } else if fits_dump or is_stored_after(history, step, address) {
      return Candidate { address, word: bits.unknown }
    }
  }

  none
}

fn is_stored_after(history: History, step: Step, address: u32) -> Bool {
  history.last_possible_store(address, history.visits.size) is some(last) and last > step
}

fn no_candidate(history: History, step: Step, transfer: Transfer) -> Contradiction {
  action = if transfer.is_load { "read {transfer.word} from" } else { "stored {transfer.word} at" }
  history.contradiction(
    step,
    "this {action} {transfer.address}, but every address that it could have used is ruled out",
  )
}

// Searches out the addresses that loads and stores used.
//
// A step's *candidates* are the addresses in its reach, less those that these tests rule out.
// 1. A load can't have read a word that conflicts with what it loaded.
// 2. A store can't have gone where the dump conflicts with it, unless a later store could hide it.
// 3. If few are left, each is supposed in turn, and can't be one that leads to a contradiction.
import ./bits { Bits }
import ./machine { first_address, memory_size }
import ./memory { LaterStores }
import ./path { Contradiction, Step }
import ./recovery { History, Transfer }
import ./worklist { Worklist }

const max_suppositions = 256

// `word` is what a load would have read there. For a store, it's blank.
type Candidate { address: u32, word: Bits }

// The bits on which some candidates agree.
type Agreement { address: Bits = bits.impossible, word: Bits = bits.impossible }

// Searches the last `count` steps, until none gains a bit. Fails with a Contradiction, if it finds
// one.
pub fn search(edit history: History, count: Size) {
  var pending = Worklist(history.visits.size)
  for step in history.first_of_last(count)..history.visits.size { pending.add(step) }

  // A supposition can reach any step, so a gain anywhere calls for another look at all of these.
  var tried = List<Step>()
  while pending.next() is some(step) {
    transfer = history.transfer(step) else continue
    if transfer.address.is_exact() { continue }
    tried.push(step)
    agreed = agreement(edit history, step, transfer)
    if not agreed.adds_to(transfer) { continue }
    history.narrow(step, agreed.address, agreed.word)
    while tried.pop() is some(earlier) { pending.add(earlier) }
  }
}

// Lists a load's or a store's candidates in rising order. Fails with a Contradiction if it has
// none.
pub fn candidates(edit history: History, step: Step) -> List<u32> {
  transfer = history.transfer(step) else panic("only a load or a store has candidates")
  var left = sift(history, step, transfer, memory_size).map(candidate => candidate.address)
  if left.size <= max_suppositions { left.retain(address => history.can_suppose(step, address)) }
  if left.is_empty() { fail no_candidate(history, step, transfer) }
  left
}

fn agreement(edit history: History, step: Step, transfer: Transfer) -> Agreement {
  left = sift(history, step, transfer, max_suppositions + 1)
  if left.size > max_suppositions { return agreement_of_many(history, step, transfer) }
  var agreed = Agreement {}
  for candidate in left {
    // A candidate that would change nothing needn't be supposed.
    wider = agreed.including(candidate)
    if wider != agreed and history.can_suppose(step, candidate.address) { agreed = wider }
  }

  if not agreed.address.is_possible() { fail no_candidate(history, step, transfer) }
  agreed
}

// When there are too many to suppose, they seldom agree on much, and most needn't be looked at.
fn agreement_of_many(history: History, step: Step, transfer: Transfer) -> Agreement {
  later = history.stores_from(step + 1)
  var agreed = Agreement {}, start: u32 = first_address
  while first_candidate(history, step, transfer, later, start) is some(candidate) {
    agreed = agreed.including(candidate)
    if not agreed.adds_to(transfer) { break }

    // If only the address stands to gain, skip to where the lowest of its new bits changes.
    gain = new_bits(agreed.address, transfer.address)
    skipped = if new_bits(agreed.word, transfer.word) == 0 { (gain - 1) & ~gain } else { 0 }
    start = (candidate.address | skipped) + 1
  }

  agreed
}

fn Agreement.including(self, candidate: Candidate) -> Agreement {
  Agreement {
    address: @address.either(bits.exactly(candidate.address)),
    word: @word.either(candidate.word),
  }
}

fn Agreement.adds_to(self, transfer: Transfer) -> Bool {
  new_bits(@address, transfer.address) != 0 or new_bits(@word, transfer.word) != 0
}

fn new_bits(agreed: Bits, shown: Bits) -> u32 { agreed.known() & ~shown.known() }

// The lowest addresses that pass the first two tests, up to `limit` of them.
fn sift(history: History, step: Step, transfer: Transfer, limit: Size) -> List<Candidate> {
  later = history.stores_from(step + 1)
  var left = List<Candidate>(), start: u32 = first_address
  while left.size < limit
      and first_candidate(history, step, transfer, later, start) is some(candidate) {
    left.push(candidate)
    start = candidate.address + 1
  }

  left
}

// The lowest address from `start` on that passes the first two tests.
fn first_candidate(
  history: History,
  step: Step,
  transfer: Transfer,
  later: LaterStores,
  start: u32,
) -> Candidate? {
  for address in max(start, transfer.address.smallest())..transfer.address.largest() + 1 {
    final = history.final_word(address)
    fits_dump = transfer.word.allows(final)
    may_change = later.may_touch(address)
    if not (fits_dump or may_change) or not transfer.reach.has(address) { continue }
    if transfer.is_load {
      word = if may_change { history.word(address, step) } else { bits.exactly(final) }
      if transfer.word.can_equal(word) { return Candidate { address, word } }
    } else if fits_dump or is_stored_after(history, step, address) {
      return Candidate { address, word: bits.unknown }
    }
  }

  none
}

fn is_stored_after(history: History, step: Step, address: u32) -> Bool {
  history.last_possible_store(address, history.visits.size) is some(last) and last > step
}

fn no_candidate(history: History, step: Step, transfer: Transfer) -> Contradiction {
  action = if transfer.is_load { "read {transfer.word} from" } else { "stored {transfer.word} at" }
  history.contradiction(
    step,
    "this {action} {transfer.address}, but every address that it could have used is ruled out",
  )
}

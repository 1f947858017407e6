// Searches out the addresses that loads and stores used.
//
// A step's *candidates* are the addresses in its reach, less those that these tests rule out.
// 1. A load can't have read a word that conflicts with what it loaded.
// 2. A store can't have gone where the dump conflicts with it, unless a later store could hide it.
// 3. If few are left, each is supposed in turn, and can't be one that leads to a contradiction.
import ./bits { Bits }
import ./machine { first_address, memory_size }
import ./path { Contradiction, Step }
import ./recovery { History, Transfer }
import ./worklist { Worklist }

const max_suppositions = 256

// `word` is what a load would have read there. For a store, it's blank.
type Candidate { address: u32, word: Bits }

// The bits on which some candidates agree.
type Agreement { address: Bits = bits.impossible, word: Bits = bits.impossible }

// Searches the last `count` steps, until none gains a bit. Fails with a Contradiction, if it finds
// one.
pub fn search(edit history: History, count: Size) {
  var pending = Worklist(history.visits.size), quiet = Quiet(history)
  for step in history.first_of_last(count)..history.visits.size { pending.add(step) }

  // A supposition can reach any step, so a gain anywhere calls for another look at all of these.
  var tried = List<Step>()
  while pending.next() is some(step) {
    transfer = history.transfer(step) else continue
    if transfer.address.is_exact() { continue }
    tried.push(step)
    agreed = agreement(edit history, step, transfer, edit quiet)
    if not agreed.adds_to(transfer) { continue }
    history.narrow(step, agreed.address, agreed.word)
    while tried.pop() is some(earlier) { pending.add(earlier) }
  }
}

// Lists a load's or a store's candidates in rising order. Fails with a Contradiction if it has
// none.
pub fn candidates(edit history: History, step: Step) -> List<u32> {
  transfer = history.transfer(step) else panic("only a load or a store has candidates")
  var quiet = Quiet(history)
  var left = sift(history, step, transfer, edit quiet).map(candidate => candidate.address)
  if left.size <= max_suppositions { left.retain(address => history.can_suppose(step, address)) }
  if left.is_empty() { fail no_candidate(history, step, transfer) }
  left
}

fn agreement(
  edit history: History,
  step: Step,
  transfer: Transfer,
  edit quiet: Quiet,
) -> Agreement {
  left = sift(history, step, transfer, edit quiet)
  var agreed = Agreement {}
  for candidate in left {
    // A candidate that would change nothing needn't be supposed.
    wider = agreed.including(candidate)
    if wider == agreed { continue }
    if left.size > max_suppositions or history.can_suppose(step, candidate.address) {
      agreed = wider
    }
  }

  if not agreed.address.is_possible() { fail no_candidate(history, step, transfer) }
  agreed
}

fn Agreement.including(self, candidate: Candidate) -> Agreement {
  Agreement {
    address: @address.either(bits.exactly(candidate.address)),
    word: @word.either(candidate.word),
  }
}

fn Agreement.adds_to(self, transfer: Transfer) -> Bool {
  transfer.address.both(@address) != transfer.address or transfer.word.both(@word) != transfer.word
}

// Applies the first two tests.
fn sift(history: History, step: Step, transfer: Transfer, edit quiet: Quiet) -> List<Candidate> {
  var left = List<Candidate>(), start: u32 = first_address
  while transfer.reach.first_from(start) is some(address) {
    final = history.final_word(address)
    if transfer.is_load {
      is_final = quiet.has_no_store(history, address, step)
      word = if is_final { bits.exactly(final) } else { history.word(address, step) }
      if transfer.word.can_equal(word) { left.push(Candidate { address, word }) }
    } else if transfer.word.allows(final) or not quiet.has_no_store(history, address, step + 1) {
      left.push(Candidate { address, word: bits.unknown })
    }

    start = address + 1
  }

  left
}

fn no_candidate(history: History, step: Step, transfer: Transfer) -> Contradiction {
  action = if transfer.is_load { "read {transfer.word} from" } else { "stored {transfer.word} at" }
  history.contradiction(
    step,
    "this {action} {transfer.address}, but every address that it could have used is ruled out",
  )
}

// For each address, a step from which no store could have touched it. An unknown pointer has all of
// memory as candidates, and this lets most of them be judged by the dump alone.
type Quiet { from: List<u32> }

fn Quiet.new(history: History) -> Quiet {
  Quiet { from: List.filled(memory_size, u32(history.visits.size)) }
}

// Whether no store from this step on could have touched the address.
fn Quiet.has_no_store(edit self, history: History, address: u32, from: Step) -> Bool {
  // A store's reach only ever shrinks, so a yes stands, but a no may be out of date.
  if @from[address] <= from { return true }
  last = history.last_possible_store(address, history.visits.size)
  @from[address] = u32((last else -1) + 1)
  @from[address] <= from
}

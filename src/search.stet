// Searches out the addresses that loads and stores used.
//
// A step's *candidates* are the addresses in its reach, less those that these tests rule out.
// 1. A load can't have read a word that conflicts with what it loaded.
// 2. A store can't have gone where the dump conflicts with it, unless a later store could hide it.
// 3. If few are left, each is supposed in turn, and can't be one that leads to a contradiction.
import ./machine { first_address }
import ./path { Step }
import ./recovery { History, Transfer }

const max_suppositions = 256

// Lists a load's or a store's candidates in rising order. Fails with a Contradiction if it has
// none.
pub fn candidates(edit history: History, step: Step) -> List<u32> {
  transfer = history.transfer(step) else panic("only a load or a store has candidates")
  var left = sift(history, step, transfer)
  if left.size <= max_suppositions { left.retain(address => history.can_suppose(step, address)) }
  if left.is_empty() { fail no_candidate(history, step, transfer) }
  left
}

// Applies the first two tests.
fn sift(history: History, step: Step, transfer: Transfer) -> List<u32> {
  var left = List<u32>(), start: u32 = first_address
  while transfer.reach.first_from(start) is some(address) {
    fits = if transfer.is_load {
      transfer.word.can_equal(history.word(address, step))
    } else {
      transfer.word.allows(history.final_word(address))
        or (history.last_possible_store(address, history.visits.size) is some(last) and last > step)
    }

    if fits { left.push(address) }
    start = address + 1
  }

  left
}

fn no_candidate(history: History, step: Step, transfer: Transfer) -> path.Contradiction {
  action = if transfer.is_load { "read {transfer.word} from" } else { "stored {transfer.word} at" }
  history.contradiction(
    step,
    "this {action} {transfer.address}, but every address that it could have used is ruled out",
  )
}

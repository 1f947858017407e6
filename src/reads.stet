// The evidence of what memory held, and the queue of it that needs another look.
import ./machine { memory_size }
import ./worklist { Worklist }

// A placed load, or a word of the dump. A placed store may be queued too, and is passed over.
pub type Read = at_step(step: u32) | in_dump(address: u32)

// The most reads that a path can have.
pub fn count(steps: Size) -> Size { steps + memory_size }

// Hands out reads in sweeps. The loads are in the order of their steps, and the dump's words follow
// the last step, in the order of their addresses. What's recovered can depend on that order.
pub type PendingReads { steps: Size, numbers: Worklist }

pub fn PendingReads.new(steps: Size) -> PendingReads {
  PendingReads { steps, numbers: Worklist(count(steps)) }
}

pub fn PendingReads.add(edit self, read: Read) {
  @numbers.add(match read {
    :at_step(step) => step
    :in_dump(address) => @steps + address
  })
}

pub fn PendingReads.next(edit self) -> Read? {
  number = try @numbers.next()
  if number < @steps { :at_step(u32(number)) } else { :in_dump(u32(number - @steps)) }
}

pub fn PendingReads.reset(edit self) { @numbers.reset() }
pub fn PendingReads.go_forward(edit self) { @numbers.go_forward() }

test "the first sweep takes the dump's words, and then the loads, from the last back" {
  var pending = PendingReads(9)
  in_order: [Read; 4] = [:in_dump(0xffff), :in_dump(0), :at_step(8), :at_step(0)]
  for at in [1, 3, 0, 2] { pending.add(in_order[at]) }
  for read in in_order { expect pending.next() == read }
  expect pending.next() is none
}

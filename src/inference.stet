// Learns from one step by itself.
import ./arithmetic { Equation }
import ./bits { Bits }
import ./comparisons { Sides, at_least, at_most }
import ./flow { Relation }
import ./machine { Operation, first_address, memory_size }
import ./operations
import ./values { Clash, Value, Values }

pub fn apply(relation: Relation, edit values: Values) {
  // A step that really ran never clashes, and teaches nothing false.
  claim values.truth == old values.truth and values.extends(old values)
  claim if (old values).are_true() and relation.holds(values.truth) {
    succeeds and values.are_true()
  }

  match relation {
    :nothing => {}
    :same(from, to) => {
      values.learn(to, values.of(from))
      values.learn(from, values.of(to))
    }
    :compute(operation, left, right, answer) => solve(operation, left, right, answer, edit values)
    :compare(comparison, held, left, right) => {
      sides = Sides { left: values.of(left), right: values.of(right) }
      learned = comparisons.learn(comparison, held, sides)
      proof if values.are_true() {
        comparisons.learning_keeps_the_truth(
          comparison,
          sides,
          values.truth.of(left),
          values.truth.of(right),
        )
      }

      values.learn(left, learned.left)
      values.learn(right, learned.right)
    }
    :load(place, _) | :store(place, _) => {
      solve(:add, place.base, place.offset, place.address, edit values)
      values.learn(place.address, mapped(values.of(place.address)))
    }
    :fault(place) => {
      solve(:add, place.base, place.offset, place.address, edit values)
      values.learn(place.address, unmapped(values.of(place.address)))
    }
  }
}

fn mapped(address: Bits) -> Bits {
  claim every word: u32 {
    if address.allows(word) and 0x10 <= word <= 0xffff { result.allows(word) }
  } by bits

  at_least(at_most(address, memory_size - 1), first_address)
}

fn unmapped(address: Bits) -> Bits {
  claim every word: u32 {
    if address.allows(word) and not 0x10 <= word <= 0xffff { result.allows(word) }
  } by bits

  at_most(address, first_address - 1).either(at_least(address, memory_size))
}

fn solve(operation: Operation, left: Value, right: Value, answer: Value, edit values: Values) {
  spec truth = old values.truth
  spec is_true =
    (old values).are_true() and operation.apply(truth.of(left), truth.of(right)) == truth.of(answer)
  claim values.truth == truth and values.extends(old values)
  claim if is_true { succeeds and values.are_true() }

  known = Equation { left: values.of(left), right: values.of(right), answer: values.of(answer) }
  is_doubling = operation is :add and left == right
  learned = if is_doubling { arithmetic.double(known) } else { operations.learn(operation, known) }
  proof if is_true and is_doubling { arithmetic.doubling_keeps_the_truth(known, truth.of(left)) }
  proof if is_true {
    operations.learning_keeps_the_truth(
      operation,
      known,
      truth.of(left),
      truth.of(right),
      truth.of(answer),
    )
  }

  if not learned.is_possible() { fail Clash {} }
  values.learn(left, learned.left)
  values.learn(right, learned.right)
  values.learn(answer, learned.answer)
}

// Says why `apply` failed.
pub fn describe_clash(relation: Relation, values: Values) -> Text {
  match relation {
    :nothing => panic("a step that says nothing can't clash")
    :same(from, to) => "this wrote {values.of(from)}, but the other evidence needs {values.of(to)}"
    :compute(operation, left, right, answer) => {
      operands = "{values.of(left)} and {values.of(right)}"
      "{operation.mnemonic} of {operands} can't give {values.of(answer)}"
    }
    :compare(comparison, held, left, right) => {
      verb = if held { "to be" } else { "not to be" }
      "the path needs {values.of(left)} {verb} {comparison.phrase} {values.of(right)}"
    }
    :load(place, _) | :store(place, _) => {
      sum = "{values.of(place.base)} + {values.of(place.offset)}"
      "{sum} isn't a mapped address that fits {values.of(place.address)}"
    }
    :fault(place) => "{values.of(place.base)} + {values.of(place.offset)} isn't a bad address"
  }
}

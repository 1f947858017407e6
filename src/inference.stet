// Learns from one step by itself.
import ./arithmetic { Equation }
import ./comparisons { Sides, at_least, at_most }
import ./flow { Relation }
import ./machine { Operation, first_address, memory_size }
import ./operations
import ./values { Clash, Value, Values }

pub fn apply(relation: Relation, edit values: Values) {
  match relation {
    :nothing => {}
    :same(from, to) => {
      values.learn(to, values.of(from))
      values.learn(from, values.of(to))
    }
    :compute(operation, left, right, answer) => solve(operation, left, right, answer, edit values)
    :compare(comparison, held, left, right) => {
      sides = Sides { left: values.of(left), right: values.of(right) }
      learned = comparisons.learn(comparison, held, sides)
      values.learn(left, learned.left)
      values.learn(right, learned.right)
    }
    :load(place, _) | :store(place, _) => {
      solve(:add, place.base, place.offset, place.address, edit values)
      mapped = at_least(at_most(values.of(place.address), memory_size - 1), first_address)
      values.learn(place.address, mapped)
    }
    :fault(place) => {
      solve(:add, place.base, place.offset, place.address, edit values)
      address = values.of(place.address)
      unmapped = at_most(address, first_address - 1).either(at_least(address, memory_size))
      values.learn(place.address, unmapped)
    }
  }
}

fn solve(operation: Operation, left: Value, right: Value, answer: Value, edit values: Values) {
  known = Equation { left: values.of(left), right: values.of(right), answer: values.of(answer) }
  learned = operations.learn(operation, known)
  if not learned.is_possible() { fail Clash {} }
  values.learn(left, learned.left)
  values.learn(right, learned.right)
  values.learn(answer, learned.answer)
}

// Says why `apply` failed.
pub fn describe_clash(relation: Relation, values: Values) -> Text {
  match relation {
    :nothing => panic("a step that says nothing can't clash")
    :same(from, to) => "this wrote {values.of(from)}, but the other evidence needs {values.of(to)}"
    :compute(operation, left, right, answer) => {
      operands = "{values.of(left)} and {values.of(right)}"
      "{operation.mnemonic} of {operands} can't give {values.of(answer)}"
    }
    :compare(comparison, held, left, right) => {
      verb = if held { "to be" } else { "not to be" }
      "the path needs {values.of(left)} {verb} {comparison.phrase} {values.of(right)}"
    }
    :load(place, _) | :store(place, _) => {
      sum = "{values.of(place.base)} + {values.of(place.offset)}"
      "{sum} isn't a mapped address that fits {values.of(place.address)}"
    }
    :fault(place) => "{values.of(place.base)} + {values.of(place.offset)} isn't a bad address"
  }
}

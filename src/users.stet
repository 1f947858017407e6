// The steps that mention each value. When a value changes, only they need another look.
import ./flow { Relation }
import ./values { Value, Values }

// They're packed in one list, in which value n's are from starts[n] to starts[n + 1].
pub type Users { starts: List<u32>, steps: List<u32> }

pub fn Users.new(relations: [Relation], values: Values) -> Users {
  var starts = List.filled(values.count() + 1, u32(0))
  for relation in relations { relation.each_value(value => starts[u32(value)] += 1) }
  for index in 1..starts.size { starts[index] += starts[index - 1] }

  // Each entry is now where its steps end, and moves back to their start as they're filled in.
  var steps = List.filled(starts[values.count()], u32(0))
  for step, relation in relations {
    relation.each_value(value => {
      starts[u32(value)] -= 1
      steps[starts[u32(value)]] = u32(step)
    })
  }

  Users { starts, steps }
}

pub fn Users.of(self, value: Value) -> [u32] {
  @steps[@starts[u32(value)]..@starts[u32(value) + 1]]
}

import ./samples

fn flow_of(source: Str) -> (Flow, Values) {
  crash = samples.crash(source, [1])
  build(crash.program, path.follow(crash.program, crash.dump))
}

test "a register keeps its value until it's written" {
  (flow, _) = flow_of("in r1\nmov r2, 1\nadd r1, r1, r2\ntrap")
  before = flow.register(1, 2)
  after = flow.register(1, 3)
  expect flow.register(1, 0) != before and flow.register(1, 1) == before and after != before
  expect flow.relations[2] == :compute(:add, before, flow.register(2, 2), after)
}

test "the step that crashes writes nothing" {
  (flow, _) = flow_of(each("load r1, [r1]", "div r1, r1, r1"))
  expect flow.spans[1].size == 1
}

test "clearing a register doesn't depend on what it held" {
  (flow, values) = flow_of("xor r1, r1, r1\ntrap")
  expect flow.relations[0] is :same(from, _) and values.of(from) == bits.exactly(0)
}

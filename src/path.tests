import ./samples

const counter = "mov r1, 0\nagain: add r1, r1, 1\nbne r1, 3, again\njump end\nhalt\nend: trap"

fn positions(log_size: Size) -> List<Position> {
  crash = samples.crash(counter, log_size: log_size)
  follow(crash.program, crash.dump).map(visit => visit.position)
}

test "the path reaches as far back as the log does" {
  expect positions(3) == [0, 1, 2, 1, 2, 1, 2, 3, 5]
  expect positions(2) == [2, 1, 2, 3, 5]
  expect positions(0) == [5]
}

test "the path is the one that the machine took" (seed: Int) {
  crash = samples.random_crash(seed)
  visits = follow(crash.program, crash.dump)
  expect visits.count(visit => visit.exit is :went_to(_)) == crash.dump.branches.size
  expect visits.size == crash.logged_steps().size
  var real = crash.rewind(visits.size)
  for visit in visits {
    expect visit.position == real.position
    _ = real.step()
  }
}

test "a log that doesn't fit the program is reported with its step" {
  crash = samples.crash(counter)
  (from, to, step) = each(
    (1, 1, 3),  // not a branch
    (2, 0, 4),  // the wrong target
    (0, 1, 3),  // behind the path
    (5, 1, 5),  // beyond a jump
  )

  var dump = copy crash.dump
  dump.branches[1] = Branch { from, to }
  _ = follow(crash.program, dump) catch e {
    expect e.step == step
    return
  }

  expect false
}

test "a crash that doesn't fit the program is reported with its step" {
  crash = samples.crash(counter)
  expect follow(crash.program, Dump { ..crash.dump, cause: :bad_jump }) fails Contradiction {
    step: 8,
    position: 5,
    ..,
  }

  expect follow(crash.program, Dump {
    ..crash.dump,
    position: 6,
    branches: [],
    dropped: 1,
  }) fails Contradiction { step: 0, position: 6, .. }
}

test "a return to the very end is a branch that the machine can take, but nothing runs after it" {
  crash = samples.crash("ret 1\ntrap")
  dump = Dump { ..crash.dump, branches: [Branch { from: 0, to: 2 }] }
  expect follow(crash.program, dump) fails Contradiction { step: 1, position: 2, .. }
}

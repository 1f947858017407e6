import ./assembly
import ./samples { Kind }

test "the replay ends just where the log begins" (seed: Int, kind: Kind, log_size: u8) {
  sample = kind.crash(seed)
  crash = samples.crash(sample.source, sample.input, log_size % 8)
  logged = crash.logged_steps()
  real = crash.rewind(logged.size)
  found = to_first_step(crash.program, crash.input, crash.dump.dropped, logged[0].position)
  expect found.position == real.position and found.input == real.input
  expect found.registers == real.registers and found.memory == real.memory
}

test "an input that doesn't lead to step 0 is a contradiction there" {
  source = """
    in r1
    div r2, 1, r1
    ret r1
    halt
    jump goal
    goal: jump end
    end:
    """
  (input, problem): (List<u32>, Str) = each(
    ([], "has no number left to read at line 1, before this step"),
    ([0], "crashes with divide_by_zero at line 2, before this step"),
    ([3], "halts at line 4, before this step"),
    ([6], "runs off its end before this step"),
    ([4], "isn't here after 1 branch"),  // It gets there a branch too late.
    ([2], "isn't here after 1 branch"),  // It would never stop.
  )

  expected = "with this input, the program {problem}"
  program = assembly.parse(source)
  _ = to_first_step(program, input, 1, 5) catch e {
    expect e == Contradiction { step: 0, position: 5, reason: expected }
    return
  }

  panic("no contradiction was found")
}

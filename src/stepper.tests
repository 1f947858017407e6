import ./samples

// Either store could have left the 7 at 0x21.
const source =
  "store [0x21], 7\nin r1\nand r1, r1, 1\nstore [0x21 + r1], 7\nmov r1, 9\nstore [0x22], 1\ntrap"

fn at_crash() -> Stepper {
  crash = samples.crash(source, [0])
  Stepper(recovery.recover(crash.program, crash.dump))
}

test "each way of moving shows the step that it reaches" {
  var stepper = at_crash()
  moves = [
    ("b", 5),
    ("back 5", 0),
    ("n", 1),
    ("next 2", 3),
    ("goto 6", 6),
    ("last r1", 4),
    ("last r1", 2),
    ("g 6", 6),
    ("last 0x21", 3),
    ("l 0x21", 0),
  ]
  for (command, step) in moves {
    expect stepper.obey(command) == listing.step_line(stepper.history, step)
  }
}

test "registers and memory are shown as they were before the step ran" {
  var stepper = at_crash()
  _ = stepper.obey("goto 4")
  expect stepper.obey("regs")?.lines().first()
    == "   r0 = 00000000   r1 = 0000000[000_]   r2 = 00000000   r3 = 00000000"
  expect stepper.obey("mem 0x21 2") == "  @00000021 = 00000007\n  @00000022 = 0000000[0___]\n"
  expect stepper.obey("m 0xffff") == "  @0000ffff = 00000000\n"
}

test "a mistaken command leaves the cursor where it was" {
  var stepper = at_crash()
  command =
    each("next", "back 7", "goto 7", "b x", "last r2", "last 0x30", "mem 0", "m 0xffff 2", "fly")
  expect stepper.obey(command) fails Mistake { .. }
  expect stepper.cursor == 6
}

// Where `last` stops, if it's typed at the step.
fn Stepper.last_from(edit self, step: Step, place: Str) -> Step? {
  _ = @obey("goto {step}") catch _ { panic("the step is in the history") }
  _ = @obey("last {place}") catch _ { return none }
  @cursor
}

test "last stops at the step that really last wrote a register" (seed: Int) {
  crash = each(samples.Kind.all).crash(seed)
  real = crash.logged_steps()
  var stepper = Stepper(recovery.recover(crash.program, crash.dump))
  for step in 0..real.size {
    for number in [0, 1, 2, 3, 13, 14, 15] {
      expect stepper.last_from(step, "r{number}")
        == real[..step].find_last_where(ran => ran.written_register() == number)
    }
  }
}

test "last stops at each store that may have written an address, and never passes one that did" (
  seed: Int,
) {
  crash = each(samples.Kind.all).crash(seed)
  real = crash.logged_steps()
  var stepper = Stepper(recovery.recover(crash.program, crash.dump))
  for address in crash.watched_addresses() {
    var stop = stepper.last_from(real.size - 1, "{address}")
    for step, ran in reverse real[..real.size - 1] {
      is_store = ran.instruction is :store(_, _, _)
      if is_store and ran.address() == address { expect stop == step }
      expect (stop == step) == samples.could_store(stepper.history, step, address)
      if stop == step { stop = stepper.last_from(step, "{address}") }
    }

    expect stop is none
  }
}

test "where is a mistake at the crash, and at a step that's neither a load nor a store" {
  crash = samples.crash("mov r1, 1\n{each("load r2, [r1]", "store [r1], 7")}")
  var stepper = Stepper(recovery.recover(crash.program, crash.dump))
  _ = stepper.obey("goto {each(0, 1)}")
  expect stepper.obey("where") fails Mistake { .. }
}

test "help lists where" {
  var stepper = at_crash()
  expect stepper.obey("help")?.contains("w, where") == true
}

// What `step` prints, and when it stops.
import random
import server/scenarios { CommandResult, run_command, start_command }
import ../main { failure, with_dump_of, with_tool }
import ../samples { Kind }
import ./crashes { with_partly_known_input }
import ./real_lines { agrees, heading, real_line, sample }

test "step starts at the crash, and obeys commands until it's told to quit" with scenarios {
  expected = """
       step  line  instruction               effect
         19    13  store [r1], r4            crash: bad_address 00011370
         16    10  store [totals + r1], r3   @00000108 = 00011370
      @00000108 = 00000200

    """
  with_tool(() => {
    expect run_command("step meter.asm meter.dump", input: "last 0x108\nmem 0x108\nquit\nback\n")
      == CommandResult { stdout: expected }
  })
}

test "a mistaken command stops a script, but not a person" with scenarios {
  with_tool(() => {
    script = run_command("step meter.asm meter.dump", input: "next\nregs\n")
    expect script.exit_code == 2
      and script.stderr == "backward: the history only has steps 0 to 19\n"
    expect not script.stdout.contains("r15 =")

    person = start_command("step meter.asm meter.dump", has_terminal: true)
    person.type_text("next\rregs\rquit\r")
    expect person.wait_for_exit(1m) == 0
    expect person.stdout().contains("(backward) ") and person.stdout().contains("r15 =")
  })
}

test "step shows a partly known register, and stops a script that moves too far" with scenarios {
  stdout = """
       step  line  instruction               effect
          7     9  trap                      crash: trap
          6     8  mov r2, 0                 r2 = 00000000
       r0 = 00000000   r1 = 00000000   r2 = [1___]_abcdef   r3 = 0000002a
       r4 = abcdef00   r5 = 00000000   r6 = 00000000   r7 = 00000000
       r8 = 00000000   r9 = 00000000  r10 = 00000000  r11 = 00000000
      r12 = 00000000  r13 = 00000000  r14 = 00000000  r15 = 00000000
          4     5  blt r2, 0, end            [1___]_abcdef, 00000000: taken

    """
  with_partly_known_input(() => {
    expect run_command("step p.asm p.dump", input: "last r2\nregs\nback 2\nnext 4\nregs\n")
      == CommandResult { ..failure(2, "the history only has steps 0 to 7"), stdout }
  })
}

test "step prints what the machine really held" (seed: Int, kind: Kind?) with scenarios {
  var rng = random.new(seed)
  crash = sample(seed, kind)
  real = crash.logged_steps()
  watched = crash.watched_addresses()
  var cursor = real.size - 1, commands = "", expected = heading + real_line(crash, real, cursor)
  for _ in 0..10 {
    goal = rng.below(real.size)
    commands.add(
      if rng.chance(0.3) {
        "goto {goal}\n"
      } else if goal < cursor {
        "back {cursor - goal}\n"
      } else {
        "next {goal - cursor}\n"
      }
    )

    cursor = goal
    expected.add(real_line(crash, real, cursor))

    commands.add("regs\n")
    for number, word in real[cursor].registers {
      expected.add("r{number}".pad_start(5) + " = {word.hex(8)}")
      if number % 4 == 3 { expected.push('\n') }
    }

    start = watched[rng.below(watched.size)]
    count = min(u32(rng.between(1, 4)), 0x1_0000 - start)
    commands.add("mem {start} {count}\n")
    machine = crash.rewind(real.size - cursor)
    for address in start..start + count {
      expected.add("  @{address.hex(8)} = {machine.memory[address].hex(8)}\n")
    }
  }

  with_dump_of(crash, () => {
    shown = run_command("step a.asm a.dump", input: commands)
    expect shown.exit_code == 0 and agrees(shown.stdout, expected)
    if kind is none { expect shown.stdout == expected }
  })
}

// What `history` prints.
import server/scenarios { CommandResult, run_command }
import ../main { with_dump_of, with_files, with_tool }
import ../samples { Kind }
import ./crashes { call_crash, call_source, with_partly_known_input }
import ./real_lines { agrees, heading, real_line, sample }

test "history lists the steps, and finds the input that did the damage" with scenarios {
  expected = """
       step  line  instruction               effect
          6    10  store [totals + r1], r3   @0000010_ = ________
          7    11  add r4, r4, 1             r4 = 00000003
          8    12  load r1, [status]         r1 = 00000200 from @00000108
          9    13  store [r1], r4            @00000200 = 00000003
         10    14  jump next
         11     5  in r1                     r1 = 00000008
         12     6  in r2                     r2 = 00011170
         13     7  bltu 8, r1, next          00000008, 00000008: not taken
         14     8  load r3, [totals + r1]    r3 = 00000200 from @00000108
         15     9  add r3, r3, r2            r3 = 00011370
         16    10  store [totals + r1], r3   @00000108 = 00011370
         17    11  add r4, r4, 1             r4 = 00000004
         18    12  load r1, [status]         r1 = 00011370 from @00000108
         19    13  store [r1], r4            crash: bad_address 00011370

    """
  with_tool(() => {
    expect run_command("history meter.asm meter.dump --last 14")
      == CommandResult { stdout: expected }
    whole = run_command("history meter.asm meter.dump")
    expect whole.stdout.lines().size == 21
    expect run_command("history meter.asm meter.dump --last 99") == whole
  })
}

test "history follows a call and its return" with scenarios {
  expected = """
       step  line  instruction               effect
          0     1  in r1                     r1 = 00000063
          1     2  call r14, save            r14 = 00000002
          2     4  store [0x23], r1          @00000023 = 00000063
          3     5  ret r14
          4     3  ret r1                    crash: bad_jump

    """
  with_files(call_source, "{call_crash}dropped 0\nbranch 1 3\nbranch 4 2\nend 0x9b45c363\n", () => {
    expect run_command("history p.asm p.dump") == CommandResult { stdout: expected }
  })
}

test "history undoes a product, and spells out a digit that's partly known" with scenarios {
  expected = """
       step  line  instruction               effect
          0     1  in r1                     r1 = 00000006
          1     2  in r2                     r2 = [1___]_abcdef
          2     3  mul r3, r1, 7             r3 = 0000002a
          3     4  shl r4, r2, 8             r4 = abcdef00
          4     5  blt r2, 0, end            [1___]_abcdef, 00000000: taken
          5     7  mov r1, 0                 r1 = 00000000
          6     8  mov r2, 0                 r2 = 00000000
          7     9  trap                      crash: trap

    """
  with_partly_known_input(() => {
    expect run_command("history p.asm p.dump") == CommandResult { stdout: expected }
  })
}

test "history prints what really happened" (seed: Int, kind: Kind?, last: u8) with scenarios {
  crash = sample(seed, kind)
  real = crash.logged_steps()
  lines = List.filled_by(real.size, step => real_line(crash, real, step))
  with_dump_of(crash, () => {
    for (option, listed) in [("", lines[..]), ("--last {last}", lines.last_items(last))] {
      shown = run_command("history a.asm a.dump {option}")
      expect shown.exit_code == 0 and agrees(shown.stdout, heading + listed.join(""))
      if kind is none { expect shown.stdout == heading + listed.join("") }
    }
  })
}

test "every line of a long history is printed as it happened" with scenarios {
  round = "load r1, [0x20]\nadd r1, r1, r9\nstore [0x20], r1\nadd r9, r9, 1"
  crash = samples.crash("again: {round}\nbltu r9, 4096, again\ntrap")
  real = crash.logged_steps()
  with_dump_of(crash, () => {
    shown = run_command("history a.asm a.dump")
    lines = shown.stdout.lines()
    expect lines.size == 1 + real.size
    for step, line in lines[1..] { expect "{line}\n" == real_line(crash, real, step) }
  })
}

// What `--input` adds to a history, and when it's a contradiction.
import server/scenarios { CommandResult, run_command, write_file }
import ../main { failure, meter, meter_input, with_dump_of, with_files }
import ../samples { Kind }
import ../syntax
import ./crashes { sum_source, with_wiped_sum }
import ./real_lines { agrees, heading, real_line }

test "--input shows what was read" with scenarios {
  expected = """
       step  line  instruction               effect
          0     1  in r1                     r1 = 00000010
          1     2  in r2                     r2 = fffffffd
          2     3  add r3, r1, r2            r3 = 0000000d
          3     4  mov r1, 0                 r1 = 00000000
          4     5  mov r2, 0                 r2 = 00000000
          5     6  trap                      crash: trap

    """
  with_wiped_sum(() => {
    write_file("p.in", "0x10 -3\n")
    expect run_command("history a.asm a.dump --input p.in") == CommandResult { stdout: expected }
  })
}

test "--input gives what was added up before step 0" with scenarios {
  dump_text = "program 0xbc286165\ncrash trap at 5\nregisters{" 0x0".repeat(16)}\n"
    + "dropped 2\nbranch 2 0\nend 0x7679a63f\n"
  expected = """
       step  line  instruction               effect
          0     3  bltu r2, 10, again        00000009, 0000000a: taken
          1     1  in r1                     r1 = 00000005
          2     2  add r2, r2, r1            r2 = 0000000e
          3     3  bltu r2, 10, again        0000000e, 0000000a: not taken
          4     4  mov r1, 0                 r1 = 00000000
          5     5  mov r2, 0                 r2 = 00000000
          6     6  trap                      crash: trap

    """
  with_files(sum_source, dump_text, () => {
    write_file("p.in", "3 4 2 5 8\n")
    expect run_command("history p.asm p.dump --input p.in") == CommandResult { stdout: expected }
  })
}

test "the meter's input fills in its history, though some is left over" with scenarios {
  expected = """
       step  line  instruction               effect
          0     5  in r1                     r1 = 00000003
          1     6  in r2                     r2 = 00000014
          2     7  bltu 8, r1, next          00000008, 00000003: not taken
          3     8  load r3, [totals + r1]    r3 = 00000000 from @00000103
          4     9  add r3, r3, r2            r3 = 00000014
          5    10  store [totals + r1], r3   @00000103 = 00000014
          6    11  add r4, r4, 1             r4 = 00000001
          7    12  load r1, [status]         r1 = 00000200 from @00000108
          8    13  store [r1], r4            @00000200 = 00000001
          9    14  jump next
         10     5  in r1                     r1 = 00000005
         11     6  in r2                     r2 = 00000007
         12     7  bltu 8, r1, next          00000008, 00000005: not taken
         13     8  load r3, [totals + r1]    r3 = 00000000 from @00000105
         14     9  add r3, r3, r2            r3 = 00000007
         15    10  store [totals + r1], r3   @00000105 = 00000007
         16    11  add r4, r4, 1             r4 = 00000002
         17    12  load r1, [status]         r1 = 00000200 from @00000108
         18    13  store [r1], r4            @00000200 = 00000002
         19    14  jump next
         20     5  in r1                     r1 = 0000000c
         21     6  in r2                     r2 = 00000001
         22     7  bltu 8, r1, next          00000008, 0000000c: taken
         23     5  in r1                     r1 = 00000003
         24     6  in r2                     r2 = 00000004
         25     7  bltu 8, r1, next          00000008, 00000003: not taken
         26     8  load r3, [totals + r1]    r3 = 00000014 from @00000103
         27     9  add r3, r3, r2            r3 = 00000018
         28    10  store [totals + r1], r3   @00000103 = 00000018
         29    11  add r4, r4, 1             r4 = 00000003
         30    12  load r1, [status]         r1 = 00000200 from @00000108
         31    13  store [r1], r4            @00000200 = 00000003
         32    14  jump next
         33     5  in r1                     r1 = 00000008
         34     6  in r2                     r2 = 00011170
         35     7  bltu 8, r1, next          00000008, 00000008: not taken
         36     8  load r3, [totals + r1]    r3 = 00000200 from @00000108
         37     9  add r3, r3, r2            r3 = 00011370
         38    10  store [totals + r1], r3   @00000108 = 00011370
         39    11  add r4, r4, 1             r4 = 00000004
         40    12  load r1, [status]         r1 = 00011370 from @00000108
         41    13  store [r1], r4            crash: bad_address 00011370

    """
  with_dump_of(samples.crash(meter, syntax.words(meter_input)), () => {
    expect run_command("history a.asm a.dump --input meter.in")
      == CommandResult { stdout: expected }

    // This dump's log has lost the first 22 steps, so only their numbers differ.
    short = run_command("history meter.asm meter.dump --input meter.in").stdout
    expect short.lines()[1..].map(line => line[7..])
      == expected.lines()[23..].map(line => line[7..])
  })
}

test "last, mem and where go by the input" with scenarios {
  expected = """
       step  line  instruction               effect
         41    13  store [r1], r4            crash: bad_address 00011370
         28    10  store [totals + r1], r3   @00000103 = 00000018
      @00000103 = 00000014
      @00000104 = 00000000
      @00000105 = 00000007
      candidates: 1
      @00000103 = 00000014
          5    10  store [totals + r1], r3   @00000103 = 00000014

    """
  commands = "last 0x103\nmem 0x103 3\nwhere\nlast 0x103\n"
  with_dump_of(samples.crash(meter, syntax.words(meter_input)), () => {
    expect run_command("step a.asm a.dump --input meter.in", input: commands)
      == CommandResult { stdout: expected }
  })
}

test "the input settles an address that a search can't" with scenarios {
  source =
    "data 0x100 9 7 9 9 9 9 7 9\nin r1\nand r1, r1, 7\nload r2, [0x100 + r1]\nmov r1, 0\ntrap"
  expected = """
       step  line  instruction               effect
          1     3  and r1, r1, 7             r1 = 00000006
          2     4  load r2, [0x100 + r1]     r2 = 00000007 from @00000106
          3     5  mov r1, 0                 r1 = 00000000
          4     6  trap                      crash: trap

    """
  with_dump_of(samples.crash(source, [14, 1]), () => {
    expect run_command("history a.asm a.dump --input a.in --search 10 --last 4")
      == CommandResult { stdout: expected }

    write_file("a.in", "")
    report =
      "contradiction at step 0 (line 2: in r1): the input has no number left for this to read"
    expect run_command("step a.asm a.dump --input a.in", input: "regs\n") == failure(1, report)
  })
}

test "--input prints all that happened, and loses no bit" (seed: Int, kind: Kind) with scenarios {
  crash = kind.crash(seed)
  real = crash.logged_steps()
  expected = heading + List.filled_by(real.size, step => real_line(crash, real, step)).join("")
  with_dump_of(crash, () => {
    for command in ["history a.asm a.dump", "history a.asm a.dump --search 20"] {
      expect run_command("{command} --input a.in") == CommandResult { stdout: expected }
      expect agrees(run_command(command).stdout, expected)
    }
  })
}

test "an input that conflicts, or has too few numbers, is a contradiction" with scenarios {
  (input, report) = each(
    ("16 3\n", "2 (line 3: add r3, r1, r2): add of 00000010 and 00000003 can't give 0000000d"),
    ("16\n", "1 (line 2: in r2): the input has no number left for this to read"),
    ("", "0 (line 1: in r1): the input has no number left for this to read"),
  )

  with_wiped_sum(() => {
    write_file("p.in", input)
    for command in ["history", "step"] {
      expect run_command("{command} a.asm a.dump --input p.in", input: "regs\n")
        == failure(1, "contradiction at step {report}")
    }
  })
}

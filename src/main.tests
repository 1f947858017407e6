// These tests run the real main on a simulated machine.
import random { Rng }
import server/scenarios { CommandResult, run_command, start_command, write_file }
import ./samples { Crash, Kind }
import ./commands/crashes { false_load_report, sum_source, with_false_load, with_wiped_sum }
import ./commands/real_lines { agrees, heading, real_line }

pub const meter: Str = embed "../examples/meter.asm"
pub const meter_input: Str = embed "../examples/meter.in"

pub const meter_dump = """
  program 0xa53739a0
  crash bad_address at 8
  registers 0x0 0x11370 0x11170 0x11370 0x4 0x0 0x0 0x0 0x0 0x0 0x0 0x0 0x0 0x0 0x0 0x0
  memory 0x0100 0x0 0x0 0x0 0x18 0x0 0x7 0x0 0x0
  memory 0x0108 0x11370 0x0 0x0 0x0 0x0 0x0 0x0 0x0
  memory 0x0200 0x3 0x0 0x0 0x0 0x0 0x0 0x0 0x0
  dropped 2
  branch 2 0
  branch 9 0
  end 0xc769c5a1

  """

pub fn with_tool(scene: fn()) {
  files = [("meter.asm", meter), ("meter.in", meter_input), ("meter.dump", meter_dump)]
  scenarios.run(main, autostart: false, files: files.map(x => (x.0, x.1.bytes)), scene)
}

pub fn failure(exit_code: u8, message: Str) -> CommandResult {
  CommandResult { exit_code, stderr: "backward: {message}\n" }
}

// With a bare `end`, a dump can be edited without being refused as damaged.
pub fn unchecked(dump_text: Str) -> Text { "{dump_text.cut_last(' ').0}\n" }

// The dump is made by `run`, so that the whole way from a crash to the screen is tried.
pub fn with_dump_of(crash: Crash, scene: fn()) {
  with_tool(() => {
    write_file("a.asm", crash.source)
    write_file("a.in", crash.input.map(word => "{word}").join(" "))
    write_file("a.dump", run_command("run a.asm --input a.in --branches {crash.log_size}").stdout)
    scene()
  })
}

pub fn restyled(text: Str, edit rng: Rng) -> Text {
  var styled = ""
  gaps = [" ", "\t", "  \t "]
  endings = ["\n", "\r\n", ";why\n", "\n\n", "\n  ; a: b\n"]
  for line in text.lines() {
    for word in line.words() { styled.add("{gaps[rng.below(gaps.size)]}{word}") }
    styled.add(endings[rng.below(endings.size)])
  }

  styled
}

test "where shows the candidates that fit, as they were at the step" with scenarios {
  source = "data 0x100 1 7 2 3 4 5 7 6\nin r1\nand r1, r1, 7\nload r1, [0x100 + r1]\n"
    + "store [0x101], 0\nstore [0x102], 7\ntrap"
  expected = """
       step  line  instruction               effect
          5     7  trap                      crash: trap
          2     4  load r1, [0x100 + r1]     r1 = 00000007 from @0000010[0___]
      candidates: 2
      @00000101 = 00000007
      @00000106 = 00000007

    """
  with_dump_of(samples.crash(source, [1]), () => {
    expect run_command("step a.asm a.dump", input: "goto 2\nwhere\n")
      == CommandResult { stdout: expected }
  })
}

test "where with no candidate left stops a script, and a person too" with scenarios {
  stdout = """
       step  line  instruction               effect
          3     5  trap                      crash: trap
          2     4  load r1, [0x100 + r1]     r1 = 00000005 from @0000010[00__]

    """
  with_false_load(() => {
    expect run_command("step p.asm p.dump --search 1", input: "back\nwhere\nregs\n")
      == CommandResult { ..failure(1, false_load_report), stdout }

    person = start_command("step p.asm p.dump", has_terminal: true)
    person.type_text("back\rwhere\rregs\rquit\r")
    expect person.wait_for_exit(1m) == 1
    expect not person.stdout().contains("r15 =")
  })
}

test "where supposes each of 256 candidates, but not of 257" with scenarios {
  source = "data 0x300 0{" 9".repeat(255)}\n"
    + "in r1\nand r1, r1, 0xff\nrem r2, r1, 101\nload r1, [0x200 + r1]\n"
    + "in r3\nand r3, r3, 0x1ff\nrem r4, r3, 101\nload r3, [0x200 + r3]\ntrap"
  var expected: Text = """
       step  line  instruction               effect
          8    10  trap                      crash: trap
          3     5  load r1, [0x200 + r1]     r1 = 00000000 from @000002__
      candidates: 2
      @0000023c = 00000000
      @000002a1 = 00000000
          3     5  load r1, [0x200 + r1]     r1 = 00000000 from @000002__
          7     9  load r3, [0x200 + r3]     r3 = 00000000 from @00000[001_]__
      candidates: 257

    """
  for address in 0x200..0x210 { expected.add("  @{address.hex(8)} = 00000000\n") }
  with_dump_of(samples.crash(source, [60, 60]), () => {
    expect run_command("step a.asm a.dump", input: "goto 3\nwhere\ngoto 3\ngoto 7\nwhere\n")
      == CommandResult { stdout: expected }
  })
}

test "a search finds the slot of a ring" with scenarios {
  source = """
    head: data 0x20 0
    tail: data 0x21 0
    loop: in r1
    load r2, [head]
    store [0x100 + r2], r1
    add r2, r2, 1
    rem r2, r2, 10
    store [head], r2
    load r2, [tail]
    load r3, [0x100 + r2]
    add r2, r2, 1
    rem r2, r2, 10
    store [tail], r2
    div r4, 1000, r3
    add r5, r5, r4
    jump loop

    """
  expected = """
       step  line  instruction               effect
          0    16  jump loop
          1     3  in r1                     r1 = ________
          2     4  load r2, [head]           r2 = ________ from @00000020
          3     5  store [0x100 + r2], r1    @0000____ = ________
          4     6  add r2, r2, 1             r2 = ________
          5     7  rem r2, r2, 10            r2 = 00000000
          6     8  store [head], r2          @00000020 = 00000000
          7     9  load r2, [tail]           r2 = ________ from @00000021
          8    10  load r3, [0x100 + r2]     r3 = ________ from @0000____
          9    11  add r2, r2, 1             r2 = ________
         10    12  rem r2, r2, 10            r2 = 00000000
         11    13  store [tail], r2          @00000021 = 00000000
         12    14  div r4, 1000, r3          r4 = 00000032
         13    15  add r5, r5, r4            r5 = 00000e06
         14    16  jump loop
         15     3  in r1                     r1 = 00000000
         16     4  load r2, [head]           r2 = 00000000 from @00000020
         17     5  store [0x100 + r2], r1    @00000100 = 00000000
         18     6  add r2, r2, 1             r2 = 00000001
         19     7  rem r2, r2, 10            r2 = 00000001
         20     8  store [head], r2          @00000020 = 00000001
         21     9  load r2, [tail]           r2 = 00000000 from @00000021
         22    10  load r3, [0x100 + r2]     r3 = 00000000 from @00000100
         23    11  add r2, r2, 1             r2 = 00000001
         24    12  rem r2, r2, 10            r2 = 00000001
         25    13  store [tail], r2          @00000021 = 00000001
         26    14  div r4, 1000, r3          crash: divide_by_zero

    """
  input = List.filled_by(20, at => u32(at + 1)) + [0]
  with_dump_of(samples.crash(source, input, log_size: 2), () => {
    expect run_command("history a.asm a.dump --search 100") == CommandResult { stdout: expected }
  })
}

test "a search follows a list back from its end" with scenarios {
  source = """
    mov r1, 0x1000
    build: in r3
    store [r1], r3
    store [r1 + 1], r2
    mov r2, r1
    add r1, r1, 2
    bltu r1, 0x1008, build
    walk: load r3, [r2]
    beq r3, 5, found
    load r2, [r2 + 1]
    jump walk
    found: halt

    """
  expected = """
       step  line  instruction               effect
          0    11  jump walk
          1     8  load r3, [r2]             r3 = 000186a3 from @00001004
          2     9  beq r3, 5, found          000186a3, 00000005: not taken
          3    10  load r2, [r2 + 1]         r2 = 00001002 from @00001005
          4    11  jump walk
          5     8  load r3, [r2]             r3 = 000186a2 from @00001002
          6     9  beq r3, 5, found          000186a2, 00000005: not taken
          7    10  load r2, [r2 + 1]         r2 = 00001000 from @00001003
          8    11  jump walk
          9     8  load r3, [r2]             r3 = 000186a1 from @00001000
         10     9  beq r3, 5, found          000186a1, 00000005: not taken
         11    10  load r2, [r2 + 1]         r2 = 00000000 from @00001001
         12    11  jump walk
         13     8  load r3, [r2]             crash: bad_address 00000000

    """
  with_dump_of(samples.crash(source, [100_001, 100_002, 100_003, 100_004], log_size: 4), () => {
    expect run_command("history a.asm a.dump --search 100") == CommandResult { stdout: expected }
  })
}

test "only the last steps are searched, but what they gain is carried to all" with scenarios {
  source = """
    data 0x100 0x51 0x57 0x52 0x57
    in r1
    and r1, r1, 3
    in r2
    and r2, r2, 3
    in r3
    and r3, r3, 3
    in r4
    and r4, r4, 3
    load r1, [0x100 + r1]
    load r2, [0x100 + r2]
    load r3, [0x100 + r3]
    load r4, [0x100 + r4]
    mov r4, 0
    trap

    """
  expected = """
       step  line  instruction               effect
          0     2  in r1                     r1 = ________
          1     3  and r1, r1, 3             r1 = 0000000[00__]
          2     4  in r2                     r2 = _______[__10]
          3     5  and r2, r2, 3             r2 = 00000002
          4     6  in r3                     r3 = _______[___1]
          5     7  and r3, r3, 3             r3 = 0000000[00_1]
          6     8  in r4                     r4 = ________
          7     9  and r4, r4, 3             r4 = 0000000[00__]
          8    10  load r1, [0x100 + r1]     r1 = 00000051 from @0000010[00__]
          9    11  load r2, [0x100 + r2]     r2 = 00000052 from @00000102
         10    12  load r3, [0x100 + r3]     r3 = 00000057 from @0000010[00_1]
         11    13  load r4, [0x100 + r4]     r4 = 0000005[0___] from @0000010[00__]
         12    14  mov r4, 0                 r4 = 00000000
         13    15  trap                      crash: trap

    """
  with_dump_of(samples.crash(source, [0, 2, 1, 0]), () => {
    expect run_command("history a.asm a.dump --search 5") == CommandResult { stdout: expected }
  })
}

test "a store may have gone where its word is, or where a later store hid it" with scenarios {
  source = "jump a\na: jump b\nb: in r1\nstore [r1], 0xdead\nmov r1, 0\nstore [0x4320], 1\ntrap"
  stdout = """
       step  line  instruction               effect
          5     7  trap                      crash: trap
          2     4  store [r1], 0xdead        @0000432[000_] = 0000dead
      candidates: 2
      @00004320 = ________
      @00004321 = ________
          4     6  store [0x4320], 1         @00004320 = 00000001
      candidates: 1
      @00004320 = ________
          5     7  trap                      crash: trap

    """
  commands = "last 0x4321\nwhere\nnext 2\nw\nnext\nwhere\n"
  with_dump_of(samples.crash(source, [0x4321], log_size: 1), () => {
    expect run_command("step a.asm a.dump --search 9", input: commands)
      == CommandResult { ..failure(2, "where needs a load or a store that didn't crash"), stdout }
  })
}

test "a searched step with no candidate left is a contradiction" with scenarios {
  with_false_load(() => {
    for command in ["history p.asm p.dump", "step p.asm p.dump"] {
      expect run_command("{command} --search 2") == failure(1, false_load_report)
      for count in [0, 1] {
        expect run_command("{command} --search {count}") == run_command(command)
      }
    }
  })
}

const list_source: Str = embed "../examples/list.asm"
const list_input: Str = embed "../examples/list.in"

test "the example of a list has blanks until it's searched" with scenarios {
  with_dump_of(samples.crash(list_source, syntax.words(list_input), log_size: 4), () => {
    expect run_command("history a.asm a.dump --last 9").stdout.count("@0000____") == 4
    searched = run_command("history a.asm a.dump --search 100 --last 9").stdout
    expect searched.count("from @0000100") == 4 and not searched.contains("__")
    expect run_command("step a.asm a.dump", input: "goto 9\nwhere\n").stdout
      .ends_with("  candidates: 1\n  @00001000 = 000186a1\n")
  })
}

test "--input shows what was read" with scenarios {
  expected = """
       step  line  instruction               effect
          0     1  in r1                     r1 = 00000010
          1     2  in r2                     r2 = fffffffd
          2     3  add r3, r1, r2            r3 = 0000000d
          3     4  mov r1, 0                 r1 = 00000000
          4     5  mov r2, 0                 r2 = 00000000
          5     6  trap                      crash: trap

    """
  with_wiped_sum(() => {
    write_file("p.in", "0x10 -3\n")
    expect run_command("history a.asm a.dump --input p.in") == CommandResult { stdout: expected }
  })
}

test "an input that conflicts, or has too few numbers, is a contradiction" with scenarios {
  (input, report) = each(
    ("16 3\n", "2 (line 3: add r3, r1, r2): add of 00000010 and 00000003 can't give 0000000d"),
    ("16\n", "1 (line 2: in r2): the input has no number left for this to read"),
    ("", "0 (line 1: in r1): the input has no number left for this to read"),
  )

  with_wiped_sum(() => {
    write_file("p.in", input)
    for command in ["history", "step"] {
      expect run_command("{command} a.asm a.dump --input p.in", input: "regs\n")
        == failure(1, "contradiction at step {report}")
    }
  })
}

test "the meter's input fills in its history, though some is left over" with scenarios {
  expected = """
       step  line  instruction               effect
          0     5  in r1                     r1 = 00000003
          1     6  in r2                     r2 = 00000014
          2     7  bltu 8, r1, next          00000008, 00000003: not taken
          3     8  load r3, [totals + r1]    r3 = 00000000 from @00000103
          4     9  add r3, r3, r2            r3 = 00000014
          5    10  store [totals + r1], r3   @00000103 = 00000014
          6    11  add r4, r4, 1             r4 = 00000001
          7    12  load r1, [status]         r1 = 00000200 from @00000108
          8    13  store [r1], r4            @00000200 = 00000001
          9    14  jump next
         10     5  in r1                     r1 = 00000005
         11     6  in r2                     r2 = 00000007
         12     7  bltu 8, r1, next          00000008, 00000005: not taken
         13     8  load r3, [totals + r1]    r3 = 00000000 from @00000105
         14     9  add r3, r3, r2            r3 = 00000007
         15    10  store [totals + r1], r3   @00000105 = 00000007
         16    11  add r4, r4, 1             r4 = 00000002
         17    12  load r1, [status]         r1 = 00000200 from @00000108
         18    13  store [r1], r4            @00000200 = 00000002
         19    14  jump next
         20     5  in r1                     r1 = 0000000c
         21     6  in r2                     r2 = 00000001
         22     7  bltu 8, r1, next          00000008, 0000000c: taken
         23     5  in r1                     r1 = 00000003
         24     6  in r2                     r2 = 00000004
         25     7  bltu 8, r1, next          00000008, 00000003: not taken
         26     8  load r3, [totals + r1]    r3 = 00000014 from @00000103
         27     9  add r3, r3, r2            r3 = 00000018
         28    10  store [totals + r1], r3   @00000103 = 00000018
         29    11  add r4, r4, 1             r4 = 00000003
         30    12  load r1, [status]         r1 = 00000200 from @00000108
         31    13  store [r1], r4            @00000200 = 00000003
         32    14  jump next
         33     5  in r1                     r1 = 00000008
         34     6  in r2                     r2 = 00011170
         35     7  bltu 8, r1, next          00000008, 00000008: not taken
         36     8  load r3, [totals + r1]    r3 = 00000200 from @00000108
         37     9  add r3, r3, r2            r3 = 00011370
         38    10  store [totals + r1], r3   @00000108 = 00011370
         39    11  add r4, r4, 1             r4 = 00000004
         40    12  load r1, [status]         r1 = 00011370 from @00000108
         41    13  store [r1], r4            crash: bad_address 00011370

    """
  with_dump_of(samples.crash(meter, syntax.words(meter_input)), () => {
    expect run_command("history a.asm a.dump --input meter.in")
      == CommandResult { stdout: expected }

    // This dump's log has lost the first 22 steps, so only their numbers differ.
    short = run_command("history meter.asm meter.dump --input meter.in").stdout
    expect short.lines()[1..].map(line => line[7..])
      == expected.lines()[23..].map(line => line[7..])
  })
}

test "last, mem and where go by the input" with scenarios {
  expected = """
       step  line  instruction               effect
         41    13  store [r1], r4            crash: bad_address 00011370
         28    10  store [totals + r1], r3   @00000103 = 00000018
      @00000103 = 00000014
      @00000104 = 00000000
      @00000105 = 00000007
      candidates: 1
      @00000103 = 00000014
          5    10  store [totals + r1], r3   @00000103 = 00000014

    """
  commands = "last 0x103\nmem 0x103 3\nwhere\nlast 0x103\n"
  with_dump_of(samples.crash(meter, syntax.words(meter_input)), () => {
    expect run_command("step a.asm a.dump --input meter.in", input: commands)
      == CommandResult { stdout: expected }
  })
}

test "the input settles an address that a search can't" with scenarios {
  source =
    "data 0x100 9 7 9 9 9 9 7 9\nin r1\nand r1, r1, 7\nload r2, [0x100 + r1]\nmov r1, 0\ntrap"
  expected = """
       step  line  instruction               effect
          1     3  and r1, r1, 7             r1 = 00000006
          2     4  load r2, [0x100 + r1]     r2 = 00000007 from @00000106
          3     5  mov r1, 0                 r1 = 00000000
          4     6  trap                      crash: trap

    """
  with_dump_of(samples.crash(source, [14, 1]), () => {
    expect run_command("history a.asm a.dump --input a.in --search 10 --last 4")
      == CommandResult { stdout: expected }

    write_file("a.in", "")
    report =
      "contradiction at step 0 (line 2: in r1): the input has no number left for this to read"
    expect run_command("step a.asm a.dump --input a.in", input: "regs\n") == failure(1, report)
  })
}

test "--input prints all that happened, and loses no bit" (seed: Int, kind: Kind) with scenarios {
  crash = kind.crash(seed)
  real = crash.logged_steps()
  expected = heading + List.filled_by(real.size, step => real_line(crash, real, step)).join("")
  with_dump_of(crash, () => {
    for command in ["history a.asm a.dump", "history a.asm a.dump --search 20"] {
      expect run_command("{command} --input a.in") == CommandResult { stdout: expected }
      expect agrees(run_command(command).stdout, expected)
    }
  })
}

pub fn with_files(source: Str, dump_text: Str, scene: fn()) {
  with_tool(() => {
    write_file("p.asm", source)
    write_file("p.dump", dump_text)
    scene()
  })
}

test "--input gives what was added up before step 0" with scenarios {
  dump_text = "program 0xbc286165\ncrash trap at 5\nregisters{" 0x0".repeat(16)}\n"
    + "dropped 2\nbranch 2 0\nend 0x7679a63f\n"
  expected = """
       step  line  instruction               effect
          0     3  bltu r2, 10, again        00000009, 0000000a: taken
          1     1  in r1                     r1 = 00000005
          2     2  add r2, r2, r1            r2 = 0000000e
          3     3  bltu r2, 10, again        0000000e, 0000000a: not taken
          4     4  mov r1, 0                 r1 = 00000000
          5     5  mov r2, 0                 r2 = 00000000
          6     6  trap                      crash: trap

    """
  with_files(sum_source, dump_text, () => {
    write_file("p.in", "3 4 2 5 8\n")
    expect run_command("history p.asm p.dump --input p.in") == CommandResult { stdout: expected }
  })
}

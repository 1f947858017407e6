// What `--search` finds.
import server/scenarios { CommandResult, run_command }
import ../main { failure, with_dump_of }
import ../samples
import ../syntax
import ./crashes { false_load_report, with_false_load }

const list_source: Str = embed "../../examples/list.asm"
const list_input: Str = embed "../../examples/list.in"

test "the example of a list has blanks until it's searched" with scenarios {
  with_dump_of(samples.crash(list_source, syntax.words(list_input), log_size: 4), () => {
    expect run_command("history a.asm a.dump --last 9").stdout.count("@0000____") == 4
    searched = run_command("history a.asm a.dump --search 100 --last 9").stdout
    expect searched.count("from @0000100") == 4 and not searched.contains("__")
    expect run_command("step a.asm a.dump", input: "goto 9\nwhere\n").stdout
      .ends_with("  candidates: 1\n  @00001000 = 000186a1\n")
  })
}

test "a search finds the slot of a ring" with scenarios {
  source = """
    head: data 0x20 0
    tail: data 0x21 0
    loop: in r1
    load r2, [head]
    store [0x100 + r2], r1
    add r2, r2, 1
    rem r2, r2, 10
    store [head], r2
    load r2, [tail]
    load r3, [0x100 + r2]
    add r2, r2, 1
    rem r2, r2, 10
    store [tail], r2
    div r4, 1000, r3
    add r5, r5, r4
    jump loop

    """
  expected = """
       step  line  instruction               effect
          0    16  jump loop
          1     3  in r1                     r1 = ________
          2     4  load r2, [head]           r2 = ________ from @00000020
          3     5  store [0x100 + r2], r1    @0000____ = ________
          4     6  add r2, r2, 1             r2 = ________
          5     7  rem r2, r2, 10            r2 = 00000000
          6     8  store [head], r2          @00000020 = 00000000
          7     9  load r2, [tail]           r2 = ________ from @00000021
          8    10  load r3, [0x100 + r2]     r3 = ________ from @0000____
          9    11  add r2, r2, 1             r2 = ________
         10    12  rem r2, r2, 10            r2 = 00000000
         11    13  store [tail], r2          @00000021 = 00000000
         12    14  div r4, 1000, r3          r4 = 00000032
         13    15  add r5, r5, r4            r5 = 00000e06
         14    16  jump loop
         15     3  in r1                     r1 = 00000000
         16     4  load r2, [head]           r2 = 00000000 from @00000020
         17     5  store [0x100 + r2], r1    @00000100 = 00000000
         18     6  add r2, r2, 1             r2 = 00000001
         19     7  rem r2, r2, 10            r2 = 00000001
         20     8  store [head], r2          @00000020 = 00000001
         21     9  load r2, [tail]           r2 = 00000000 from @00000021
         22    10  load r3, [0x100 + r2]     r3 = 00000000 from @00000100
         23    11  add r2, r2, 1             r2 = 00000001
         24    12  rem r2, r2, 10            r2 = 00000001
         25    13  store [tail], r2          @00000021 = 00000001
         26    14  div r4, 1000, r3          crash: divide_by_zero

    """
  input = List.filled_by(20, at => u32(at + 1)) + [0]
  with_dump_of(samples.crash(source, input, log_size: 2), () => {
    expect run_command("history a.asm a.dump --search 100") == CommandResult { stdout: expected }
  })
}

test "a search follows a list back from its end" with scenarios {
  source = """
    mov r1, 0x1000
    build: in r3
    store [r1], r3
    store [r1 + 1], r2
    mov r2, r1
    add r1, r1, 2
    bltu r1, 0x1008, build
    walk: load r3, [r2]
    beq r3, 5, found
    load r2, [r2 + 1]
    jump walk
    found: halt

    """
  expected = """
       step  line  instruction               effect
          0    11  jump walk
          1     8  load r3, [r2]             r3 = 000186a3 from @00001004
          2     9  beq r3, 5, found          000186a3, 00000005: not taken
          3    10  load r2, [r2 + 1]         r2 = 00001002 from @00001005
          4    11  jump walk
          5     8  load r3, [r2]             r3 = 000186a2 from @00001002
          6     9  beq r3, 5, found          000186a2, 00000005: not taken
          7    10  load r2, [r2 + 1]         r2 = 00001000 from @00001003
          8    11  jump walk
          9     8  load r3, [r2]             r3 = 000186a1 from @00001000
         10     9  beq r3, 5, found          000186a1, 00000005: not taken
         11    10  load r2, [r2 + 1]         r2 = 00000000 from @00001001
         12    11  jump walk
         13     8  load r3, [r2]             crash: bad_address 00000000

    """
  with_dump_of(samples.crash(source, [100_001, 100_002, 100_003, 100_004], log_size: 4), () => {
    expect run_command("history a.asm a.dump --search 100") == CommandResult { stdout: expected }
  })
}

test "only the last steps are searched, but what they gain is carried to all" with scenarios {
  source = """
    data 0x100 0x51 0x57 0x52 0x57
    in r1
    and r1, r1, 3
    in r2
    and r2, r2, 3
    in r3
    and r3, r3, 3
    in r4
    and r4, r4, 3
    load r1, [0x100 + r1]
    load r2, [0x100 + r2]
    load r3, [0x100 + r3]
    load r4, [0x100 + r4]
    mov r4, 0
    trap

    """
  expected = """
       step  line  instruction               effect
          0     2  in r1                     r1 = ________
          1     3  and r1, r1, 3             r1 = 0000000[00__]
          2     4  in r2                     r2 = _______[__10]
          3     5  and r2, r2, 3             r2 = 00000002
          4     6  in r3                     r3 = _______[___1]
          5     7  and r3, r3, 3             r3 = 0000000[00_1]
          6     8  in r4                     r4 = ________
          7     9  and r4, r4, 3             r4 = 0000000[00__]
          8    10  load r1, [0x100 + r1]     r1 = 00000051 from @0000010[00__]
          9    11  load r2, [0x100 + r2]     r2 = 00000052 from @00000102
         10    12  load r3, [0x100 + r3]     r3 = 00000057 from @0000010[00_1]
         11    13  load r4, [0x100 + r4]     r4 = 0000005[0___] from @0000010[00__]
         12    14  mov r4, 0                 r4 = 00000000
         13    15  trap                      crash: trap

    """
  with_dump_of(samples.crash(source, [0, 2, 1, 0]), () => {
    expect run_command("history a.asm a.dump --search 5") == CommandResult { stdout: expected }
  })
}

test "a searched step with no candidate left is a contradiction" with scenarios {
  with_false_load(() => {
    for command in ["history p.asm p.dump", "step p.asm p.dump"] {
      expect run_command("{command} --search 2") == failure(1, false_load_report)
      for count in [0, 1] {
        expect run_command("{command} --search {count}") == run_command(command)
      }
    }
  })
}

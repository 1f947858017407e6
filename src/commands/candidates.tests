// What `where` shows.
import server/scenarios { CommandResult, run_command, start_command }
import ../main { failure, with_dump_of }
import ../samples { drop_start }
import ./crashes { false_load_report, with_false_load }

test "where shows the candidates that fit, as they were at the step" with scenarios {
  source = "data 0x100 1 7 2 3 4 5 7 6\nin r1\nand r1, r1, 7\nload r1, [0x100 + r1]\n"
    + "store [0x101], 0\nstore [0x102], 7\ntrap"
  expected = """
       step  line  instruction               effect
          5     7  trap                      crash: trap
          2     4  load r1, [0x100 + r1]     r1 = 00000007 from @0000010[0___]
      candidates: 2
      @00000101 = 00000007
      @00000106 = 00000007

    """
  with_dump_of(samples.crash(source, [1]), () => {
    expect run_command("step a.asm a.dump", input: "goto 2\nwhere\n")
      == CommandResult { stdout: expected }
  })
}

test "where supposes each of 256 candidates, but not of 257" with scenarios {
  source = "data 0x300 0{" 9".repeat(255)}\n"
    + "in r1\nand r1, r1, 0xff\nrem r2, r1, 101\nload r1, [0x200 + r1]\n"
    + "in r3\nand r3, r3, 0x1ff\nrem r4, r3, 101\nload r3, [0x200 + r3]\ntrap"
  var expected: Text = """
       step  line  instruction               effect
          8    10  trap                      crash: trap
          3     5  load r1, [0x200 + r1]     r1 = 00000000 from @000002__
      candidates: 2
      @0000023c = 00000000
      @000002a1 = 00000000
          3     5  load r1, [0x200 + r1]     r1 = 00000000 from @000002__
          7     9  load r3, [0x200 + r3]     r3 = 00000000 from @00000[001_]__
      candidates: 257

    """
  for address in 0x200..0x210 { expected.add("  @{address.hex(8)} = 00000000\n") }
  with_dump_of(samples.crash(source, [60, 60]), () => {
    expect run_command("step a.asm a.dump", input: "goto 3\nwhere\ngoto 3\ngoto 7\nwhere\n")
      == CommandResult { stdout: expected }
  })
}

test "a store may have gone where its word is, or where a later store hid it" with scenarios {
  source = "{drop_start} in r1\nstore [r1], 0xdead\nmov r1, 0\nstore [0x4320], 1\ntrap"
  stdout = """
       step  line  instruction               effect
          5     7  trap                      crash: trap
          2     4  store [r1], 0xdead        @0000432[000_] = 0000dead
      candidates: 2
      @00004320 = ________
      @00004321 = ________
          4     6  store [0x4320], 1         @00004320 = 00000001
      candidates: 1
      @00004320 = ________
          5     7  trap                      crash: trap

    """
  commands = "last 0x4321\nwhere\nnext 2\nw\nnext\nwhere\n"
  with_dump_of(samples.crash(source, [0x4321], log_size: 1), () => {
    expect run_command("step a.asm a.dump --search 9", input: commands)
      == CommandResult { ..failure(2, "where needs a load or a store that didn't crash"), stdout }
  })
}

test "where with no candidate left stops a script, and a person too" with scenarios {
  stdout = """
       step  line  instruction               effect
          3     5  trap                      crash: trap
          2     4  load r1, [0x100 + r1]     r1 = 00000005 from @0000010[00__]

    """
  with_false_load(() => {
    expect run_command("step p.asm p.dump --search 1", input: "back\nwhere\nregs\n")
      == CommandResult { ..failure(1, false_load_report), stdout }

    person = start_command("step p.asm p.dump", has_terminal: true)
    person.type_text("back\rwhere\rregs\rquit\r")
    expect person.wait_for_exit(1m) == 1
    expect not person.stdout().contains("r15 =")
  })
}

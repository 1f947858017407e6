// These tests run the real main on a simulated machine.
import server/scenarios { CommandResult, run_command, start_command, write_file }

const meter: Str = embed "../examples/meter.asm"
const meter_input: Str = embed "../examples/meter.in"

const meter_dump = """
  crash bad_address at 8
  registers 0x0 0x11370 0x11170 0x11370 0x4 0x0 0x0 0x0 0x0 0x0 0x0 0x0 0x0 0x0 0x0 0x0
  memory 0x0100 0x0 0x0 0x0 0x18 0x0 0x7 0x0 0x0
  memory 0x0108 0x11370 0x0 0x0 0x0 0x0 0x0 0x0 0x0
  memory 0x0200 0x3 0x0 0x0 0x0 0x0 0x0 0x0 0x0
  dropped 2
  branch 2 0
  branch 9 0
  end

  """

fn with_tool(scene: fn()) {
  files = [("meter.asm", meter), ("meter.in", meter_input), ("meter.dump", meter_dump)]
  scenarios.run(main, autostart: false, files: files.map(x => (x.0, x.1.bytes)), scene)
}

fn failure(exit_code: u8, message: Str) -> CommandResult {
  CommandResult { exit_code, stderr: "backward: {message}\n" }
}

test "run prints the dump of a crash" with scenarios {
  with_tool(() => {
    expect run_command("run meter.asm --input meter.in --branches 2 --max-steps 99")
      == CommandResult { stdout: meter_dump }
  })
}

test "run says when there's no crash" with scenarios {
  with_tool(() => {
    expect run_command("run meter.asm") == failure(1, "the program halted with no crash")
    expect run_command("run meter.asm --input meter.in --max-steps 5")
      == failure(1, "the program reached --max-steps")
  })
}

test "a file that can't be used is named" with scenarios {
  with_tool(() => {
    write_file("bad.in", "1\n2 three")
    expect run_command("run gone.asm") == failure(2, "gone.asm: no such file or folder")
    expect run_command("run meter.asm --input bad.in")
      == failure(2, "bad.in:2: expected a number, but found 'three'")
  })
}

test "history lists the steps, and finds the input that did the damage" with scenarios {
  expected = """
       step  line  instruction               effect
          6    10  store [totals + r1], r3   @0000010_ = ________
          7    11  add r4, r4, 1             r4 = 00000003
          8    12  load r1, [status]         r1 = 00000200 from @00000108
          9    13  store [r1], r4            @00000200 = 00000003
         10    14  jump next
         11     5  in r1                     r1 = 00000008
         12     6  in r2                     r2 = 00011170
         13     7  bltu 8, r1, next          00000008, 00000008: not taken
         14     8  load r3, [totals + r1]    r3 = 00000200 from @00000108
         15     9  add r3, r3, r2            r3 = 00011370
         16    10  store [totals + r1], r3   @00000108 = 00011370
         17    11  add r4, r4, 1             r4 = 00000004
         18    12  load r1, [status]         r1 = 00011370 from @00000108
         19    13  store [r1], r4            crash: bad_address 00011370

    """
  with_tool(() => {
    expect run_command("history meter.asm meter.dump --last 14")
      == CommandResult { stdout: expected }
    whole = run_command("history meter.asm meter.dump")
    expect whole.stdout.lines().size == 21
    expect run_command("history meter.asm meter.dump --last 99") == whole
  })
}

test "a contradiction is reported with its step, and no history is shown" with scenarios {
  with_tool(() => {
    write_file("value.dump", meter_dump.replace("0x11370 0x11170", "0x200 0x11170"))
    expect run_command("history meter.asm value.dump") == failure(
      1,
      "contradiction at step 19 (line 13: store [r1], r4): 00000200 + 00000000 isn't a bad address",
    )

    write_file("path.dump", meter_dump.replace("branch 2 0", "branch 99 0"))
    expect run_command("history meter.asm path.dump")
      == failure(1, "contradiction at step 0 (position 99): the path leaves the program")
  })
}

test "step starts at the crash, and obeys commands until it's told to quit" with scenarios {
  expected = """
       step  line  instruction               effect
         19    13  store [r1], r4            crash: bad_address 00011370
         16    10  store [totals + r1], r3   @00000108 = 00011370
      @00000108 = 00000200

    """
  with_tool(() => {
    expect run_command("step meter.asm meter.dump", input: "last 0x108\nmem 0x108\nquit\nback\n")
      == CommandResult { stdout: expected }
  })
}

test "a mistaken command stops a script, but not a person" with scenarios {
  with_tool(() => {
    script = run_command("step meter.asm meter.dump", input: "next\nregs\n")
    expect script.exit_code == 2
      and script.stderr == "backward: the history only has steps 0 to 19\n"
    expect not script.stdout.contains("r15 =")

    person = start_command("step meter.asm meter.dump", has_terminal: true)
    person.type_text("next\rregs\rquit\r")
    expect person.wait_for_exit(1m) == 0
    expect person.stdout().contains("(backward) ") and person.stdout().contains("r15 =")
  })
}

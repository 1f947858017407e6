// These tests run the real main on a simulated machine.
import server/scenarios { CommandResult, run_command, write_file }

const meter: Str = embed "../examples/meter.asm"
const meter_input: Str = embed "../examples/meter.in"

const meter_dump = """
  crash bad_address at 8
  registers 0x0 0x11370 0x11170 0x11370 0x4 0x0 0x0 0x0 0x0 0x0 0x0 0x0 0x0 0x0 0x0 0x0
  memory 0x0100 0x0 0x0 0x0 0x18 0x0 0x7 0x0 0x0
  memory 0x0108 0x11370 0x0 0x0 0x0 0x0 0x0 0x0 0x0
  memory 0x0200 0x3 0x0 0x0 0x0 0x0 0x0 0x0 0x0
  dropped 2
  branch 2 0
  branch 9 0
  end

  """

fn with_tool(scene: fn()) {
  files = [("meter.asm", meter), ("meter.in", meter_input), ("meter.dump", meter_dump)]
  scenarios.run(main, autostart: false, files: files.map(x => (x.0, x.1.bytes)), scene)
}

fn failure(exit_code: u8, message: Str) -> CommandResult {
  CommandResult { exit_code, stderr: "backward: {message}\n" }
}

test "run prints the dump of a crash" with scenarios {
  with_tool(() => {
    expect run_command("run meter.asm --input meter.in --branches 2 --max-steps 99")
      == CommandResult { stdout: meter_dump }
  })
}

test "run says when there's no crash" with scenarios {
  with_tool(() => {
    expect run_command("run meter.asm") == failure(1, "the program halted with no crash")
    expect run_command("run meter.asm --input meter.in --max-steps 5")
      == failure(1, "the program reached --max-steps")
  })
}

test "a file that can't be used is named" with scenarios {
  with_tool(() => {
    write_file("bad.in", "1\n2 three")
    expect run_command("run gone.asm") == failure(2, "gone.asm: no such file or folder")
    expect run_command("run meter.asm --input bad.in")
      == failure(2, "bad.in:2: expected a number, but found 'three'")
  })
}

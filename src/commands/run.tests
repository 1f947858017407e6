// What `run` prints.
import server/scenarios { CommandResult, run_command, write_file }
import ../main { failure, meter_dump, with_tool }
import ./crashes { call_crash, call_source, sum_source }

test "run prints the dump of a crash" with scenarios {
  with_tool(() => {
    expect run_command("run meter.asm --input meter.in --branches 2 --max-steps 99")
      == CommandResult { stdout: meter_dump }
  })
}

test "run logs a return, and counts the call that the log has no room for" with scenarios {
  with_tool(() => {
    write_file("p.asm", call_source)
    write_file("p.in", "99\n")
    expect run_command("run p.asm --input p.in --branches 1")
      == CommandResult { stdout: "{call_crash}dropped 1\nbranch 4 2\nend 0xcf8bd23c\n" }
  })
}

test "run says when there's no crash" with scenarios {
  with_tool(() => {
    expect run_command("run meter.asm") == failure(1, "the program halted with no crash")
    expect run_command("run meter.asm --input meter.in --max-steps 5")
      == failure(1, "the program reached --max-steps")
  })
}

test "run gives up in the middle of a loop at --max-steps" with scenarios {
  with_tool(() => {
    write_file("p.asm", sum_source)
    write_file("p.in", "3 4 2 5 8\n")
    expect run_command("run p.asm --input p.in --max-steps 5")
      == failure(1, "the program reached --max-steps")
  })
}

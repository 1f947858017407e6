// Evidence that can't all be true is reported with its step. Those that take a search or the input
// to find are in searches.tests and input.tests.
import server/scenarios { CommandResult, run_command, write_file }
import ../main { failure, meter_dump, unchecked, with_files, with_tool }
import ./crashes { call_crash, call_source }
import ./real_lines { heading }

test "a contradiction is reported with its step, and no history is shown" with scenarios {
  with_tool(() => {
    write_file("value.dump", unchecked(meter_dump).replace("0x11370 0x11170", "0x200 0x11170"))
    expect run_command("history meter.asm value.dump") == failure(
      1,
      "contradiction at step 19 (line 13: store [r1], r4): 00000200 + 00000000 isn't a bad address",
    )

    write_file("path.dump", unchecked(meter_dump).replace("branch 2 0", "branch 99 0"))
    expect run_command("history meter.asm path.dump")
      == failure(1, "contradiction at step 0 (position 99): the path leaves the program")
  })
}

test "a call that went to the wrong place is a contradiction" with scenarios {
  report = "contradiction at step 1 (line 2: call r14, save): "
    + "the log says that this went to position 4, but it can't"
  with_files(call_source, "{call_crash}dropped 0\nbranch 1 4\nbranch 4 2\nend\n", () => {
    expect run_command("history p.asm p.dump") == failure(1, report)
  })
}

// The dump of a trap that left every register and word at 0.
fn empty_dump(fingerprint: Str, position: Int) -> Text {
  "program {fingerprint}\ncrash trap at {position}\nregisters{" 0x0".repeat(16)}\ndropped 0\nend\n"
}

test "a store that left no trace is reported, unless a later one may have hidden it"
    with scenarios {
  stray_store = "in r1\nand r1, r1, 3\nstore [0x100 + r1], 7\n"
  report = "contradiction at step 2 (line 3: store [0x100 + r1], 7): this stored 00000007 at "
    + "0000010[00__], but no word of the dump there fits, and no later store could have changed one"
  with_tool(() => {
    write_file("p.asm", "{stray_store}mov r1, 0\ntrap\n")
    write_file("p.dump", empty_dump("0xfd72e832", 4))
    expect run_command("history p.asm p.dump") == failure(1, report)

    write_file("p.asm", "{stray_store}store [0x102], 0\nmov r1, 0\ntrap\n")
    write_file("p.dump", empty_dump("0x1d9d153c", 5))
    expect run_command("history p.asm p.dump --last 1")
      == CommandResult { stdout: "{heading}      5     6  trap                      crash: trap\n" }
  })
}

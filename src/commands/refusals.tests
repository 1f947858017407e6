// A program, an input or an option that can't be used is refused, with the reason.
import server/scenarios { run_command, write_file }
import ../main { failure, with_tool }
import ./crashes { with_wiped_sum }

test "a file that can't be used is named" with scenarios {
  with_tool(() => {
    write_file("bad.in", "1\n2 three")
    expect run_command("run gone.asm") == failure(2, "gone.asm: no such file or folder")
    expect run_command("run meter.asm --input bad.in")
      == failure(2, "bad.in:2: expected a number, but found 'three'")
  })
}

test "every command refuses a label that's alone above a row of data" with scenarios {
  problem = "the label 'limit' is alone above a row of data, so put it on the line that it names"
  with_tool(() => {
    write_file("p.asm", "limit:\n; the most that's allowed\ndata 0x100 5\nload r1, [limit]\ntrap\n")
    for command in ["run p.asm", "history p.asm meter.dump", "step p.asm meter.dump"] {
      expect run_command(command) == failure(2, "p.asm:1: {problem}")
    }
  })
}

test "every command refuses an input that can't be used" with scenarios {
  with_wiped_sum(() => {
    write_file("p.in", "16 -3\nx\n")
    for command in ["run a.asm", "history a.asm a.dump", "step a.asm a.dump"] {
      expect run_command("{command} --input p.in")
        == failure(2, "p.in:2: expected a number, but found 'x'")
      expect run_command("{command} --input gone.in")
        == failure(2, "gone.in: no such file or folder")
    }
  })
}

test "an input file has no comments" with scenarios {
  (input, line, found) = each(("1;9\n2;9\n3;9\n", 1, "1;9"), ("5\n7 ; 9\n", 2, ";"))
  with_wiped_sum(() => {
    write_file("p.in", input)
    for command in ["run a.asm", "history a.asm a.dump", "step a.asm a.dump"] {
      expect run_command("{command} --input p.in")
        == failure(2, "p.in:{line}: expected a number, but found '{found}'")
    }
  })
}

test "a bad count is refused for --search as it is for --last" with scenarios {
  with_tool(() => {
    for count in ["-1", "x", "1.5", "99999999999999999999", ""] {
      refusal = run_command("history meter.asm meter.dump --last {count}").stderr.lines().first()
      for command in ["history", "step"] {
        shown = run_command("{command} meter.asm meter.dump --search {count}")
        expect shown.exit_code == 2 and shown.stdout == ""
        expect shown.stderr.replace("--search", "--last").replace("step", "history").lines().first()
          == refusal
      }
    }
  })
}

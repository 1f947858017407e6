// A damaged dump is refused, and one that's as `run` printed it isn't.
import random { Rng }
import server/scenarios { run_command, write_file }
import ../main { failure, restyled, with_dump_of, with_files }
import ../samples { Kind, drop_start }
import ./crashes { call_crash, call_source }

const skip_source = "in r1\nbeq r1, 5, skip\nmov r2, 1\nskip: mov r1, 0\nmov r2, 0\ntrap\n"

fn expect_damaged(text: Str, options: Str = "") {
  write_file("b.dump", text)
  for command in ["history", "step"] {
    shown = run_command("{command} a.asm b.dump {options}", input: "mem 0x100\n")
    expect (shown.exit_code, shown.stdout) == (2, "") and shown.stderr.contains("damaged")
  }
}

test "run ends a dump with its checksum" with scenarios {
  with_dump_of(samples.crash(skip_source, [5]), () => {
    expect run_command("run a.asm --input a.in").stdout.ends_with("branch 1 3\nend 0xfee2a5ab\n")
  })
}

test "a dump that has lost a branch or a row of memory is refused" with scenarios {
  stores = "in r1\nstore [0x100], r1\n{drop_start} load r1, [0x100]\nmov r1, 0\ntrap\n"
  (source, lost) = each((skip_source, "branch"), (stores, "memory"))
  crash = samples.crash(source, [5], log_size: 1)
  text = crash.dump.encode()
  with_dump_of(crash, () => {
    expect_damaged(text.lines().filter(line => not line.starts_with(lost)).join("\n"))
  })
}

test "a dump that has lost its end is refused" with scenarios {
  with_files(call_source, "{call_crash}dropped 0\nbranch 1 3\nbranch 4 2\n", () => {
    expect run_command("history p.asm p.dump") == failure(2, "p.dump:7: the dump has no 'end' line")
  })
}

test "damage is found before the fingerprint is compared or the input is read" with scenarios {
  crash = samples.crash(skip_source, [5])
  with_dump_of(crash, () => {
    expect_damaged(crash.dump.encode().replace("0x2d8598e9", "0x2d8598e8"), "--input gone.in")
  })
}

test "comments and spacing don't damage a dump" (seed: Int, kind: Kind) with scenarios {
  var rng = random.new(seed)
  crash = kind.crash(seed)
  with_dump_of(crash, () => {
    write_file("b.dump", restyled(crash.dump.encode(), edit rng))
    shown = run_command("history a.asm a.dump")
    expect shown.exit_code == 0 and run_command("history a.asm b.dump") == shown
  })
}

type Damage = lose_line | repeat_line | swap_lines | lose_word | change_digit | add_line

// The `end` line is left alone. The result is sometimes the text as it was.
fn Damage.apply(self, text: Str, edit rng: Rng) -> Text {
  var lines = text.lines().map(line => "{line}")
  (at, other) = (rng.below(lines.size - 1), rng.below(lines.size - 1))
  line = copy lines[at]
  match self {
    :lose_line => lines.remove(at)
    :repeat_line => lines.insert(other, line)
    :swap_lines => lines.swap(at, other)
    :lose_word => lines[at] = line.cut_last(' ').0
    :change_digit => lines[at] = "{line[..line.size - 1]}{rng.below(10)}"
    :add_line => lines.insert(at, if rng.chance(0.5) { "memory 0x5000 1" } else { "branch 1 2" })
  }

  lines.join("\n") + "\n"
}

test "a dump that isn't as run printed it is refused" (seed: Int, kind: Kind) with scenarios {
  var rng = random.new(seed)
  crash = kind.crash(seed)
  honest = crash.dump.encode()
  with_dump_of(crash, () => {
    for damage in Damage.all {
      text = damage.apply(honest, edit rng)
      if text == honest { continue }
      write_file("b.dump", text)
      for command in ["history", "step"] {
        shown = run_command("{command} a.asm b.dump")
        expect (shown.exit_code, shown.stdout) == (2, "")
      }
    }
  })
}

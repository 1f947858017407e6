// A dump is only studied with the program that made it.
import random { Rng }
import server/scenarios { CommandResult, run_command, write_file }
import ../main { failure, restyled, unchecked, with_dump_of, with_tool }
import ../samples { Kind }

const adds_five_dump = """
  program 0x285a4ddc
  crash trap at 2
  registers 0x0 0x6 0x0 0x0 0x0 0x0 0x0 0x0 0x0 0x0 0x0 0x0 0x0 0x0 0x0 0x0
  dropped 0
  end 0xf33ce725

  """

test "a dump names its program, but one that doesn't still opens" with scenarios {
  expected = """
       step  line  instruction               effect
          0     2  in r1                     r1 = 00000001
          1     3  add r1, r1, 5             r1 = 00000006
          2     4  trap                      crash: trap

    """
  with_tool(() => {
    write_file("p.asm", "; adds five\nstart:\n  in r1\n  add  r1, r1, 5   ; the sum\n\n  trap\n")
    write_file("p.in", "1\n")
    expect run_command("run p.asm --input p.in") == CommandResult { stdout: adds_five_dump }

    write_file("p.asm", "start:\nin r1\nadd r1, r1, 5\ntrap\n")
    bare = unchecked(adds_five_dump)
    for text in [adds_five_dump, bare, bare.trim_prefix("program 0x285a4ddc\n")] {
      write_file("p.dump", text)
      expect run_command("history p.asm p.dump") == CommandResult { stdout: expected }
    }
  })
}

test "a dump isn't studied with a program that has been edited since" with scenarios {
  with_tool(() => {
    write_file("p.asm", "start:\nin r1\nadd r1, r1, 5\ntrap\n")
    write_file("p.in", "1\n")
    write_file("p.dump", run_command("run p.asm --input p.in").stdout)
    write_file("p.asm", "start:\nin r1\nadd r1, r1, 4\ntrap\n")
    expect run_command("history p.asm p.dump")
      == failure(2, "p.dump came from a different program than p.asm")
  })
}

test "a program's data is part of its fingerprint" with scenarios {
  source = "limit: data 0x100 5\nload r1, [limit]\nstore [limit], 0\nmov r1, 0\ntrap\n"
  with_tool(() => {
    write_file("p.asm", source)
    text = run_command("run p.asm").stdout
    expect text.starts_with("program 0x5382aef8\n")
    write_file("p.dump", text)
    write_file("p.asm", source.replace("0x100 5", "0x100 6"))
    expect run_command("step p.asm p.dump", input: "goto 0\n")
      == failure(2, "p.dump came from a different program than p.asm")
  })
}

test "comments and spacing don't make a program different" (seed: Int, kind: Kind) with scenarios {
  var rng = random.new(seed)
  crash = kind.crash(seed)
  with_dump_of(crash, () => {
    write_file("b.asm", restyled(crash.source, edit rng))
    expect run_command("history b.asm a.dump").exit_code == 0
  })
}

type Edit = add_instruction | add_row | add_label | change_number

// The result is always a valid program, though it often runs just as the original does.
fn Edit.apply(self, source: Str, edit rng: Rng) -> Text {
  var lines = source.lines().map(line => "{line}")
  at = rng.below(lines.size + 1)
  match self {
    :add_instruction => lines.insert(at, "mov r9, {rng.below(9)}")
    :add_row => lines.push("halt\ndata 0x5000 {rng.below(9)}")
    :add_label => lines.push("unused:")
    :change_number => {
      last = lines.find_last_where(line => line.contains(", ")) else return "{source}\nhalt"
      number = lines[last].cut_last(' ').1?.to_int() else return "{source}\nhalt"
      lines[last] = "{lines[last].cut_last(' ').0} {number ^ 1}"
    }
  }

  lines.join("\n")
}

test "any edit to the program is refused" (seed: Int, kind: Kind, change: Edit) with scenarios {
  var rng = random.new(seed)
  crash = kind.crash(seed)
  with_dump_of(crash, () => {
    write_file("b.asm", change.apply(crash.source, edit rng))
    for command in ["history", "step"] {
      expect run_command("{command} b.asm a.dump")
        == failure(2, "a.dump came from a different program than b.asm")
    }
  })
}

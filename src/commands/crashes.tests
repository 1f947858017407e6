// Small crashes that the tests of several rules share.
import server/scenarios { run_command, write_file }
import ../main { unchecked, with_dump_of, with_files, with_tool }
import ../samples

pub const call_source = "in r1\ncall r14, save\nret r1\nsave: store [0x23], r1\nret r14\n"

// The dump of `call_source`, up to its log.
pub const call_crash = """
  program 0xefc7c8ce
  crash bad_jump at 2
  registers 0x0 0x63 0x0 0x0 0x0 0x0 0x0 0x0 0x0 0x0 0x0 0x0 0x0 0x0 0x2 0x0
  memory 0x0020 0x0 0x0 0x0 0x63 0x0 0x0 0x0 0x0

  """

// This adds up its input until the sum reaches 10, and then wipes both.
pub const sum_source =
  "again: in r1\nadd r2, r2, r1\nbltu r2, 10, again\nmov r1, 0\nmov r2, 0\ntrap\n"

pub fn with_wiped_sum(scene: fn()) {
  source = "in r1\nin r2\nadd r3, r1, r2\nmov r1, 0\nmov r2, 0\ntrap\n"
  with_dump_of(samples.crash(source, [6, 7]), scene)
}

// The shift loses the second number's top eight bits, and the branch gives one of them back.
pub fn with_partly_known_input(scene: fn()) {
  source = "in r1\nin r2\nmul r3, r1, 7\nshl r4, r2, 8\nblt r2, 0, end\nhalt\nend: mov r1, 0\nmov r2, 0\ntrap\n"
  dump_text = """
    program 0x46128018
    crash trap at 8
    registers 0x0 0x0 0x0 0x2a 0xabcdef00 0x0 0x0 0x0 0x0 0x0 0x0 0x0 0x0 0x0 0x0 0x0
    dropped 0
    branch 4 6
    end 0x63b02752

    """
  with_files(source, dump_text, scene)
}

// The dump says that a 5 was loaded, from a table that has none.
pub fn with_false_load(scene: fn()) {
  with_tool(() => {
    write_file("p.asm", "data 0x100 1 2 3 4\nin r1\nand r1, r1, 3\nload r1, [0x100 + r1]\ntrap\n")
    write_file("p.in", "0")
    honest = run_command("run p.asm --input p.in").stdout
    write_file("p.dump", unchecked(honest).replace("registers 0x0 0x1", "registers 0x0 0x5"))
    scene()
  })
}

pub const false_load_report = "contradiction at step 2 (line 4: load r1, [0x100 + r1]): this read "
  + "00000005 from 0000010[00__], but every address that it could have used is ruled out"

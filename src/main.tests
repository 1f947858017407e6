// Runs the real main on a simulated machine, for the tests in commands/. That folder has a file for
// each command or rule.
import random { Rng }
import server/scenarios { CommandResult, run_command, write_file }
import ./samples { Crash }

pub const meter: Str = embed "../examples/meter.asm"
pub const meter_input: Str = embed "../examples/meter.in"

pub const meter_dump = """
  program 0xa53739a0
  crash bad_address at 8
  registers 0x0 0x11370 0x11170 0x11370 0x4 0x0 0x0 0x0 0x0 0x0 0x0 0x0 0x0 0x0 0x0 0x0
  memory 0x0100 0x0 0x0 0x0 0x18 0x0 0x7 0x0 0x0
  memory 0x0108 0x11370 0x0 0x0 0x0 0x0 0x0 0x0 0x0
  memory 0x0200 0x3 0x0 0x0 0x0 0x0 0x0 0x0 0x0
  dropped 2
  branch 2 0
  branch 9 0
  end 0xc769c5a1

  """

pub fn with_tool(scene: fn()) {
  files = [("meter.asm", meter), ("meter.in", meter_input), ("meter.dump", meter_dump)]
  scenarios.run(main, autostart: false, files: files.map(x => (x.0, x.1.bytes)), scene)
}

pub fn with_files(source: Str, dump_text: Str, scene: fn()) {
  with_tool(() => {
    write_file("p.asm", source)
    write_file("p.dump", dump_text)
    scene()
  })
}

pub fn failure(exit_code: u8, message: Str) -> CommandResult {
  CommandResult { exit_code, stderr: "backward: {message}\n" }
}

// With a bare `end`, a dump can be edited without being refused as damaged.
pub fn unchecked(dump_text: Str) -> Text { "{dump_text.cut_last(' ').0}\n" }

// The dump is made by `run`, so that the whole way from a crash to the screen is tried.
pub fn with_dump_of(crash: Crash, scene: fn()) {
  with_tool(() => {
    write_file("a.asm", crash.source)
    write_file("a.in", crash.input.map(word => "{word}").join(" "))
    write_file("a.dump", run_command("run a.asm --input a.in --branches {crash.log_size}").stdout)
    scene()
  })
}

// The same program or dump, with other spacing and with comments.
pub fn restyled(text: Str, edit rng: Rng) -> Text {
  var styled = ""
  gaps = [" ", "\t", "  \t "]
  endings = ["\n", "\r\n", ";why\n", "\n\n", "\n  ; a: b\n"]
  for line in text.lines() {
    for word in line.words() { styled.add("{gaps[rng.below(gaps.size)]}{word}") }
    styled.add(endings[rng.below(endings.size)])
  }

  styled
}

// What `history` and `step` would print if nothing were blank, worked out from the emulator alone.
import ../samples { Crash, Kind, RealStep }

pub const heading = "   step  line  instruction               effect\n"

// The line that a step would have if nothing were blank.
pub fn real_line(crash: Crash, real: [RealStep], step: Int) -> Text {
  ran = real[step]
  address = ran.address()?.hex(8) else ""
  effect = if step == real.size - 1 {
    "crash: {crash.dump.cause.name} {address}"
  } else {
    match ran.instruction {
      :load(to, _, _) => "r{to} = {real[step + 1].registers[to].hex(8)} from @{address}"
      :store(_, _, word) => "@{address} = {ran.operand(word).hex(8)}"
      :branch(_, left, right, _) => {
        outcome = if ran.takes_branch() { "taken" } else { "not taken" }
        "{ran.operand(left).hex(8)}, {ran.operand(right).hex(8)}: {outcome}"
      }
      else => if ran.written_register() is some(to) {
        "r{to} = {real[step + 1].registers[to].hex(8)}"
      } else {
        ""
      }
    }
  }

  statement = crash.program.code[ran.position]
  numbers = "{step}".pad_start(7) + "{statement.line_number}".pad_start(6)
  line = "{numbers}  {statement.text.pad_end(24)}  {effect}"
  "{line.trim_end()}\n"
}

// Whether the text is the real one, apart from digits and bits that it leaves blank.
pub fn agrees(shown: Str, real: Str) -> Bool {
  var at = 0
  for byte in real.bytes {
    next = shown.get(at) else return false
    at += 1
    if next == byte { continue }
    digit = byte.to_digit(16) else return false
    if next == '_' { continue }
    spelled = shown.bytes.slice(at - 1, at + 5) else return false
    if spelled[0] != '[' or spelled[5] != ']' { return false }
    for place, bit in digit.to_radix(2, 4).bytes {
      if spelled[1 + place] != '_' and spelled[1 + place] != bit { return false }
    }

    at += 5
  }

  at == shown.size
}

expect agrees("r1 = _[1__0]", "r1 = 5c") and not agrees("r1 = _[1__0]", "r1 = 5d")

// With no input and the whole log, nothing may be blank.
pub fn sample(seed: Int, kind: Kind?) -> Crash {
  kind?.crash(seed) else samples.random_crash(seed, reads_input: false, log_size: 4096)
}

// Loads an affix that has as many rules as a whole language, and prints how long it takes.
import affixes { BadLine, Dictionary }

const rule_count = 30_000

// No rule hides another, since each looks for its own number.
fn rules() -> Text {
  var text = "suffix plural\n"
  for number in 0..rule_count {
    digits = number.zero_pad(5)
    text.add(match number % 3 {
      0 => "-{digits} +s\n"
      1 => "+s after [^x]{digits}\n"
      else => "+s after {digits}[aeiou]\n"
    })
  }

  text
}

fn main() -> u8 {
  text = rules()
  start = Clock.monotonic()
  _ = Dictionary.parse(text, "")
  Console.print("loaded {rule_count} rules in {Clock.monotonic() - start}")

  _ = Dictionary.parse(text + "-e +es after 00002", "") catch BadLine(bad) {
    return if bad.line_number == rule_count + 2 and bad.problem == :hidden_by_line(4) {
      0
    } else {
      1
    }
  }

  1
}

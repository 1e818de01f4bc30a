// Checks that a set either fits just the letters that a reader sees in it, or is refused.
import unicode
import ./helpers/texts { forms, refusal }

// Each part of a set, with a word that no other part is meant to fit.
table Part     | pattern: Str             | word: Str {
  letter       | "b"                      | "ab"
  composed     | "\u{e9}"                 | "a\u{e9}"
  range        | "x-z"                    | "ay"
  to_hyphen    | "!--"                    | "a-"
  bare_mark    | "\u{93e}"                | "a\u{93e}"
  mark_range   | "\u{941}-\u{943}"        | "a\u{942}"
  up_to_mark   | "\u{2ff}-\u{300}"        | "a\u{300}"
  stressed     | "о\u{301}"               | "aо\u{301}"
  twice_marked | "e\u{323}\u{302}"        | "ae\u{323}\u{302}"
  marked_range | "\u{921}\u{93c}-\u{93d}" | "a\u{921}\u{93c}"
  to_marked    | "k-m\u{20dd}"            | "am\u{20dd}"
}

const marked: List<Part> = [:stressed, :twice_marked, :marked_range, :to_marked]
const bare_marks: List<Part> = [:bare_mark, :mark_range]

// A bare mark is drawn on the letter before it, so that looks like a marked letter too.
fn shows_a_marked_letter(parts: [Part]) -> Bool {
  parts.any(part => marked.has(part)) or any at in 1..parts.size {
    bare_marks.has(parts[at]) and not (bare_marks + [:up_to_mark]).has(parts[at - 1])
  }
}

fn is_refused_for_a_mark(set: Str) -> Bool {
  refusal("suffix x / +A after {set}", "").contains("one rule for each marked letter")
}

test "a set is refused if it shows a marked letter, and otherwise fits just its own letters" (
  drawn: [Part; 4],
  is_negated: Bool,
) {
  parts = drawn.first_items(each(1..5))
  set = "[{if is_negated { "^" } else { "" }}{parts.map(part => part.pattern).join("")}]"
  expect is_refused_for_a_mark(set) == shows_a_marked_letter(parts)
  if shows_a_marked_letter(parts) { return }

  for part in Part.all {
    ending = if parts.has(part) == is_negated { "B" } else { "A" }
    expect forms("suffix x / +A after {set} / +B", "{part.word}: x")
      == [part.word, part.word + ending]
  }
}

test "a mark can't follow a ^ or a - that's a letter of the set" {
  expect is_refused_for_a_mark("[{each("^^", "a^", "-", "^-", "a-c-")}\u{301}]")
  expect refusal("suffix x / +A after [{each("", "^", "a-", "--", "^^-")}\u{301}]", "")
    == "accepted"
}

test "the marks are just Unicode's category M" {
  ranges = unicode.category_ranges("M") else panic("M is a category")
  for range in ranges.chunks(2) {
    for code in range[0] - 1..=range[1] + 1 {
      letter = Char.of(u32(code)) else continue
      expect is_refused_for_a_mark("[a{letter}]") == (range[0] <= code <= range[1])
    }
  }
}

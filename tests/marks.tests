// Checks that a set either fits just the letters that a reader sees in it, or is refused.
import affixes { Affix, Dictionary, Invalid, Rule, Side }
import unicode
import ./helpers/texts { forms, refusal }

// Each part of a set, with a word that no other part is meant to fit.
table Part     | pattern: Str             | word: Str {
  letter       | "b"                      | "ab"
  composed     | "\u{e9}"                 | "a\u{e9}"
  range        | "x-z"                    | "ay"
  to_hyphen    | "!--"                    | "a-"
  bare_mark    | "\u{93e}"                | "a\u{93e}"
  mark_range   | "\u{941}-\u{943}"        | "a\u{942}"
  up_to_mark   | "\u{2ff}-\u{300}"        | "a\u{300}"
  stressed     | "о\u{301}"               | "aо\u{301}"
  twice_marked | "e\u{323}\u{302}"        | "ae\u{323}\u{302}"
  marked_range | "\u{921}\u{93c}-\u{93d}" | "a\u{921}\u{93c}"
  to_marked    | "k-m\u{20dd}"            | "am\u{20dd}"
}

const marked: List<Part> = [:stressed, :twice_marked, :marked_range, :to_marked]
const bare_marks: List<Part> = [:bare_mark, :mark_range]

// A bare mark is drawn on the letter before it, so that looks like a marked letter too.
fn shows_a_marked_letter(parts: [Part]) -> Bool {
  parts.any(part => marked.has(part)) or any at in 1..parts.size {
    bare_marks.has(parts[at]) and not (bare_marks + [:up_to_mark]).has(parts[at - 1])
  }
}

fn is_refused_for_a_mark(set: Str) -> Bool {
  refusal("suffix x / +A after {set}", "").contains("one rule for each marked letter")
}

test "a set is refused if it shows a marked letter, and otherwise fits just its own letters" (
  drawn: [Part; 4],
  is_negated: Bool,
) {
  parts = drawn.first_items(each(1..5))
  set = "[{if is_negated { "^" } else { "" }}{parts.map(part => part.pattern).join("")}]"
  expect is_refused_for_a_mark(set) == shows_a_marked_letter(parts)
  if shows_a_marked_letter(parts) { return }

  for part in Part.all {
    ending = if parts.has(part) == is_negated { "B" } else { "A" }
    expect forms("suffix x / +A after {set} / +B", "{part.word}: x")
      == [part.word, part.word + ending]
  }
}

test "a mark can't follow a ^ or a - that's a letter of the set" {
  expect is_refused_for_a_mark("[{each("^^", "a^", "-", "^-", "a-c-")}\u{301}]")
  expect refusal("suffix x / +A after [{each("", "^", "a-", "--", "^^-")}\u{301}]", "")
    == "accepted"
}

test "the marks are just Unicode's category M" {
  ranges = unicode.category_ranges("M") else panic("M is a category")
  for range in ranges.chunks(2) {
    for code in range[0] - 1..=range[1] + 1 {
      letter = Char.of(u32(code)) else continue
      expect is_refused_for_a_mark("[a{letter}]") == (range[0] <= code <= range[1])
    }
  }
}

fn marked_letter(set: Str) -> Text {
  "the condition \"{set}\" has a letter with a combining mark in a set, which would count as two: "
    + "write one rule for each marked letter, or put the marks first if they're meant as letters"
}

test "a set of letters with combining marks is refused, in a text and in records" {
  set = each(
    "[а\u{301}о\u{301}]",
    "[^а\u{301}]",
    "[\u{921}\u{93c}\u{922}\u{93c}]",
    "[\u{905}\u{93e}]",
    "[e\u{301}]",
  )

  (side, keyword) = each((Side.suffix, "after"), (Side.prefix, "before"))
  expect refusal("{side} x / +A {keyword} {set} / +B", "")
    == "line 2 of the rules: {marked_letter(set)}"

  rules: List<Rule> = [Rule { add: "A", condition: set }, Rule { add: "B" }]
  expect Dictionary([Affix { name: "x", side, rules }]) fails Invalid(invalid)
    and "{invalid}" == "x: {marked_letter(set)}"
}

test "a set may have an accented letter that's one code point" {
  expect forms("prefix x / +A before [\u{e9}] / +B", "été: x") == ["été", "Aété"]
}

test "a marked letter can have a rule of its own" {
  (word, ending) = each(("рука\u{301}", "A"), ("кни\u{301}га", "B"), ("кенгуру\u{301}", "B"))
  expect forms("suffix x / +A after а\u{301} / +A after о\u{301} / +B", "{word}: x")
    == [word, word + ending]
}

test "marks are letters of a set if they come first, or end a range" {
  (set, after_mark, after_consonant) = each(
    ("[\u{93e}\u{93f}\u{940}]", "A", "B"),
    ("[\u{93e}-\u{940}]", "A", "B"),
    ("[\u{93e}\u{905}]", "A", "B"),
    ("[^\u{93e}\u{93f}\u{940}]", "B", "A"),
  )

  rules = "suffix x / +A after {set} / +B"
  expect forms(rules, "राजा: x") == ["राजा", "राजा{after_mark}"]
  expect forms(rules, "घर: x") == ["घर", "घर{after_consonant}"]
}

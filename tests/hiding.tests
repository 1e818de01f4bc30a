// Checks which rules are refused as hidden, by trying every rule on every short word, and for every
// list of classes. The examples at the end check the lines that a refusal gives.
import affixes { Affix, Class, Dictionary, Invalid, Rule, Side }
import random
import ./helpers/texts { forms, refusal }

// Each part of a condition, with the letters that it matches. No rule names z, so that stands for
// all other letters.
table Part   | pattern: Str                       | letters: Str {
  a          | "a"                                | "a"
  b          | "b"                                | "b"
  accented   | "é"                                | "é"
  anything   | "."                                | "abéz"
  listed     | "[éa]"                             | "aé"
  range      | "[a-b]"                            | "ab"
  all_three  | "[béa]"                            | "abé"
  not_a      | "[^a]"                             | "béz"
  neither    | "[^ba]"                            | "éz"
  all_listed | "[\0-\u{d7ff}\u{e000}-\u{10ffff}]" | "abéz"
  nothing    | "[^\0-\u{10ffff}]"                 | ""
}

data MadeUpRule { strip: Text, add: Text, parts: List<Part>, classes: List<Text> = [] }

const classes: List<Class> = [
  Class { name: "wide", members: ["x"] },
  Class { name: "other", members: ["x"] },
  Class { name: "narrow", members: ["wide"] },
  Class { name: "both", members: ["narrow", "other"] },
]

// Every set of those classes that an entry can have.
const entries: List<List<Text>> = [
  [],
  ["wide"],
  ["other"],
  ["wide", "other"],
  ["wide", "narrow"],
  ["wide", "narrow", "other"],
  ["wide", "narrow", "other", "both"],
]

const pieces: List<Text> = ["", "", "", "a", "a", "é", "ab", "ba"]

fn made_up_rule(edit rng: random.Rng) -> MadeUpRule {
  MadeUpRule {
    strip: pieces[rng.below(pieces.size)],
    add: pieces[rng.below(pieces.size)],
    parts: List.filled_by(rng.below(3), _ => Part.all[rng.below(Part.all.size)]),
  }
}

// No rule looks further than four letters into a word.
const words: List<Text> = words_of_up_to(4)

fn words_of_up_to(length: Size) -> List<Text> {
  var all = List<Text>(), longest: List<Text> = [""]
  for _ in 0..length {
    longest = longest.flat_map(word => "abéz".char_list().map(letter => "{word}{letter}"))
    all.extend(longest)
  }

  all
}

fn fits(rule: MadeUpRule, side: Side, word: Str) -> Bool {
  rest = match side {
    :prefix => word.strip_prefix(rule.strip)
    :suffix => word.strip_suffix(rule.strip)
  }

  letters = (rest else return false).char_list()
  if letters.size < rule.parts.size or (letters.is_empty() and rule.add == "") { return false }
  start = if side == :prefix { 0 } else { letters.size - rule.parts.size }
  every at, part in rule.parts { part.letters.chars.has(letters[start + at]) }
}

fn is_for(rule: MadeUpRule, entry: [Text]) -> Bool {
  rule.classes.is_empty() or rule.classes.any(class => entry.has(class))
}

// Returns the message for the first rule that one above it hides.
fn expected_verdict(rules: [MadeUpRule], side: Side) -> Text {
  for at, rule in rules {
    its_words = words.filter(word => fits(rule, side, word))
    its_entries = entries.filter(entry => is_for(rule, entry))
    found = rules[..at].find_where(above => {
      its_entries.all(entry => is_for(above, entry))
        and its_words.all(word => fits(above, side, word))
    })

    hiding = found else continue
    return "x: rule {at + 1} can never be used, since rule {hiding + 1} fits every word that it fits"
  }

  "accepted"
}

fn verdict(made_up: [MadeUpRule], side: Side) -> Text {
  rules = made_up.map(rule => Rule {
    strip: rule.strip,
    add: rule.add,
    condition: rule.parts.map(part => part.pattern).join(""),
    classes: rule.classes,
  })

  _ = Dictionary([Affix { name: "x", side, rules }], classes) catch Invalid(invalid) {
    return "{invalid}"
  }

  "accepted"
}

test "a rule is refused just when one above it fits every word that it fits" (seed: u32) {
  var rng = random.new(seed)
  for _ in 0..10 {
    rules = List.filled_by(2 + rng.below(3), _ => made_up_rule(edit rng))
    for side in Side.all { expect verdict(rules, side) == expected_verdict(rules, side) }
  }
}

test "a rule is only hidden by one that's for every entry that it's for" (seed: u32) {
  var rng = random.new(seed)
  for _ in 0..10 {
    rules = List.filled_by(2 + rng.below(4), _ => MadeUpRule {
      ..made_up_rule(edit rng),
      classes: List.filled_by(rng.below(3), _ => classes[rng.below(classes.size)].name),
    })

    for side in Side.all { expect verdict(rules, side) == expected_verdict(rules, side) }
  }
}

fn hidden_rule(line_number: Int, hidden_by: Int) -> Text {
  "line {line_number} of the rules: this rule can never be used, "
    + "since the one on line {hidden_by} fits every word that it fits"
}

test "a rule that an earlier one hides is reported at its own line" {
  expect refusal("suffix plural\n+es after [sxz]\n+s after [^sxz]\n+es after [cs]h", "")
    == hidden_rule(4, 3)

  swapped = "suffix plural\n+es after [sxz]\n+es after [cs]h\n+s after [^sxz]"
  expect forms(swapped, "church: plural") == ["church", "churches"]
}

test "strips and prefixes can hide a rule too, and so can a rule that always fits" {
  text = each(
    "suffix plural\n+s after y\n-y +ies after [^aeiou]",
    "prefix in\n+in before [a-z]\n+im before [bmp]",
    "suffix plural\n+s\n+es after x",
    "suffix plural\n+s\n+es",
    "suffix plural\n+\n+es",
    // No word is empty.
    "suffix plural\n+s after .\n+es",
  )

  expect refusal(text, "") == hidden_rule(3, 2)
}

test "a hidden rule's lines are right among comments and other affixes" {
  text = "suffix a\n+s\nclass c: a\n\nsuffix b\n# One.\n+s after h\n+a after a\n\n+es after ch"
  expect refusal("{text}\nsuffix d\n+d", "") == hidden_rule(10, 7)
}

test "a rule that some word can reach loads" {
  plural = "suffix plural\n-y +ies after [^aeiou]\n+s after y"
  expect forms(plural, "city: plural") == ["city", "cities"]
  expect forms(plural, "day: plural") == ["day", "days"]

  // The first rule would leave nothing of "a".
  expect forms("suffix x\n-a\n-a +b", "ca: x") == ["ca", "c"]
  expect forms("suffix x\n-a\n-a +b", "a: x") == ["a", "b"]
}

test "a rule that's only hidden by several together loads" {
  expect refusal("suffix x\n+a after s\n+b after z\n+c after [sz]", "") == "accepted"
}

// Checks which rules are refused as hidden, by trying every rule on every short word, and for every
// list of classes.
import affixes { Affix, Class, Dictionary, Invalid, Rule, Side }
import random

// Each part of a condition, with the letters that it matches. No rule names z, so that stands for
// all other letters.
table Part   | pattern: Str                       | letters: Str {
  a          | "a"                                | "a"
  b          | "b"                                | "b"
  accented   | "é"                                | "é"
  anything   | "."                                | "abéz"
  listed     | "[éa]"                             | "aé"
  range      | "[a-b]"                            | "ab"
  all_three  | "[béa]"                            | "abé"
  not_a      | "[^a]"                             | "béz"
  neither    | "[^ba]"                            | "éz"
  all_listed | "[\0-\u{d7ff}\u{e000}-\u{10ffff}]" | "abéz"
  nothing    | "[^\0-\u{10ffff}]"                 | ""
}

data MadeUpRule { strip: Text, add: Text, parts: List<Part>, classes: List<Text> = [] }

const classes: List<Class> = [
  Class { name: "wide", members: ["x"] },
  Class { name: "other", members: ["x"] },
  Class { name: "narrow", members: ["wide"] },
  Class { name: "both", members: ["narrow", "other"] },
]

// Every set of those classes that an entry can have.
const entries: List<List<Text>> = [
  [],
  ["wide"],
  ["other"],
  ["wide", "other"],
  ["wide", "narrow"],
  ["wide", "narrow", "other"],
  ["wide", "narrow", "other", "both"],
]

const pieces: List<Text> = ["", "", "", "a", "a", "é", "ab", "ba"]

fn made_up_rule(edit rng: random.Rng) -> MadeUpRule {
  MadeUpRule {
    strip: pieces[rng.below(pieces.size)],
    add: pieces[rng.below(pieces.size)],
    parts: List.filled_by(rng.below(3), _ => Part.all[rng.below(Part.all.size)]),
  }
}

// No rule looks further than four letters into a word.
const words: List<Text> = words_of_up_to(4)

fn words_of_up_to(length: Size) -> List<Text> {
  var all = List<Text>(), longest: List<Text> = [""]
  for _ in 0..length {
    longest = longest.flat_map(word => "abéz".char_list().map(letter => "{word}{letter}"))
    all.extend(longest)
  }

  all
}

fn fits(rule: MadeUpRule, side: Side, word: Str) -> Bool {
  rest = match side {
    :prefix => word.strip_prefix(rule.strip)
    :suffix => word.strip_suffix(rule.strip)
  }

  letters = (rest else return false).char_list()
  if letters.size < rule.parts.size or (letters.is_empty() and rule.add == "") { return false }
  start = if side == :prefix { 0 } else { letters.size - rule.parts.size }
  every at, part in rule.parts { part.letters.chars.has(letters[start + at]) }
}

fn is_for(rule: MadeUpRule, entry: [Text]) -> Bool {
  rule.classes.is_empty() or rule.classes.any(class => entry.has(class))
}

// Returns the message for the first rule that one above it hides.
fn expected_verdict(rules: [MadeUpRule], side: Side) -> Text {
  for at, rule in rules {
    its_words = words.filter(word => fits(rule, side, word))
    its_entries = entries.filter(entry => is_for(rule, entry))
    found = rules[..at].find_where(above => {
      its_entries.all(entry => is_for(above, entry))
        and its_words.all(word => fits(above, side, word))
    })

    hiding = found else continue
    return "x: rule {at + 1} can never be used, since rule {hiding + 1} fits every word that it fits"
  }

  "accepted"
}

fn verdict(made_up: [MadeUpRule], side: Side) -> Text {
  rules = made_up.map(rule => Rule {
    strip: rule.strip,
    add: rule.add,
    condition: rule.parts.map(part => part.pattern).join(""),
    classes: rule.classes,
  })

  _ = Dictionary([Affix { name: "x", side, rules }], classes) catch Invalid(invalid) {
    return "{invalid}"
  }

  "accepted"
}

test "a rule is refused just when one above it fits every word that it fits" (seed: u32) {
  var rng = random.new(seed)
  for _ in 0..10 {
    rules = List.filled_by(2 + rng.below(3), _ => made_up_rule(edit rng))
    for side in Side.all { expect verdict(rules, side) == expected_verdict(rules, side) }
  }
}

test "a rule is only hidden by one that's for every entry that it's for" (seed: u32) {
  var rng = random.new(seed)
  for _ in 0..10 {
    rules = List.filled_by(2 + rng.below(4), _ => MadeUpRule {
      ..made_up_rule(edit rng),
      classes: List.filled_by(rng.below(3), _ => classes[rng.below(classes.size)].name),
    })

    for side in Side.all { expect verdict(rules, side) == expected_verdict(rules, side) }
  }
}

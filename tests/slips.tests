// Slips that would give wrong forms if they loaded, and the sound lines that look like them.
import affixes { Affix, Dictionary, Entry, Invalid, Irregular, NamedStem, Rule, Side }
import ./helpers/texts { forms, forms_of, load, refusal }

const english = "suffix superlative / +est / prefix un / +un"
const finnish = "suffix genitive; on weak / +n"

const colon_in_a_form =
  "expected no colon at the end of a form or before a space: if an entry begins there, "
    + "put a line break before it"

test "an entry that's run into an irregular form is reported" {
  ending = each("bestkind: un", "bestkind:", "best, goodestkind: un")
  expect refusal(english, "the / good: superlative; superlative = {ending}")
    == "line 2 of the word list: {colon_in_a_form}"

  dictionary = load(english, "the / good: superlative; superlative = best / kind: un")
  expect forms_of(dictionary, "good") == ["good", "best"]
  expect forms_of(dictionary, "kind") == ["kind", "unkind"]
}

test "an entry that's run into a stem is reported" {
  expect refusal(finnish, "katu: genitive; stem weak = kadutalo: genitive")
    == "line 1 of the word list: {colon_in_a_form}"
}

test "a colon is fine inside a form, in a comment, and anywhere in a record" {
  expect forms(finnish, "katu: genitive; stem weak = kadu # note: weak grade") == ["katu", "kadun"]
  expect forms(finnish, "EU: genitive; genitive = EU:n") == ["EU", "EU:n"]

  var dictionary = load(finnish, "")
  irregular = Irregular { affixes: ["genitive"], forms: ["a: b"] }
  stem = NamedStem { name: "weak", spellings: ["c:"] }
  dictionary.add(Entry { word: "x", classes: ["genitive"], irregulars: [irregular] })
  dictionary.add(Entry { word: "y", classes: ["genitive"], stems: [stem] })
  expect dictionary.base_words("a: b") == ["x"] and dictionary.base_words("c:n") == ["y"]
}

test "a comma between the names after on is reported" {
  rules = "suffix subj; on first / -er +a / suffix sg1; on first, stressed / -er +o"
  expect refusal(each(rules, rules.replace(", ", ",")), "")
    == "line 3 of the rules: expected spaces between the names after on, and no comma"

  expect forms(
    rules.replace(",", ""),
    "tener: sg1 subj; stem first = tenger; stem stressed = tiener",
  ) == ["tener", "tenga", "tengo"]
}

fn possessives(clauses: Str) -> Text {
  "suffix plural; {clauses} / +s / suffix possessive / +' after s / +'s"
}

test "a semicolon that's missing after the names of an on is reported" {
  keyword = each("with", "needs")
  expect refusal(possessives("on voiced {keyword} possessive"), "")
    == "line 1 of the rules: expected a semicolon before \"{keyword}\", which can't name a stem"

  expect forms(possessives("on voiced; with possessive"), "cat: plural possessive")
    == ["cat", "cats", "cat's", "cats'"]
}

test "a stem's name may begin with a keyword, and in a record may be any text" {
  expect forms(possessives("on without"), "wife: plural; stem without = wive") == ["wife", "wives"]

  name = each("with", "needs", "a,b")
  var dictionary =
    Dictionary([Affix { name: "plural", side: :suffix, rules: [Rule { add: "s" }], stems: [name] }])

  stem = NamedStem { name, spellings: ["wive"] }
  dictionary.add(Entry { word: "wife", classes: ["plural"], stems: [stem] })
  expect dictionary.base_words("wives") == ["wife"]
}

fn marked_letter(set: Str) -> Text {
  "the condition \"{set}\" has a letter with a combining mark in a set, which would count as two: "
    + "write one rule for each marked letter, or put the marks first if they're meant as letters"
}

test "a set of letters with combining marks is refused, in a text and in records" {
  set = each(
    "[а\u{301}о\u{301}]",
    "[^а\u{301}]",
    "[\u{921}\u{93c}\u{922}\u{93c}]",
    "[\u{905}\u{93e}]",
    "[e\u{301}]",
  )

  (side, keyword) = each((Side.suffix, "after"), (Side.prefix, "before"))
  expect refusal("{side} x / +A {keyword} {set} / +B", "")
    == "line 2 of the rules: {marked_letter(set)}"

  rules: List<Rule> = [Rule { add: "A", condition: set }, Rule { add: "B" }]
  expect Dictionary([Affix { name: "x", side, rules }]) fails Invalid(invalid)
    and "{invalid}" == "x: {marked_letter(set)}"
}

test "a set may have an accented letter that's one code point" {
  expect forms("prefix x / +A before [\u{e9}] / +B", "été: x") == ["été", "Aété"]
}

test "a marked letter can have a rule of its own" {
  (word, ending) = each(("рука\u{301}", "A"), ("кни\u{301}га", "B"), ("кенгуру\u{301}", "B"))
  expect forms("suffix x / +A after а\u{301} / +A after о\u{301} / +B", "{word}: x")
    == [word, word + ending]
}

test "marks are letters of a set if they come first, or end a range" {
  (set, after_mark, after_consonant) = each(
    ("[\u{93e}\u{93f}\u{940}]", "A", "B"),
    ("[\u{93e}-\u{940}]", "A", "B"),
    ("[\u{93e}\u{905}]", "A", "B"),
    ("[^\u{93e}\u{93f}\u{940}]", "B", "A"),
  )

  rules = "suffix x / +A after {set} / +B"
  expect forms(rules, "राजा: x") == ["राजा", "राजा{after_mark}"]
  expect forms(rules, "घर: x") == ["घर", "घर{after_consonant}"]
}

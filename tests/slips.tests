// Slips that would give wrong forms if they loaded, and the sound lines that look like them.
import affixes { Affix, Dictionary, Entry, Irregular, NamedStem, Rule }
import ./texts { forms, load, refusal }

const english = "suffix superlative / +est / prefix un / +un"
const finnish = "suffix genitive; on weak / +n"

const colon_in_a_form =
  "expected no colon at the end of a form or before a space: if an entry begins there, "
    + "put a line break before it"

test "an entry that's run into an irregular form is reported" {
  ending = each("bestkind: un", "bestkind:", "best, goodestkind: un")
  expect refusal(english, "the / good: superlative; superlative = {ending}")
    == "line 2 of the word list: {colon_in_a_form}"

  dictionary = load(english, "the / good: superlative; superlative = best / kind: un")
  expect dictionary.generate("good").map(form => form.word) == ["good", "best"]
  expect dictionary.generate("kind").map(form => form.word) == ["kind", "unkind"]
}

test "an entry that's run into a stem is reported" {
  expect refusal(finnish, "katu: genitive; stem weak = kadutalo: genitive")
    == "line 1 of the word list: {colon_in_a_form}"
}

test "a colon is fine inside a form, in a comment, and anywhere in a record" {
  expect forms(finnish, "katu: genitive; stem weak = kadu # note: weak grade") == ["katu", "kadun"]
  expect forms(finnish, "EU: genitive; genitive = EU:n") == ["EU", "EU:n"]

  var dictionary = load(finnish, "")
  irregular = Irregular { affixes: ["genitive"], forms: ["a: b"] }
  stem = NamedStem { name: "weak", spellings: ["c:"] }
  dictionary.add(Entry { word: "x", classes: ["genitive"], irregulars: [irregular] })
  dictionary.add(Entry { word: "y", classes: ["genitive"], stems: [stem] })
  expect dictionary.base_words("a: b") == ["x"] and dictionary.base_words("c:n") == ["y"]
}

test "a comma between the names after on is reported" {
  rules = "suffix subj; on first / -er +a / suffix sg1; on first, stressed / -er +o"
  expect refusal(each(rules, rules.replace(", ", ",")), "")
    == "line 3 of the rules: expected spaces between the names after on, and no comma"

  expect forms(
    rules.replace(",", ""),
    "tener: sg1 subj; stem first = tenger; stem stressed = tiener",
  ) == ["tener", "tenga", "tengo"]
}

fn possessives(clauses: Str) -> Text {
  "suffix plural; {clauses} / +s / suffix possessive / +' after s / +'s"
}

test "a semicolon that's missing after the names of an on is reported" {
  keyword = each("with", "needs")
  expect refusal(possessives("on voiced {keyword} possessive"), "")
    == "line 1 of the rules: expected a semicolon before \"{keyword}\", which can't name a stem"

  expect forms(possessives("on voiced; with possessive"), "cat: plural possessive")
    == ["cat", "cats", "cat's", "cats'"]
}

test "a stem's name may begin with a keyword, and in a record may be any text" {
  expect forms(possessives("on without"), "wife: plural; stem without = wive") == ["wife", "wives"]

  name = each("with", "needs", "a,b")
  var dictionary =
    Dictionary([Affix { name: "plural", side: :suffix, rules: [Rule { add: "s" }], stems: [name] }])

  stem = NamedStem { name, spellings: ["wive"] }
  dictionary.add(Entry { word: "wife", classes: ["plural"], stems: [stem] })
  expect dictionary.base_words("wives") == ["wife"]
}

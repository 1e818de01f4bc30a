// Slips that would give wrong forms if they loaded, and the sound lines that look like them.
import affixes { Entry, Irregular, NamedStem }
import ./texts { forms, load, refusal }

const english = "suffix superlative / +est / prefix un / +un"
const finnish = "suffix genitive; on weak / +n"

const colon_in_a_form =
  "expected no colon at the end of a form or before a space: if an entry begins there, "
    + "put a line break before it"

test "an entry that's run into an irregular form is reported" {
  ending = each("bestkind: un", "bestkind:", "best, goodestkind: un")
  expect refusal(english, "the / good: superlative; superlative = {ending}")
    == "line 2 of the word list: {colon_in_a_form}"

  dictionary = load(english, "the / good: superlative; superlative = best / kind: un")
  expect dictionary.generate("good").map(form => form.word) == ["good", "best"]
  expect dictionary.generate("kind").map(form => form.word) == ["kind", "unkind"]
}

test "an entry that's run into a stem is reported" {
  expect refusal(finnish, "katu: genitive; stem weak = kadutalo: genitive")
    == "line 1 of the word list: {colon_in_a_form}"
}

test "a colon is fine inside a form, in a comment, and anywhere in a record" {
  expect forms(finnish, "katu: genitive; stem weak = kadu # note: weak grade") == ["katu", "kadun"]
  expect forms(finnish, "EU: genitive; genitive = EU:n") == ["EU", "EU:n"]

  var dictionary = load(finnish, "")
  irregular = Irregular { affixes: ["genitive"], forms: ["a: b"] }
  stem = NamedStem { name: "weak", spellings: ["c:"] }
  dictionary.add(Entry { word: "x", classes: ["genitive"], irregulars: [irregular] })
  dictionary.add(Entry { word: "y", classes: ["genitive"], stems: [stem] })
  expect dictionary.base_words("a: b") == ["x"] and dictionary.base_words("c:n") == ["y"]
}

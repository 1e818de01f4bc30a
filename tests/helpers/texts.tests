// Helpers for tests that write the two texts with " / " or line breaks between their lines.
import affixes { BadLine, Dictionary }

pub fn load(rules: Str, word_list: Str) -> Dictionary {
  Dictionary.parse(rules.replace(" / ", "\n"), word_list.replace(" / ", "\n"))
}

// Returns the words for a base word, and expects each to analyze back.
pub fn forms_of(dictionary: Dictionary, base: Str) -> List<Text> {
  generated = dictionary.generate(base)
  expect generated.all(form => dictionary.analyze(form.word).has(form))
  generated.map(form => form.word)
}

// The same, for the base word that comes before the list's first colon.
pub fn forms(rules: Str, word_list: Str) -> List<Text> {
  forms_of(load(rules, word_list), word_list.cut(':').0)
}

// Returns the message for the first mistake.
pub fn refusal(rules: Str, word_list: Str) -> Text {
  _ = load(rules, word_list) catch BadLine(bad) { return "{bad}" }
  "accepted"
}

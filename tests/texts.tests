// Helpers for tests that write the two texts with " / " between their lines.
import affixes { BadLine, Dictionary }

pub fn load(rules: Str, word_list: Str) -> Dictionary {
  Dictionary.parse(rules.replace(" / ", "\n"), word_list.replace(" / ", "\n"))
}

// Returns the words of one entry, and expects each to analyze back.
pub fn forms(rules: Str, entry: Str) -> List<Text> {
  dictionary = load(rules, entry)
  generated = dictionary.generate(entry.cut(':').0)
  expect generated.all(form => dictionary.analyze(form.word).has(form))
  generated.map(form => form.word)
}

// Returns the message for the first mistake.
pub fn refusal(rules: Str, word_list: Str) -> Text {
  _ = load(rules, word_list) catch BadLine(bad) { return "{bad}" }
  "accepted"
}

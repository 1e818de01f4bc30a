// A reading aid. It looks up each word on the command line, and lists the forms of its base words.
import affixes { Dictionary }

const rules: Str = embed "english.rules"
const word_list: Str = embed "english.words"

fn explain(english: Dictionary, word: Str) {
  analyses = english.analyze(word)
  if analyses.is_empty() { Console.print("{word} isn't a form of any listed word") }
  for analysis in analyses { Console.print("{analysis}") }

  for base in english.base_words(word) {
    spellings = Set.of(english.generate(base).map(form => form.word))
    Console.print("  {base}: {spellings.keys().join(", ")}")
  }
}

fn main() {
  english = Dictionary.parse(rules, word_list)
  var words: List<Text> = Env.args().map(arg => arg.utf8_lossy())
  if words.is_empty() {
    words = ["unhappiest", "leaves", "undid", "stopped", "wives", "childs"]
  }

  for word in words { explain(english, word) }
}

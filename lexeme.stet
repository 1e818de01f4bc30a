// One entry of the word list, and how it's spelled with each combination of affixes.
import ./grammar { AffixId, Grammar }
import ./problem { Invalid }

pub data Entry {
  word: Text,
  // Tells apart entries that are spelled alike, such as "lie" (recline) and "lie" (deceive).
  sense: Text = "",
  // The classes and single affixes that the word accepts.
  classes: List<Text> = [],
}

// An entry that has been checked against a grammar.
pub type Lexeme {
  pub readonly word: Text,
  pub readonly sense: Text,
  pub readonly allowed: List<AffixId>,
}

pub fn Lexeme.new(grammar: Grammar, entry: Entry) -> Lexeme fails Invalid {
  if entry.word.is_empty() { fail Invalid { subject: entry.word, problem: :empty_word } }
  allowed = grammar.resolve(entry.classes, entry.word)
  Lexeme { word: entry.word, sense: entry.sense, allowed }
}

// Returns the ways to spell the word with these affixes, which is none if it doesn't take them.
// This alone decides what's a form, whether it's being generated or analyzed.
pub fn Lexeme.spell(self, grammar: Grammar, ids: [AffixId]) -> List<Text> {
  if not ids.all(id => @allowed.has(id)) or not grammar.is_combination(ids) { return [] }
  word = grammar.attach_all(@word, ids) else return []
  [word]
}

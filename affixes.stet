// Maps inflected words to their dictionary forms and back, using a word list whose entries say
// which prefixes and suffixes they accept.

pub module

import ./grammar { AffixId, Grammar }
import ./lexeme { Lexeme }
import ./notation
import ./problem
import ./spelling

pub type Affix = grammar.Affix
pub type Class = grammar.Class
pub type Rule = grammar.Rule
pub type Side = spelling.Side
pub type Entry = lexeme.Entry
pub type Irregular = lexeme.Irregular
pub type Invalid = problem.Invalid
pub type Problem = problem.Problem
pub type BadLine = notation.BadLine
pub type Source = notation.Source

// A word, and how it's made from an entry of the word list.
pub data Form {
  word: Text,
  base: Text,
  sense: Text,
  // The names of its affixes, in the order that the rules list them.
  affixes: List<Text>,
  // Whether it's one of the entry's irregular forms, or is built on one.
  is_irregular: Bool,
}

// Writes a form as "unhappiest = happy + superlative + un".
Form is Shown {
  fn text(self) -> Text {
    var text = "{@word} = {@base}"
    if not @sense.is_empty() { text.add(" ({@sense})") }
    for name in @affixes { text.add(" + {name}") }
    text
  }
}

pub type Dictionary {
  grammar: Grammar,
  lexemes: List<Lexeme>,
  // The positions in `lexemes` of the entries that have each base word or irregular form.
  by_stem: Map<Text, List<Size>>,
}

// Makes a dictionary that has no words yet. Affixes are attached in the order that they're given.
pub fn Dictionary.new(affixes: [Affix], classes: [Class] = []) -> Dictionary fails Invalid {
  Dictionary { grammar: Grammar(affixes, classes), lexemes: [], by_stem: Map() }
}

// Reads a dictionary from the texts of its rules and its word list, and stops at the first mistake.
pub fn Dictionary.parse(rules: Str, word_list: Str) -> Dictionary fails BadLine {
  var dictionary = Dictionary {
    grammar: notation.parse_grammar(rules),
    lexemes: [],
    by_stem: Map(),
  }

  for (line_number, line) in notation.numbered_lines(word_list) {
    dictionary.add(notation.parse_entry(line)) catch error {
      reason = match error {
        Problem(reason) => reason
        Invalid(invalid) => invalid.problem
      }

      fail BadLine { source: :word_list, line_number, problem: reason }
    }
  }

  dictionary
}

// Adds an entry to the word list. If it's refused, nothing changes.
pub fn Dictionary.add(edit self, entry: Entry) fails Invalid {
  added = Lexeme(@grammar, entry)
  if @entries_for(entry.word).any(at => @lexemes[at].sense == entry.sense) {
    fail Invalid { subject: entry.word, problem: :entry_listed_twice }
  }

  for stem in added.stems {
    for text in stem.spellings { @by_stem.get_or_insert(text, []).push_unique(@lexemes.size) }
  }

  @lexemes.push(added)
}

// Returns every way that a word can be made from an entry, with the fewest affixes first.
pub fn Dictionary.analyze(self, word: Str) -> List<Form> {
  var forms = List<Form>()
  for (at, ids) in @candidates(word) {
    if @lexemes[at].spell(@grammar, ids).has(word) { forms.push(@form(word, at, ids)) }
  }

  forms.sort_by(form => form.affixes.size)
  forms
}

// Returns the entries and affixes that could spell a word, whether or not they're allowed to.
fn Dictionary.candidates(self, word: Str) -> Set<(Size, List<AffixId>)> {
  var found = Set<(Size, List<AffixId>)>()
  for peeling in @grammar.peel(word) {
    for at in @entries_with_stem(peeling.stem) {
      for stem in @lexemes[at].stems {
        if stem.spellings.has(peeling.stem) { found.add((at, (stem.ids + peeling.ids).sorted())) }
      }
    }
  }

  found
}

// Returns the base words of a word's analyses, once each.
pub fn Dictionary.base_words(self, word: Str) -> List<Text> {
  var bases = List<Text>()
  for form in @analyze(word) { bases.push_unique(form.base) }
  bases
}

// Returns all the forms of each entry for a base word, beginning with the word itself. So the list
// is only empty if there's no such entry.
pub fn Dictionary.generate(self, base: Str) -> List<Form> {
  var forms = List<Form>()
  for at in @entries_for(base) {
    for ids in @grammar.combinations(@lexemes[at].allowed) { forms.append(@forms_of(at, ids)) }
  }

  forms
}

// Returns the forms of a base word that have exactly these affixes, which may be in any order.
pub fn Dictionary.inflect(self, base: Str, affixes: [Text]) -> List<Form> fails Invalid {
  ids = @grammar.resolve_affixes(affixes, base)
  @entries_for(base).flat_map(at => @forms_of(at, ids))
}

fn Dictionary.entries_for(self, base: Str) -> List<Size> {
  @entries_with_stem(base).filter(at => @lexemes[at].word == base)
}

fn Dictionary.entries_with_stem(self, text: Str) -> [Size] {
  positions = @by_stem.get(text) else return []
  positions
}

fn Dictionary.forms_of(self, at: Size, ids: [AffixId]) -> List<Form> {
  @lexemes[at].spell(@grammar, ids).map(word => @form(word, at, ids))
}

fn Dictionary.form(self, word: Str, at: Size, ids: [AffixId]) -> Form {
  entry = @lexemes[at]
  is_irregular = not entry.stem_for(@grammar, ids).ids.is_empty()
  Form { word, base: entry.word, sense: entry.sense, affixes: @grammar.names_of(ids), is_irregular }
}

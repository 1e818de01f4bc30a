// One entry of the word list, and how it's spelled with each combination of affixes.
import ./grammar { AffixId, Grammar }
import ./problem { Invalid, Problem }

pub data Entry {
  word: Text,
  // Tells apart entries that are spelled alike, such as "lie" (recline) and "lie" (deceive).
  sense: Text = "",
  // The classes and single affixes that the word accepts.
  classes: List<Text> = [],
  irregulars: List<Irregular> = [],
}

// What a word becomes with some affixes, in place of what their rules would make. Further affixes
// are attached to these forms. With no forms, it says that the word has none for these affixes.
pub data Irregular { affixes: List<Text>, forms: List<Text> }

// What affixes are attached to. It's the base word, or an irregular form that includes some.
pub data Stem { ids: List<AffixId>, spellings: List<Text> }

// An entry that has been checked against a grammar.
pub type Lexeme {
  pub readonly word: Text,
  pub readonly sense: Text,
  pub readonly allowed: List<AffixId>,
  pub readonly stems: List<Stem>,
}

pub fn Lexeme.new(grammar: Grammar, entry: Entry) -> Lexeme fails Invalid {
  allowed = grammar.resolve(entry.classes, entry.word)
  stems = [Stem { ids: [], spellings: [entry.word] }] + entry.irregulars.map(irregular => {
    Stem { ids: grammar.resolve_affixes(irregular.affixes, entry.word), spellings: irregular.forms }
  })

  lexeme = Lexeme { word: entry.word, sense: entry.sense, allowed, stems }
  if lexeme.problem(grammar) is some(problem) { fail Invalid { subject: entry.word, problem } }
  lexeme
}

fn Lexeme.problem(self, grammar: Grammar) -> Problem? {
  for at, stem in @stems {
    if stem.spellings.any(spelling => spelling.is_empty()) { return :empty_word }
    if not @allows(stem.ids) { return :irregular_not_allowed(grammar.names_of(stem.ids)) }
    if not grammar.is_combination(stem.ids) { return :not_combinable(grammar.names_of(stem.ids)) }
    for earlier in @stems[..at] {
      if earlier.ids == stem.ids { return :form_given_twice(grammar.names_of(stem.ids)) }
      if @gap_between(grammar, earlier, stem) is some(ids) {
        return :irregulars_clash(grammar.names_of(ids))
      }
    }
  }

  none
}

// If an irregular prefix and an irregular suffix can share a word, building on either one would use
// a regular form that the other suppresses. This returns their affixes, unless the entry has a form
// for them together.
fn Lexeme.gap_between(self, grammar: Grammar, a: Stem, b: Stem) -> List<AffixId>? {
  both = (a.ids + b.ids.filter(id => not a.ids.has(id))).sorted()
  is_shared =
    grammar.is_combination(both) and a.underlies(grammar, both) and b.underlies(grammar, both)
  if is_shared and not @stems.any(stem => stem.ids == both) { both } else { none }
}

fn Lexeme.allows(self, ids: [AffixId]) -> Bool { ids.all(id => @allowed.has(id)) }

// Whether a word with these affixes is built on this stem. It has to have all of the stem's
// affixes, and no other between one of them and the base. So "did" underlies "undid", but
// "children" doesn't underlie "childhoods".
fn Stem.underlies(self, grammar: Grammar, ids: [AffixId]) -> Bool {
  @ids.all(own => ids.has(own) and ids.all(id => @ids.has(id) or not grammar.is_inside(id, own)))
}

// Returns the stem that includes the most of these affixes, which suppresses the others.
pub fn Lexeme.stem_for(self, grammar: Grammar, ids: [AffixId]) -> read Stem {
  var best = 0
  for at, stem in @stems {
    if stem.ids.size > @stems[best].ids.size and stem.underlies(grammar, ids) { best = at }
  }

  @stems[best]
}

// Returns the ways to spell the word with these affixes, which is none if it doesn't take them.
// This alone decides what's a form, whether it's being generated or analyzed.
pub fn Lexeme.spell(self, grammar: Grammar, ids: [AffixId]) -> List<Text> {
  if not @allows(ids) or not grammar.is_combination(ids) or not grammar.meets_needs(ids) {
    return []
  }

  stem = @stem_for(grammar, ids)
  outer = ids.filter(id => not stem.ids.has(id))

  var words = List<Text>()
  for spelling in stem.spellings {
    if grammar.attach_all(spelling, outer) is some(word) { words.push_unique(word) }
  }

  words
}

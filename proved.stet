// The package's laws. This file is only here for its proofs, and users can't import it.
import ./affixes { Dictionary }
import ./grammar { AffixId, Grammar }
import ./lexeme { Lexeme, Stem, has_distinct_stems }

pub proof fn every_form_analyzes_back(dictionary: Dictionary, base: Str) {
  claim every form in dictionary.generate(base) {
    form.base == base and if dictionary.analyze(form.word) returns analyses { analyses.has(form) }
  }
}

pub proof fn every_analysis_regenerates(dictionary: Dictionary, word: Str) {
  claim every form in dictionary.analyze(word) {
    form.word == word and if dictionary.generate(form.base) returns forms { forms.has(form) }
  }
}

// The dictionary's forms are just those that `spell` returns, so the laws below hold for them too.

pub proof fn base_word_is_a_form(entry: Lexeme, grammar: Grammar) {
  require entry.fits(grammar)

  claim if entry.spell(grammar, []) returns words { words.has(entry.word) }
}

pub proof fn forbidden_affix_gives_no_form(entry: Lexeme, grammar: Grammar, ids: [AffixId]) {
  require entry.fits(grammar), any id in ids { not entry.allowed.has(id) }

  claim entry.spell(grammar, ids).is_empty()
}

// Whatever the rules would make, the only forms for an irregular's affixes are the ones it lists.
pub proof fn irregular_suppresses_regular(entry: Lexeme, grammar: Grammar, irregular: Stem) {
  require entry.fits(grammar), has_distinct_stems(entry.stems), entry.stems.has(irregular)

  claim every word in entry.spell(grammar, irregular.ids) { irregular.spellings.has(word) }

  prove every at, stem in entry.stems {
    if entry.is_stem_for(grammar, at, irregular.ids) { stem == irregular }
  } by {
    spec own = irregular.ids.filter(id => stem.ids.has(id))
    same_members_sorted(own, stem.ids, (a, b) => a < b)
  }
}

// If an irregular form is under some affixes, as "did" is under "undid", the base word isn't used.
pub proof fn irregular_reaches_longer_words(
  entry: Lexeme,
  grammar: Grammar,
  irregular: Stem,
  ids: [AffixId],
) {
  require entry.fits(grammar)
  require entry.stems.has(irregular), irregular.ids.size > 0, irregular.is_under(grammar, ids)

  claim every word in entry.spell(grammar, ids) {
    any stem in entry.stems { stem.ids.size > 0 and stem.spells(grammar, ids, word) }
  }
}

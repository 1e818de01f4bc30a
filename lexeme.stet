// One entry of the word list, and how it's spelled with each combination of affixes.
import ./grammar {
  AffixId, CheckedLists, Grammar, Peeling, is_ascending, lists_resolve_together, position_in,
}
import ./problem { Invalid, Problem }
import ./records { Entry, Irregular, NamedStem }

part lexeme/joining, lexeme/loading

// A form that the word list spells out, with the affixes that it already has. It's the base word,
// which has none, or an irregular form.
pub data ListedForm { ids: List<AffixId>, spellings: List<Text> }

// An entry that has been checked against a grammar.
pub type Lexeme {
  pub readonly word: Text,
  pub readonly sense: Text,
  pub readonly allowed: List<AffixId>,
  // Its classes that some rule is for.
  pub readonly classes: List<Text>,
  // The base word, and then the irregular forms.
  pub readonly forms: List<ListedForm>,
  pub readonly stems: List<NamedStem>,
  // The positions in `forms` of those that would clash with an earlier one, if the entry allowed
  // what their affixes need.
  near_clashes: List<Size> = [],
}
  claim @stems.all_distinct(stem => stem.name)
  claim is_ascending(@allowed) and every form in @forms { is_ascending(form.ids) }
  claim @forms.size > 0 and @forms[0].ids.is_empty() and @forms[0].spellings == [@word]

fn Lexeme.allows(self, ids: [AffixId]) -> Bool { ids.all(id => @allowed.has(id)) }

// Whether a word with these affixes is built on this form. It has to have all of the form's
// affixes, and no other between one of them and the base. So "did" underlies "undid", but
// "children" doesn't underlie "childhoods".
fn ListedForm.underlies(self, grammar: Grammar, ids: [AffixId]) -> Bool {
  proved require grammar.knows(ids)

  claim result == @is_under(grammar, ids)

  @ids.all(own => ids.has(own) and ids.all(id => @ids.has(id) or not grammar.is_inside(id, own)))
}

// Returns the position of the listed form that includes the most of these affixes, which suppresses
// the others.
fn Lexeme.form_to_build_on(self, grammar: Grammar, ids: [AffixId]) -> Size {
  proved require grammar.knows(ids)

  claim result < @forms.size
  claim every at in 0..@forms.size { @is_built_on(grammar, at, ids) == (at == result) }

  var best = 0
  for at, form in @forms {
    invariant 0 <= best <= at and best < @forms.size and @forms[best].is_under(grammar, ids)
    invariant every done in 0..at {
      if @forms[done].is_under(grammar, ids) { @outranks(best, done) }
    }

    if form.ids.size > @forms[best].ids.size and form.underlies(grammar, ids) { best = at }
  }

  best
}

pub fn Lexeme.is_irregular(self, grammar: Grammar, ids: [AffixId]) -> Bool {
  proved require grammar.knows(ids)

  claim result == not @is_built_on(grammar, 0, ids)

  @form_to_build_on(grammar, ids) != 0
}

// Returns the ways to spell the word with these affixes, which is none if it doesn't take them.
// This alone decides what's a form, whether it's being generated or analyzed.
pub fn Lexeme.spell(self, grammar: Grammar, ids: [AffixId]) -> List<Text> {
  proved require @fits(grammar)

  claim every word: Text { result.has(word) == @spells(grammar, ids, word) }
  claim result.all_distinct(word => word)

  if not @allows(ids) or not grammar.is_combination(ids) or not grammar.meets_needs(ids) {
    return []
  }

  // A stem only ever stands in for the base word, and not for an irregular form.
  at = @form_to_build_on(grammar, ids)
  if at == 0 and grammar.chosen_stem(ids, @stems) is some(chosen) {
    return grammar.attach_to_each(@stems[chosen].spellings, ids, @classes)
  }

  form = @forms[at]
  grammar.attach_to_each(form.spellings, ids.filter(id => not form.ids.has(id)), @classes)
}

// Returns the affixes that a word would have in all, for each listed form or stem that a
// peeling could end at.
pub fn Lexeme.complete(self, peeling: Peeling) -> List<List<AffixId>> {
  claim every ids: List<AffixId> {
    if @splits_into(ids, peeling) { result.has(ids) }
  }

  var found = List<List<AffixId>>()
  for form in @forms {
    if form.spellings.has(peeling.remainder) { found.push(form.with_outer(peeling.ids)) }
  }

  if @stems.any(stem => stem.spellings.has(peeling.remainder)) { found.push(peeling.ids) }
  found
}

fn ListedForm.with_outer(self, outer: [AffixId]) -> List<AffixId> {
  claim every ids: List<AffixId> {
    if is_ascending(@ids) and @leaves(ids, outer) { result == ids }
  }

  all = (@ids + outer).sorted()
  prove every ids: List<AffixId> {
    if is_ascending(@ids) and @leaves(ids, outer) { all == ids }
  } by {
    spec own = ids.filter(id => @ids.has(id))
    same_members_sorted(own, @ids, (a, b) => a < b)
    permutation_sorted(all, ids, (a, b) => a < b)
  }

  all
}

// The claims are written in terms of these definitions, which are never compiled.

pub spec fn Lexeme.fits(self, grammar: Grammar) -> Bool {
  grammar.knows(@allowed) and every form in @forms { grammar.knows(form.ids) }
}

// Whether a word of this entry may have just these affixes.
spec fn Lexeme.takes(self, grammar: Grammar, ids: [AffixId]) -> Bool {
  (every id in ids { @allowed.has(id) })
    and grammar.all_combine(ids)
    and grammar.has_all_needed(ids)
}

// Whether this word is one of the entry's forms for these affixes.
pub spec fn Lexeme.spells(self, grammar: Grammar, ids: [AffixId], word: Str) -> Bool {
  @takes(grammar, ids)
    and if @takes_a_stem(grammar, ids) {
      any stem in @stems {
        grammar.takes_stem(ids, @stems, stem.name)
          and grammar.makes(stem.spellings, ids, @classes, word)
      }
    } else {
      any at, form in @forms {
        @is_built_on(grammar, at, ids) and form.spells(grammar, ids, @classes, word)
      }
    }
}

pub spec fn Lexeme.takes_a_stem(self, grammar: Grammar, ids: [AffixId]) -> Bool {
  @is_built_on(grammar, 0, ids) and any id in ids { grammar.finds_a_stem(ids, id, @stems) }
}

pub spec fn ListedForm.spells(
  self,
  grammar: Grammar,
  ids: [AffixId],
  classes: [Text],
  word: Str,
) -> Bool {
  grammar.makes(@spellings, ids.filter(id => not @ids.has(id)), classes, word)
}

pub spec fn ListedForm.is_under(self, grammar: Grammar, ids: [AffixId]) -> Bool {
  every own in @ids {
    ids.has(own) and every id in ids {
      if id < own and grammar.side_of(id) == grammar.side_of(own) { @ids.has(id) }
    }
  }
}

pub spec fn Lexeme.is_built_on(self, grammar: Grammar, at: Int, ids: [AffixId]) -> Bool {
  0 <= at < @forms.size and @forms[at].is_under(grammar, ids) and every other, form in @forms {
    if form.is_under(grammar, ids) { @outranks(at, other) }
  }
}

spec fn Lexeme.outranks(self, at: Int, other: Int) -> Bool {
  @forms.get(at) is some(a)
    and @forms.get(other) is some(b)
    and (a.ids.size > b.ids.size or (a.ids.size == b.ids.size and at <= other))
}

// Whether the affixes are this form's own and the outer ones.
pub spec fn ListedForm.leaves(self, ids: [AffixId], outer: [AffixId]) -> Bool {
  is_ascending(ids)
    and (every own in @ids { ids.has(own) })
    and outer == ids.filter(id => not @ids.has(id))
}

pub spec fn ListedForm.splits_into(self, ids: [AffixId], peeling: Peeling) -> Bool {
  @spellings.has(peeling.remainder) and @leaves(ids, peeling.ids)
}

pub spec fn Lexeme.splits_into(self, ids: [AffixId], peeling: Peeling) -> Bool {
  (any form in @forms { form.splits_into(ids, peeling) })
    or (ids == peeling.ids and any stem in @stems { stem.spellings.has(peeling.remainder) })
}

// Each form can be peeled back to its entry's base word, or to an irregular form or a stem.
pub proof fn form_can_be_peeled(lexeme: Lexeme, grammar: Grammar, ids: List<AffixId>, word: Str) {
  require lexeme.spells(grammar, ids, word)

  claim any peeling: Peeling {
    grammar.leads_to(peeling, word) and lexeme.splits_into(ids, peeling)
  }

  prove is_ascending(ids)
  prove every form in lexeme.forms {
    every spelling in form.spellings {
      if form.is_under(grammar, ids)
          and grammar.attached(spelling, ids.filter(id => not form.ids.has(id)), lexeme.classes)
            == word {
        any peeling: Peeling {
          grammar.leads_to(peeling, word) and lexeme.splits_into(ids, peeling)
        }
      }
    }
  }
}

// Makes an entry from a record, and refuses its mistakes.
part of lexeme

pub fn Lexeme.new(grammar: Grammar, entry: Entry) -> Lexeme fails Invalid {
  proved require grammar.has_own_names()

  claim if succeeds {
    result.is_made_from(grammar, entry)
      and result.is_joined_from(grammar, [entry])
      and result.fits(grammar)
      and has_distinct_forms(result.forms)
      and result.uses_every_form(grammar)
  }

  allowed = grammar.resolve(entry.classes, entry.word)
  forms = forms_of(grammar, entry)
  if problem_with_stems(grammar, entry.stems, allowed) is some(problem) {
    fail Invalid { subject: entry.word, problem }
  }

  var lexeme = Lexeme {
    word: entry.word,
    sense: entry.sense,
    allowed,
    classes: grammar.membership.classes_of(entry.classes),
    forms,
    stems: entry.stems,
  }

  lexeme.near_clashes = lexeme.check_forms(grammar) catch problem {
    fail Invalid { subject: entry.word, problem }
  }

  lexeme
}

// Returns a record's base word, and then its irregular forms.
fn forms_of(grammar: Grammar, entry: Entry) -> List<ListedForm> fails Invalid {
  proved require grammar.has_own_names()

  claim if succeeds {
    has_irregulars(grammar, result, entry.irregulars)
      and result[0] == ListedForm { ids: [], spellings: [entry.word] }
      and every form in result { grammar.knows(form.ids) and is_ascending(form.ids) }
  }

  [ListedForm { ids: [], spellings: [entry.word] }] + entry.irregulars.map(irregular => {
    ListedForm {
      ids: grammar.resolve_affixes(irregular.affixes, entry.word),
      spellings: irregular.forms,
    }
  })
}

fn problem_with_stems(grammar: Grammar, stems: [NamedStem], allowed: [AffixId]) -> Problem? {
  proved require grammar.knows(allowed)

  claim if result is none { stems.all_distinct(stem => stem.name) }

  for at, stem in stems {
    if stem.spellings.any(spelling => spelling.is_empty()) { return :empty_word }
    if not grammar.asks_for(allowed, stem.name) { return :stem_never_asked_for(stem.name) }
    if stems[..at].any(earlier => earlier.name == stem.name) { return :stem_given_twice(stem.name) }
  }

  none
}

// Fails if a form is unsound or clashes with another, and otherwise returns all the near clashes.
// The first `checked_count` have passed before, so of those it only checks the `unsettled` ones
// again.
fn Lexeme.check_forms(
  self,
  grammar: Grammar,
  checked_count: Size = 0,
  unsettled: [Size] = [],
) -> List<Size> fails Problem {
  proved require @fits(grammar) and checked_count <= @forms.size
  proved require has_distinct_forms(@forms[..checked_count])
  proved require every form in @forms[..checked_count] { @uses(grammar, form) }

  claim if succeeds { has_distinct_forms(@forms) and @uses_every_form(grammar) }
  claim if succeeds and checked_count == @forms.size and unsettled.is_empty() {
    result == @near_clashes
  }

  var near_clashes = @near_clashes
  for at, form in @forms {
    // A later record may have added to any form's spellings.
    if form.spellings.any(spelling => spelling.is_empty()) { fail :empty_word }
    if at < checked_count and not unsettled.has(at) { continue }

    if not @allows(form.ids) { fail :irregular_not_allowed(grammar.names_of(form.ids)) }
    if not grammar.is_combination(form.ids) { fail :not_combinable(grammar.names_of(form.ids)) }
    if not @has_word_on(grammar, form) { fail :irregular_never_used(grammar.names_of(form.ids)) }
    for earlier in @forms[..at] {
      if earlier.ids == form.ids { fail :form_given_twice(grammar.names_of(form.ids)) }
      ids = @gap_between(grammar, earlier, form) else continue
      if @has_word_on(grammar, ListedForm { ids, spellings: [] }) {
        fail :irregulars_clash(grammar.names_of(ids))
      }

      near_clashes.push_unique(at)
    }
  }

  near_clashes
}

// If an irregular prefix and an irregular suffix share a word, building on either one would use a
// regular form that the other suppresses. This returns their affixes if they combine, whatever they
// need, unless the entry has a form for them together.
fn Lexeme.gap_between(self, grammar: Grammar, a: ListedForm, b: ListedForm) -> List<AffixId>? {
  proved require @fits(grammar) and grammar.knows(a.ids) and grammar.knows(b.ids)

  claim if result is some(ids) { grammar.knows(ids) }

  both = (a.ids + b.ids.filter(id => not a.ids.has(id))).sorted()
  is_shared =
    grammar.is_combination(both) and a.underlies(grammar, both) and b.underlies(grammar, both)
  if is_shared and not @forms.any(form => form.ids == both) { both } else { none }
}

// Whether the form underlies any word of this entry. It doesn't if what its affixes need isn't
// allowed, or would come between them and the base.
fn Lexeme.has_word_on(self, grammar: Grammar, form: ListedForm) -> Bool {
  proved require @fits(grammar) and grammar.knows(form.ids)

  claim if result and @allows(form.ids) { @uses(grammar, form) }

  // Most forms need nothing, and this saves going through a large class for each of them.
  if grammar.meets_needs(form.ids) { return grammar.is_combination(form.ids) }

  outer = @allowed.filter(id => not form.ids.any(own => grammar.is_inside(id, own)))
  prove every id in outer { @allowed.has(id) }
  prove every id in outer {
    every own in form.ids { id >= own or grammar.side_of(id) != grammar.side_of(own) }
  }

  ids = grammar.with_needs_met(form.ids, outer) else return false
  prove if @allows(form.ids) { @takes(grammar, ids) }
  true
}

// The claims are written in terms of these definitions, which are never compiled.

pub spec fn Lexeme.is_for(self, entry: Entry) -> Bool {
  @word == entry.word and @sense == entry.sense
}

pub spec fn Lexeme.is_made_from(self, grammar: Grammar, entry: Entry) -> Bool {
  @is_for(entry)
    and grammar.resolves_to(entry.classes, @allowed)
    and grammar.membership.resolves_to(entry.classes, @classes)
    and @stems == entry.stems
    and has_irregulars(grammar, @forms, entry.irregulars)
}

spec fn has_irregulars(grammar: Grammar, forms: [ListedForm], given: [Irregular]) -> Bool {
  forms.size == given.size + 1 and every at, irregular in given {
    forms[at + 1].spellings == irregular.forms and forms[at + 1].is_for(grammar, irregular)
  }
}

pub spec fn ListedForm.is_for(self, grammar: Grammar, irregular: Irregular) -> Bool {
  grammar.resolves_to(irregular.affixes, @ids) and grammar.picks(irregular.affixes, @ids)
}

pub spec fn has_distinct_forms(forms: [ListedForm]) -> Bool {
  every j in 0..forms.size {
    every i in 0..j { forms[i].ids != forms[j].ids }
  }
}

// Whether each irregular form stands in for the base word with some affixes that the entry takes.
pub spec fn Lexeme.uses_every_form(self, grammar: Grammar) -> Bool {
  every form in @forms { @uses(grammar, form) }
}

spec fn Lexeme.uses(self, grammar: Grammar, form: ListedForm) -> Bool {
  any ids: List<AffixId> { @takes(grammar, ids) and form.is_under(grammar, ids) }
}

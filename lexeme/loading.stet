// Makes an entry from a record, and refuses its mistakes.
part of lexeme

// Returns the entry that a record makes. If its word and sense are already listed, `earlier` is
// that entry, and the result has all of both. The order of the steps decides which mistake is
// reported.
pub fn Lexeme.new(
  grammar: Grammar,
  entry: Entry,
  earlier: read Lexeme?,
  edit checked_lists: CheckedLists,
) -> Lexeme fails Invalid {
  proved require grammar.has_own_names() and checked_lists.are_usable(grammar)
  proved require if earlier is some(listed) { listed.is_for(entry) and listed.is_sound(grammar) }

  claim if succeeds { result.is_for(entry) and result.is_sound(grammar) }
  claim if succeeds and earlier is none {
    result.is_made_from(grammar, entry) and result.is_joined_from(grammar, [entry])
  }

  claim every records: List<Entry> {
    if succeeds and earlier is some(listed) and listed.is_joined_from(grammar, records) {
      result.is_joined_from(grammar, records + [entry])
        and if records.has(entry) { result == listed }
    }
  }

  claim if succeeds { grammar.can_use_each_named(entry.classes, result.allowed) }
  claim checked_lists.are_usable(grammar)
    and if fails { identical(checked_lists, old checked_lists) }

  var lexeme = resolved(grammar, entry, earlier), settled = SettledForms { count: 1 }
  if earlier is some(listed) {
    settled = listed.settled_forms(grammar, lexeme.allowed)
    lexeme = listed.joined(grammar, lexeme)
  }

  lexeme.check_forms(grammar, settled)

  // This has to come last, so that a record that's refused leaves `checked_lists` as it was.
  unusable = checked_lists.first_unusable(grammar, entry.classes, lexeme.allowed, earlier is none)
  if unusable is some(name) { fail lexeme.invalid(:affix_never_used(name)) }
  lexeme
}

// Returns just what one record gives. Its forms aren't checked yet, since they may rely on the
// earlier entry's.
fn resolved(grammar: Grammar, entry: Entry, earlier: read Lexeme?) -> Lexeme fails Invalid {
  proved require grammar.has_own_names() and if earlier is some(listed) { listed.fits(grammar) }

  claim if succeeds { result.is_made_from(grammar, entry) and result.fits(grammar) }

  allowed = grammar.resolve(entry.classes, entry.word)
  forms = forms_of(grammar, entry)
  check_stems(grammar, entry, allowed, earlier?.allowed else [])
  Lexeme {
    word: entry.word,
    sense: entry.sense,
    allowed,
    classes: grammar.membership.classes_of(entry.classes),
    forms,
    stems: entry.stems,
  }
}

// Returns a record's base word, and then its irregular forms.
fn forms_of(grammar: Grammar, entry: Entry) -> List<ListedForm> fails Invalid {
  proved require grammar.has_own_names()

  claim if succeeds {
    has_irregulars(grammar, result, entry.irregulars)
      and result[0] == ListedForm { ids: [], spellings: [entry.word] }
      and every form in result { grammar.knows(form.ids) and is_ascending(form.ids) }
  }

  [ListedForm { ids: [], spellings: [entry.word] }] + entry.irregulars.map(irregular => {
    ListedForm {
      ids: grammar.resolve_affixes(irregular.affixes, entry.word),
      spellings: irregular.forms,
    }
  })
}

fn check_stems(grammar: Grammar, entry: Entry, allowed: [AffixId], allowed_earlier: [AffixId])
    fails Invalid {
  proved require grammar.knows(allowed) and grammar.knows(allowed_earlier)

  claim if succeeds { entry.stems.all_distinct(stem => stem.name) }

  subject = entry.word
  for at, stem in entry.stems {
    if stem.spellings.any(spelling => spelling.is_empty()) {
      fail Invalid { subject, problem: :empty_word }
    }

    if not grammar.asks_for(allowed, stem.name)
        and not grammar.asks_for(allowed_earlier, stem.name) {
      fail Invalid { subject, problem: :stem_never_asked_for(stem.name) }
    }

    if entry.stems[..at].any(earlier => earlier.name == stem.name) {
      fail Invalid { subject, problem: :stem_given_twice(stem.name) }
    }
  }
}

// The forms whose affixes needn't be checked, which are the first `count`, apart from those at the
// positions in `reopened`. The base word has no affixes, and the others passed with earlier
// records. A large table with one form to a line would load slowly if each line checked them all
// again.
type SettledForms { count: Size, reopened: [Size] = [] }

fn SettledForms.has(self, at: Size) -> Bool { at < @count and not @reopened.has(at) }

// Returns the forms that stay settled when a later record allows these affixes.
fn Lexeme.settled_forms(self, grammar: Grammar, later: [AffixId]) -> SettledForms {
  from self

  // Only an affix that another needs can turn a near clash into a clash.
  meets_new_need = later.any(id => grammar.is_needed(id) and position_in(@allowed, id) is none)
  SettledForms { count: @forms.size, reopened: if meets_new_need { @near_clashes } else { [] } }
}

// Fails at the first form that's unsound or clashes with an earlier one, and notes the near
// clashes.
fn Lexeme.check_forms(edit self, grammar: Grammar, settled: SettledForms) fails Invalid {
  proved require @fits(grammar) and settled.count <= @forms.size
  proved require has_distinct_forms(@forms[..settled.count])
  proved require every form in @forms[..settled.count] { @uses(grammar, form) }

  claim if succeeds { @is_sound(grammar) }
  claim identical(self, Lexeme { ..old self, near_clashes: @near_clashes })
  claim if settled.count == @forms.size and settled.reopened.is_empty() { self == old self }

  for at in 0..@forms.size {
    // A later record may have added to any form's spellings.
    if @forms[at].spellings.any(spelling => spelling.is_empty()) { fail @invalid(:empty_word) }
    if settled.has(at) { continue }

    @check_affixes_of(grammar, at)
    match @clash_at(grammar, at) {
      :in_a_word(ids) => fail @invalid(:irregulars_clash(grammar.names_of(ids)))
      :near => @near_clashes.push_unique(at)
      :apart => {}
    }
  }
}

// Fails unless some word of this entry is built on the form, and no earlier form has its affixes.
fn Lexeme.check_affixes_of(self, grammar: Grammar, at: Size) fails Invalid {
  proved require @fits(grammar) and at < @forms.size

  claim if succeeds {
    @uses(grammar, @forms[at]) and every earlier in @forms[..at] { earlier.ids != @forms[at].ids }
  }

  form = @forms[at]
  if not @allows(form.ids) {
    fail @invalid(:irregular_not_allowed(grammar.names_of(form.ids)))
  }

  if not grammar.is_combination(form.ids) {
    fail @invalid(:not_combinable(grammar.names_of(form.ids)))
  }

  if not @has_word_on(grammar, form) {
    fail @invalid(:irregular_never_used(grammar.names_of(form.ids)))
  }

  @check_not_repeated(grammar, form, @forms[..at])
}

// The base word comes first, and is the form that has no affixes. So an irregular form that names
// none repeats it, and is refused with `form_given_twice([])`.
fn Lexeme.check_not_repeated(self, grammar: Grammar, form: ListedForm, before: [ListedForm])
    fails Invalid {
  proved require grammar.knows(form.ids)

  if before.any(earlier => earlier.ids == form.ids) {
    fail @invalid(:form_given_twice(grammar.names_of(form.ids)))
  }
}

// Whether two irregular forms meet in some affixes that the entry gives no form for. It's `near` if
// only what those affixes need keeps them out of every word.
type Clash = apart | near | in_a_word(List<AffixId>)

// Returns the worst clash between a form and those before it.
fn Lexeme.clash_at(self, grammar: Grammar, at: Size) -> Clash {
  proved require @fits(grammar) and at < @forms.size

  claim if result is :in_a_word(ids) { grammar.knows(ids) }

  form = @forms[at]
  var clash = Clash.apart
  for earlier in @forms[..at] {
    ids = @gap_between(grammar, earlier, form) else continue
    if @has_word_on(grammar, ListedForm { ids, spellings: [] }) { return :in_a_word(ids) }
    clash = :near
  }

  clash
}

// If an irregular prefix and an irregular suffix share a word, building on either one would use a
// regular form that the other suppresses. This returns their affixes if they combine, whatever they
// need, unless the entry has a form for them together.
fn Lexeme.gap_between(self, grammar: Grammar, a: ListedForm, b: ListedForm) -> List<AffixId>? {
  proved require @fits(grammar) and grammar.knows(a.ids) and grammar.knows(b.ids)

  claim if result is some(ids) { grammar.knows(ids) }

  both = (a.ids + b.ids.filter(id => not a.ids.has(id))).sorted()
  is_shared =
    grammar.is_combination(both) and a.underlies(grammar, both) and b.underlies(grammar, both)
  if is_shared and not @forms.any(form => form.ids == both) { both } else { none }
}

// Whether the form underlies any word of this entry. It doesn't if what its affixes need isn't
// allowed, or would come between them and the base.
fn Lexeme.has_word_on(self, grammar: Grammar, form: ListedForm) -> Bool {
  proved require @fits(grammar) and grammar.knows(form.ids)

  claim if result and @allows(form.ids) { @uses(grammar, form) }

  // Most forms need nothing, and this saves going through a large class for each of them.
  if grammar.meets_needs(form.ids) { return grammar.is_combination(form.ids) }

  outer = @allowed.filter(id => not form.ids.any(own => grammar.is_inside(id, own)))
  prove every id in outer { @allowed.has(id) }
  prove every id in outer {
    every own in form.ids { id >= own or grammar.side_of(id) != grammar.side_of(own) }
  }

  ids = grammar.with_needs_met(form.ids, outer) else return false
  prove if @allows(form.ids) { @takes(grammar, ids) }
  true
}

fn Lexeme.invalid(self, take problem: Problem) -> Invalid { Invalid { subject: @word, problem } }

// The claims are written in terms of these definitions, which are never compiled.

pub spec fn Lexeme.is_for(self, entry: Entry) -> Bool {
  @word == entry.word and @sense == entry.sense
}

pub spec fn Lexeme.is_made_from(self, grammar: Grammar, entry: Entry) -> Bool {
  @is_for(entry)
    and grammar.resolves_to(entry.classes, @allowed)
    and grammar.membership.resolves_to(entry.classes, @classes)
    and @stems == entry.stems
    and has_irregulars(grammar, @forms, entry.irregulars)
}

spec fn has_irregulars(grammar: Grammar, forms: [ListedForm], given: [Irregular]) -> Bool {
  forms.size == given.size + 1 and every at, irregular in given {
    forms[at + 1].spellings == irregular.forms and forms[at + 1].is_for(grammar, irregular)
  }
}

pub spec fn ListedForm.is_for(self, grammar: Grammar, irregular: Irregular) -> Bool {
  grammar.resolves_to(irregular.affixes, @ids) and grammar.picks(irregular.affixes, @ids)
}

spec fn Lexeme.is_sound(self, grammar: Grammar) -> Bool {
  @fits(grammar) and has_distinct_forms(@forms) and @uses_every_form(grammar)
}

pub spec fn has_distinct_forms(forms: [ListedForm]) -> Bool {
  every j in 0..forms.size {
    every i in 0..j { forms[i].ids != forms[j].ids }
  }
}

// Whether each irregular form stands in for the base word with some affixes that the entry takes.
pub spec fn Lexeme.uses_every_form(self, grammar: Grammar) -> Bool {
  every form in @forms { @uses(grammar, form) }
}

spec fn Lexeme.uses(self, grammar: Grammar, form: ListedForm) -> Bool {
  any ids: List<AffixId> { @takes(grammar, ids) and form.is_under(grammar, ids) }
}

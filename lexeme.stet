// One entry of the word list, and how it's spelled with each combination of affixes.
import ./grammar { AffixId, Grammar, Peeling, is_ascending, lists_resolve_together, position_in }
import ./problem { Invalid, Problem }
import ./records { Entry, Irregular, NamedStem }

// A form that the word list spells out, with the affixes that it already has. It's the base word,
// which has none, or an irregular form.
pub data ListedForm { ids: List<AffixId>, spellings: List<Text> }

// An entry that has been checked against a grammar.
pub type Lexeme {
  pub readonly word: Text,
  pub readonly sense: Text,
  pub readonly allowed: List<AffixId>,
  // Its classes that some rule is for.
  pub readonly classes: List<Text>,
  // The base word, and then the irregular forms.
  pub readonly forms: List<ListedForm>,
  pub readonly stems: List<NamedStem>,
  // The positions in `forms` of those that would clash with an earlier one, if the entry allowed
  // what their affixes need.
  near_clashes: List<Size> = [],
}
  claim @stems.all_distinct(stem => stem.name)
  claim is_ascending(@allowed) and every form in @forms { is_ascending(form.ids) }
  claim @forms.size > 0 and @forms[0].ids.is_empty() and @forms[0].spellings == [@word]

pub fn Lexeme.new(grammar: Grammar, entry: Entry) -> Lexeme fails Invalid {
  proved require grammar.has_own_names()

  claim if succeeds {
    result.is_made_from(grammar, entry)
      and result.is_joined_from(grammar, [entry])
      and result.fits(grammar)
      and has_distinct_forms(result.forms)
      and result.uses_every_form(grammar)
  }

  allowed = grammar.resolve(entry.classes, entry.word)
  forms = forms_of(grammar, entry)
  if problem_with_stems(grammar, entry.stems, allowed) is some(problem) {
    fail Invalid { subject: entry.word, problem }
  }

  var lexeme = Lexeme {
    word: entry.word,
    sense: entry.sense,
    allowed,
    classes: grammar.membership.classes_of(entry.classes),
    forms,
    stems: entry.stems,
  }

  lexeme.near_clashes = lexeme.check_forms(grammar) catch problem {
    fail Invalid { subject: entry.word, problem }
  }

  lexeme
}

// Returns this entry with all that a later record for it adds.
pub fn Lexeme.joined(self, grammar: Grammar, entry: Entry) -> Lexeme fails Invalid {
  proved require grammar.has_own_names() and @fits(grammar) and @word == entry.word
  proved require has_distinct_forms(@forms) and @uses_every_form(grammar)

  claim if succeeds {
    result.word == @word
      and result.sense == @sense
      and result.fits(grammar)
      and has_distinct_forms(result.forms)
      and result.uses_every_form(grammar)
  }

  claim every records: List<Entry> {
    if succeeds and @is_joined_from(grammar, records) {
      result.is_joined_from(grammar, records + [entry])
    }
  }

  claim every records: List<Entry> {
    if succeeds and @is_joined_from(grammar, records) and records.has(entry) { result == self }
  }

  own = grammar.resolve(entry.classes, @word)
  allowed = @allowed_with(own)
  given = forms_of(grammar, entry)
  if problem_with_stems(grammar, entry.stems, allowed) is some(problem) {
    fail Invalid { subject: @word, problem }
  }

  stems = @stems_with(entry.stems)
  var lexeme = Lexeme {
    word: @word,
    sense: @sense,
    allowed,
    classes: union(@classes, grammar.membership.classes_of(entry.classes)),
    forms: @forms_with(grammar, given),
    stems,
    near_clashes: @near_clashes,
  }

  prove every records: List<Entry> {
    if @is_joined_from(grammar, records) { lexeme.is_joined_from(grammar, records + [entry]) }
  } by {
    prove all_classes(records + [entry]) == all_classes(records) + entry.classes
    lists_resolve_together(
      grammar,
      all_classes(records),
      @allowed,
      entry.classes,
      own,
      lexeme.allowed,
    )
    prove all_irregulars(records + [entry]) == all_irregulars(records) + entry.irregulars
    joining_pools_irregulars(
      grammar,
      @forms,
      all_irregulars(records),
      given,
      entry.irregulars,
      lexeme.forms,
    )
  }

  prove every records: List<Entry> {
    if @is_joined_from(grammar, records) and records.has(entry) { lexeme == self }
  } by {
    repeat_gives_nothing_new(self, grammar, records, entry, given)
    prove every name in entry.classes { all_classes(records).has(name) }
    same_members_sorted(lexeme.allowed, @allowed, (a, b) => a < b)
    prove lexeme.classes == @classes
  }

  // Only an affix that another needs can turn a near clash into a clash.
  meets_new_need = own.any(id => grammar.is_needed(id) and position_in(@allowed, id) is none)
  unsettled: [Size] = if meets_new_need { @near_clashes } else { [] }
  lexeme.near_clashes = lexeme.check_forms(grammar, @forms.size, unsettled) catch problem {
    fail Invalid { subject: @word, problem }
  }

  lexeme
}

// Returns a record's base word, and then its irregular forms.
fn forms_of(grammar: Grammar, entry: Entry) -> List<ListedForm> fails Invalid {
  proved require grammar.has_own_names()

  claim if succeeds {
    has_irregulars(grammar, result, entry.irregulars)
      and result[0] == ListedForm { ids: [], spellings: [entry.word] }
      and every form in result { grammar.knows(form.ids) and is_ascending(form.ids) }
  }

  [ListedForm { ids: [], spellings: [entry.word] }] + entry.irregulars.map(irregular => {
    ListedForm {
      ids: grammar.resolve_affixes(irregular.affixes, entry.word),
      spellings: irregular.forms,
    }
  })
}

fn Lexeme.allowed_with(self, more: [AffixId]) -> List<AffixId> {
  claim is_ascending(result)
  claim every id: AffixId { result.has(id) == (@allowed.has(id) or more.has(id)) }

  var ids = (@allowed + more).sorted()
  ids.dedup()
  ids
}

fn Lexeme.forms_with(self, grammar: Grammar, given: [ListedForm]) -> List<ListedForm>
    fails Invalid {
  proved require every form in given { grammar.knows(form.ids) }

  claim if succeeds {
    joins_forms(result, @forms, given) and has_distinct_forms(given)
  }

  claim if succeeds { keeps_places(result, @forms) }
  claim if succeeds and given.first() == @forms[0] { result.first() == @forms[0] }
  claim if succeeds and has_distinct_forms(@forms) and @includes_forms(given) { result == @forms }

  var forms = @forms
  for count, form in given {
    invariant joins_forms(forms, @forms, given[..count]) and keeps_places(forms, @forms)
    invariant if given.first() == @forms[0] { forms.first() == @forms[0] }
    invariant if has_distinct_forms(@forms) and @includes_forms(given) { forms == @forms }

    if given[..count].any(earlier => earlier.ids == form.ids) {
      fail Invalid { subject: @word, problem: :form_given_twice(grammar.names_of(form.ids)) }
    }

    at = forms.find_where(own => own.ids == form.ids) else {
      forms.push(form)
      continue
    }

    if not join(edit forms[at].spellings, form.spellings) {
      fail Invalid { subject: @word, problem: :form_contradicted(grammar.names_of(form.ids)) }
    }
  }

  forms
}

fn Lexeme.stems_with(self, given: [NamedStem]) -> List<NamedStem> fails Invalid {
  claim if succeeds { result.all_distinct(stem => stem.name) }
  claim every records: List<Entry> {
    if succeeds and pools_stems(@stems, all_stems(records)) {
      pools_stems(result, all_stems(records) + given)
    }
  }

  claim if succeeds and @includes_stems(given) { result == @stems }

  var stems = @stems
  for count, stem in given {
    invariant stems.all_distinct(own => own.name)
    invariant every records: List<Entry> {
      if pools_stems(@stems, all_stems(records)) {
        pools_stems(stems, all_stems(records) + given[..count])
      }
    }

    at = stems.find_where(own => own.name == stem.name) else {
      stems.push(stem)
      continue
    }

    if not join(edit stems[at].spellings, stem.spellings) {
      fail Invalid { subject: @word, problem: :stem_contradicted(stem.name) }
    }
  }

  stems
}

// Adds a later record's spellings. Returns false if just one of the two says that there are none.
fn join(edit spellings: List<Text>, later: [Text]) -> Bool {
  if spellings.is_empty() != later.is_empty() { return false }
  spellings = union(spellings, later)
  true
}

fn union<T: Equal + Copy>(earlier: [T], later: [T]) -> List<T> {
  earlier + later.filter(item => not earlier.has(item))
}

fn problem_with_stems(grammar: Grammar, stems: [NamedStem], allowed: [AffixId]) -> Problem? {
  proved require grammar.knows(allowed)

  claim if result is none { stems.all_distinct(stem => stem.name) }

  for at, stem in stems {
    if stem.spellings.any(spelling => spelling.is_empty()) { return :empty_word }
    if not grammar.asks_for(allowed, stem.name) { return :stem_never_asked_for(stem.name) }
    if stems[..at].any(earlier => earlier.name == stem.name) { return :stem_given_twice(stem.name) }
  }

  none
}

// Fails if a form is unsound or clashes with another, and otherwise returns all the near clashes.
// The first `checked_count` have passed before, so of those it only checks the `unsettled` ones
// again.
fn Lexeme.check_forms(
  self,
  grammar: Grammar,
  checked_count: Size = 0,
  unsettled: [Size] = [],
) -> List<Size> fails Problem {
  proved require @fits(grammar) and checked_count <= @forms.size
  proved require has_distinct_forms(@forms[..checked_count])
  proved require every form in @forms[..checked_count] { @uses(grammar, form) }

  claim if succeeds { has_distinct_forms(@forms) and @uses_every_form(grammar) }
  claim if succeeds and checked_count == @forms.size and unsettled.is_empty() {
    result == @near_clashes
  }

  var near_clashes = @near_clashes
  for at, form in @forms {
    // A later record may have added to any form's spellings.
    if form.spellings.any(spelling => spelling.is_empty()) { fail :empty_word }
    if at < checked_count and not unsettled.has(at) { continue }

    if not @allows(form.ids) { fail :irregular_not_allowed(grammar.names_of(form.ids)) }
    if not grammar.is_combination(form.ids) { fail :not_combinable(grammar.names_of(form.ids)) }
    if not @has_word_on(grammar, form) { fail :irregular_never_used(grammar.names_of(form.ids)) }
    for earlier in @forms[..at] {
      if earlier.ids == form.ids { fail :form_given_twice(grammar.names_of(form.ids)) }
      ids = @gap_between(grammar, earlier, form) else continue
      if @has_word_on(grammar, ListedForm { ids, spellings: [] }) {
        fail :irregulars_clash(grammar.names_of(ids))
      }

      near_clashes.push_unique(at)
    }
  }

  near_clashes
}

// If an irregular prefix and an irregular suffix share a word, building on either one would use a
// regular form that the other suppresses. This returns their affixes if they combine, whatever they
// need, unless the entry has a form for them together.
fn Lexeme.gap_between(self, grammar: Grammar, a: ListedForm, b: ListedForm) -> List<AffixId>? {
  proved require @fits(grammar) and grammar.knows(a.ids) and grammar.knows(b.ids)

  claim if result is some(ids) { grammar.knows(ids) }

  both = (a.ids + b.ids.filter(id => not a.ids.has(id))).sorted()
  is_shared =
    grammar.is_combination(both) and a.underlies(grammar, both) and b.underlies(grammar, both)
  if is_shared and not @forms.any(form => form.ids == both) { both } else { none }
}

// Whether the form underlies any word of this entry. It doesn't if what its affixes need isn't
// allowed, or would come between them and the base.
fn Lexeme.has_word_on(self, grammar: Grammar, form: ListedForm) -> Bool {
  proved require @fits(grammar) and grammar.knows(form.ids)

  claim if result and @allows(form.ids) { @uses(grammar, form) }

  // Most forms need nothing, and this saves going through a large class for each of them.
  if grammar.meets_needs(form.ids) { return grammar.is_combination(form.ids) }

  outer = @allowed.filter(id => not form.ids.any(own => grammar.is_inside(id, own)))
  prove every id in outer { @allowed.has(id) }
  prove every id in outer {
    every own in form.ids { id >= own or grammar.side_of(id) != grammar.side_of(own) }
  }

  ids = grammar.with_needs_met(form.ids, outer) else return false
  prove if @allows(form.ids) { @takes(grammar, ids) }
  true
}

fn Lexeme.allows(self, ids: [AffixId]) -> Bool { ids.all(id => @allowed.has(id)) }

// Whether a word with these affixes is built on this form. It has to have all of the form's
// affixes, and no other between one of them and the base. So "did" underlies "undid", but
// "children" doesn't underlie "childhoods".
fn ListedForm.underlies(self, grammar: Grammar, ids: [AffixId]) -> Bool {
  proved require grammar.knows(ids)

  claim result == @is_under(grammar, ids)

  @ids.all(own => ids.has(own) and ids.all(id => @ids.has(id) or not grammar.is_inside(id, own)))
}

// Returns the position of the listed form that includes the most of these affixes, which suppresses
// the others.
fn Lexeme.form_to_build_on(self, grammar: Grammar, ids: [AffixId]) -> Size {
  proved require grammar.knows(ids)

  claim result < @forms.size
  claim every at in 0..@forms.size { @is_built_on(grammar, at, ids) == (at == result) }

  var best = 0
  for at, form in @forms {
    invariant 0 <= best <= at and best < @forms.size and @forms[best].is_under(grammar, ids)
    invariant every done in 0..at {
      if @forms[done].is_under(grammar, ids) { @outranks(best, done) }
    }

    if form.ids.size > @forms[best].ids.size and form.underlies(grammar, ids) { best = at }
  }

  best
}

pub fn Lexeme.is_irregular(self, grammar: Grammar, ids: [AffixId]) -> Bool {
  proved require grammar.knows(ids)

  claim result == not @is_built_on(grammar, 0, ids)

  @form_to_build_on(grammar, ids) != 0
}

// Returns the ways to spell the word with these affixes, which is none if it doesn't take them.
// This alone decides what's a form, whether it's being generated or analyzed.
pub fn Lexeme.spell(self, grammar: Grammar, ids: [AffixId]) -> List<Text> {
  proved require @fits(grammar)

  claim every word: Text { result.has(word) == @spells(grammar, ids, word) }
  claim result.all_distinct(word => word)

  if not @allows(ids) or not grammar.is_combination(ids) or not grammar.meets_needs(ids) {
    return []
  }

  // A stem only ever stands in for the base word, and not for an irregular form.
  at = @form_to_build_on(grammar, ids)
  if at == 0 and grammar.chosen_stem(ids, @stems) is some(chosen) {
    return grammar.attach_to_each(@stems[chosen].spellings, ids, @classes)
  }

  form = @forms[at]
  grammar.attach_to_each(form.spellings, ids.filter(id => not form.ids.has(id)), @classes)
}

// Returns the affixes that a word would have in all, for each listed form or stem that a
// peeling could end at.
pub fn Lexeme.complete(self, peeling: Peeling) -> List<List<AffixId>> {
  claim every ids: List<AffixId> {
    if @splits_into(ids, peeling) { result.has(ids) }
  }

  var found = List<List<AffixId>>()
  for form in @forms {
    if form.spellings.has(peeling.remainder) { found.push(form.with_outer(peeling.ids)) }
  }

  if @stems.any(stem => stem.spellings.has(peeling.remainder)) { found.push(peeling.ids) }
  found
}

fn ListedForm.with_outer(self, outer: [AffixId]) -> List<AffixId> {
  claim every ids: List<AffixId> {
    if is_ascending(@ids) and @leaves(ids, outer) { result == ids }
  }

  all = (@ids + outer).sorted()
  prove every ids: List<AffixId> {
    if is_ascending(@ids) and @leaves(ids, outer) { all == ids }
  } by {
    spec own = ids.filter(id => @ids.has(id))
    same_members_sorted(own, @ids, (a, b) => a < b)
    permutation_sorted(all, ids, (a, b) => a < b)
  }

  all
}

// The claims are written in terms of these definitions, which are never compiled.

pub spec fn Lexeme.fits(self, grammar: Grammar) -> Bool {
  grammar.knows(@allowed) and every form in @forms { grammar.knows(form.ids) }
}

pub spec fn Lexeme.is_for(self, entry: Entry) -> Bool {
  @word == entry.word and @sense == entry.sense
}

pub spec fn Lexeme.is_made_from(self, grammar: Grammar, entry: Entry) -> Bool {
  @is_for(entry)
    and grammar.resolves_to(entry.classes, @allowed)
    and grammar.membership.resolves_to(entry.classes, @classes)
    and @stems == entry.stems
    and has_irregulars(grammar, @forms, entry.irregulars)
}

spec fn has_irregulars(grammar: Grammar, forms: [ListedForm], given: [Irregular]) -> Bool {
  forms.size == given.size + 1 and every at, irregular in given {
    forms[at + 1].spellings == irregular.forms and forms[at + 1].is_for(grammar, irregular)
  }
}

pub spec fn ListedForm.is_for(self, grammar: Grammar, irregular: Irregular) -> Bool {
  grammar.resolves_to(irregular.affixes, @ids) and grammar.picks(irregular.affixes, @ids)
}

pub spec fn records_for(entries: [Entry], word: Str, sense: Str) -> [Entry] {
  entries.filter(entry => entry.word == word and entry.sense == sense)
}

pub spec fn all_classes(records: [Entry]) -> [Text] { records.flat_map(entry => entry.classes) }

pub spec fn all_irregulars(records: [Entry]) -> [Irregular] {
  records.flat_map(entry => entry.irregulars)
}

pub spec fn all_stems(records: [Entry]) -> [NamedStem] { records.flat_map(entry => entry.stems) }

// Whether it has all that these records give, and nothing else.
pub spec fn Lexeme.is_joined_from(self, grammar: Grammar, records: [Entry]) -> Bool {
  records.size > 0
    and (records.size > 1 or @is_made_from(grammar, records[0]))
    and grammar.resolves_to(all_classes(records), @allowed)
    and grammar.membership.resolves_to(all_classes(records), @classes)
    and pools_irregulars(grammar, @forms, all_irregulars(records))
    and pools_stems(@stems, all_stems(records))
}

spec fn pools_irregulars(grammar: Grammar, forms: [ListedForm], given: [Irregular]) -> Bool {
  (every irregular in given {
    any form in forms {
      form.ids.size > 0
        and form.is_for(grammar, irregular)
        and includes(form.spellings, irregular.forms)
    }
  }) and every form in forms { form.ids.size == 0 or form.is_given_by(grammar, given) }
}

spec fn ListedForm.is_given_by(self, grammar: Grammar, given: [Irregular]) -> Bool {
  (any irregular in given { @is_for(grammar, irregular) }) and every spelling in @spellings {
    any irregular in given {
      @is_for(grammar, irregular) and irregular.forms.has(spelling)
    }
  }
}

pub spec fn pools_stems(stems: [NamedStem], given: [NamedStem]) -> Bool {
  (every stem in given {
    any own in stems {
      own.name == stem.name and includes(own.spellings, stem.spellings)
    }
  })
    and every own in stems {
      (any stem in given { stem.name == own.name }) and every spelling in own.spellings {
        any stem in given { stem.name == own.name and stem.spellings.has(spelling) }
      }
    }
}

// Whether `all` has the spellings of both lists, each for the same affixes, and nothing else.
spec fn joins_forms(all: [ListedForm], earlier: [ListedForm], later: [ListedForm]) -> Bool {
  (every part in earlier + later {
    any whole in all {
      whole.ids == part.ids and includes(whole.spellings, part.spellings)
    }
  }) and every whole in all { whole.comes_from(earlier + later) }
}

// Whether `all` begins with forms for the same affixes as the earlier ones, in the same order.
spec fn keeps_places(all: [ListedForm], earlier: [ListedForm]) -> Bool {
  earlier.size <= all.size and every at, form in earlier { all[at].ids == form.ids }
}

spec fn ListedForm.comes_from(self, parts: [ListedForm]) -> Bool {
  (any part in parts { part.ids == @ids }) and every spelling in @spellings {
    any part in parts { part.ids == @ids and part.spellings.has(spelling) }
  }
}

// Whether `all` has these spellings, and has none just if they say that there are none.
spec fn includes(all: [Text], spellings: [Text]) -> Bool {
  (all.size == 0) == (spellings.size == 0) and every spelling in spellings { all.has(spelling) }
}

spec fn Lexeme.includes_forms(self, given: [ListedForm]) -> Bool {
  every form in given {
    any own in @forms {
      own.ids == form.ids and includes(own.spellings, form.spellings)
    }
  }
}

spec fn Lexeme.includes_stems(self, given: [NamedStem]) -> Bool {
  every stem in given {
    any own in @stems {
      own.name == stem.name and includes(own.spellings, stem.spellings)
    }
  }
}

pub spec fn has_distinct_forms(forms: [ListedForm]) -> Bool {
  every j in 0..forms.size {
    every i in 0..j { forms[i].ids != forms[j].ids }
  }
}

// Whether a word of this entry may have just these affixes.
spec fn Lexeme.takes(self, grammar: Grammar, ids: [AffixId]) -> Bool {
  (every id in ids { @allowed.has(id) })
    and grammar.all_combine(ids)
    and grammar.has_all_needed(ids)
}

// Whether each irregular form stands in for the base word with some affixes that the entry takes.
pub spec fn Lexeme.uses_every_form(self, grammar: Grammar) -> Bool {
  every form in @forms { @uses(grammar, form) }
}

spec fn Lexeme.uses(self, grammar: Grammar, form: ListedForm) -> Bool {
  any ids: List<AffixId> { @takes(grammar, ids) and form.is_under(grammar, ids) }
}

// Whether this word is one of the entry's forms for these affixes.
pub spec fn Lexeme.spells(self, grammar: Grammar, ids: [AffixId], word: Str) -> Bool {
  @takes(grammar, ids)
    and if @takes_a_stem(grammar, ids) {
      any stem in @stems {
        grammar.takes_stem(ids, @stems, stem.name)
          and grammar.makes(stem.spellings, ids, @classes, word)
      }
    } else {
      any at, form in @forms {
        @is_built_on(grammar, at, ids) and form.spells(grammar, ids, @classes, word)
      }
    }
}

pub spec fn Lexeme.takes_a_stem(self, grammar: Grammar, ids: [AffixId]) -> Bool {
  @is_built_on(grammar, 0, ids) and any id in ids { grammar.finds_a_stem(ids, id, @stems) }
}

pub spec fn ListedForm.spells(
  self,
  grammar: Grammar,
  ids: [AffixId],
  classes: [Text],
  word: Str,
) -> Bool {
  grammar.makes(@spellings, ids.filter(id => not @ids.has(id)), classes, word)
}

pub spec fn ListedForm.is_under(self, grammar: Grammar, ids: [AffixId]) -> Bool {
  every own in @ids {
    ids.has(own) and every id in ids {
      if id < own and grammar.side_of(id) == grammar.side_of(own) { @ids.has(id) }
    }
  }
}

pub spec fn Lexeme.is_built_on(self, grammar: Grammar, at: Int, ids: [AffixId]) -> Bool {
  0 <= at < @forms.size and @forms[at].is_under(grammar, ids) and every other, form in @forms {
    if form.is_under(grammar, ids) { @outranks(at, other) }
  }
}

spec fn Lexeme.outranks(self, at: Int, other: Int) -> Bool {
  @forms.get(at) is some(a)
    and @forms.get(other) is some(b)
    and (a.ids.size > b.ids.size or (a.ids.size == b.ids.size and at <= other))
}

// Whether the affixes are this form's own and the outer ones.
pub spec fn ListedForm.leaves(self, ids: [AffixId], outer: [AffixId]) -> Bool {
  is_ascending(ids)
    and (every own in @ids { ids.has(own) })
    and outer == ids.filter(id => not @ids.has(id))
}

pub spec fn ListedForm.splits_into(self, ids: [AffixId], peeling: Peeling) -> Bool {
  @spellings.has(peeling.remainder) and @leaves(ids, peeling.ids)
}

pub spec fn Lexeme.splits_into(self, ids: [AffixId], peeling: Peeling) -> Bool {
  (any form in @forms { form.splits_into(ids, peeling) })
    or (ids == peeling.ids and any stem in @stems { stem.spellings.has(peeling.remainder) })
}

proof fn joining_pools_irregulars(
  grammar: Grammar,
  earlier_forms: [ListedForm],
  earlier: [Irregular],
  later_forms: [ListedForm],
  later: [Irregular],
  all: [ListedForm],
) {
  require pools_irregulars(grammar, earlier_forms, earlier),
    has_irregulars(grammar, later_forms, later)
  require later_forms[0].ids.size == 0, has_distinct_forms(later_forms)
  require joins_forms(all, earlier_forms, later_forms)

  claim pools_irregulars(grammar, all, earlier + later)

  prove pools_irregulars(grammar, later_forms, later)
  prove pools_irregulars(grammar, earlier_forms + later_forms, earlier + later)
}

proof fn repeat_gives_nothing_new(
  lexeme: Lexeme,
  grammar: Grammar,
  records: [Entry],
  entry: Entry,
  given: [ListedForm],
) {
  require lexeme.is_joined_from(grammar, records), records.has(entry)
  require has_irregulars(grammar, given, entry.irregulars), given[0] == lexeme.forms[0]

  claim lexeme.includes_forms(given) and lexeme.includes_stems(entry.stems)

  prove every irregular in entry.irregulars { all_irregulars(records).has(irregular) }
  prove every at in 1..given.size {
    every own in lexeme.forms {
      if own.is_for(grammar, entry.irregulars[at - 1]) { own.ids == given[at].ids }
    }
  } by {
    same_members_sorted(own.ids, given[at].ids, (a, b) => a < b)
  }
}

// Each form can be peeled back to its entry's base word, or to an irregular form or a stem.
pub proof fn form_can_be_peeled(lexeme: Lexeme, grammar: Grammar, ids: List<AffixId>, word: Str) {
  require lexeme.spells(grammar, ids, word)

  claim any peeling: Peeling {
    grammar.leads_to(peeling, word) and lexeme.splits_into(ids, peeling)
  }

  prove is_ascending(ids)
  prove every form in lexeme.forms {
    every spelling in form.spellings {
      if form.is_under(grammar, ids)
          and grammar.attached(spelling, ids.filter(id => not form.ids.has(id)), lexeme.classes)
            == word {
        any peeling: Peeling {
          grammar.leads_to(peeling, word) and lexeme.splits_into(ids, peeling)
        }
      }
    }
  }

  prove every stem in lexeme.stems {
    every spelling in stem.spellings {
      if grammar.attached(spelling, ids, lexeme.classes) == word {
        any peeling: Peeling {
          grammar.leads_to(peeling, word) and lexeme.splits_into(ids, peeling)
        }
      }
    }
  }
}

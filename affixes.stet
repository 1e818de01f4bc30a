// Maps inflected words to their dictionary forms and back, using a word list whose entries say
// which prefixes and suffixes they accept.

pub module

must only panic explicitly

import ./grammar { AffixId, CheckedLists, Grammar, InvalidRule, Peeling }
import ./lexeme { Lexeme, all_classes, has_distinct_forms, records_for }
import ./notation
import ./problem
import ./records

pub type Affix = records.Affix
pub type Class = records.Class
pub type Rule = records.Rule
pub type Side = records.Side
pub type Entry = records.Entry
pub type Irregular = records.Irregular
pub type NamedStem = records.NamedStem
pub type Invalid = problem.Invalid
pub type Problem = problem.Problem
pub type BadLine = notation.BadLine
pub type Source = notation.Source

// A word, and how it's made from an entry of the word list.
pub data Form {
  word: Text,
  base: Text,
  sense: Text,
  // The names of its affixes, in the order that the rules list them.
  affixes: List<Text>,
  // Whether it's one of the entry's irregular forms, or is built on one.
  is_irregular: Bool,
}

// Writes a form as "unhappiest = happy + superlative + un".
Form is Shown {
  fn text(self) -> Text {
    var text = "{@word} = {@base}"
    if not @sense.is_empty() { text.add(" ({@sense})") }
    for name in @affixes { text.add(" + {name}") }
    text
  }
}

pub type Dictionary {
  internal readonly grammar: Grammar,
  internal readonly lexemes: List<Lexeme>,
  // The positions in `lexemes` of the entries that have each base word, irregular form or stem.
  by_spelling: Map<Text, List<Size>>,
  checked_lists: CheckedLists = CheckedLists(),
}
  claim every at, entry in @lexemes { is_indexed(@by_spelling, entry, at) }
  claim every entry in @lexemes { entry.fits(@grammar) and has_distinct_forms(entry.forms) }
  claim lists_only_below(@by_spelling, @lexemes.size) and lists_once(@by_spelling)
  // No two affixes have the same name, and no two entries have the same word and sense.
  claim @grammar.has_own_names()
  claim @lexemes.all_distinct(entry => (entry.word, entry.sense))
  // Needs never keep an affix or an irregular form out of every word.
  claim @grammar.uses_every_affix() and every entry in @lexemes { entry.uses_every_form(@grammar) }
  claim @checked_lists.are_usable(@grammar)

// Makes a dictionary that has no words yet. Affixes are attached in the order that they're given.
pub fn Dictionary.new(affixes: [Affix], classes: [Class] = []) -> Dictionary fails Invalid {
  claim if succeeds {
    result.has_rules(affixes, classes) and result.has_entries([])
  }

  grammar = Grammar(affixes, classes) catch InvalidRule(refusal) { fail refusal.invalid }
  Dictionary { grammar, lexemes: [], by_spelling: Map() }
}

// Reads a dictionary from the texts of its rules and its word list, and stops at the first mistake.
pub fn Dictionary.parse(rules: Str, word_list: Str) -> Dictionary fails BadLine {
  claim if succeeds {
    notation.parse_definitions(rules) returns given
      and result.has_rules(given.affixes, given.classes)
  }

  // Each line that says something goes into an entry, and nothing else does.
  claim if succeeds {
    any entries: List<Entry> {
      are_read_as(notation.numbered_lines(word_list), entries)
        and result.has_entries(entries)
        and every at, entry in entries { result.can_take_each_named_affix(entries[..at], entry) }
    }
  }

  var dictionary = Dictionary {
    grammar: notation.parse_grammar(rules),
    lexemes: [],
    by_spelling: Map(),
  }

  lines = notation.numbered_lines(word_list)
  for count, (line_number, line) in lines {
    invariant any entries: List<Entry> {
      are_read_as(lines[..count], entries)
        and dictionary.has_entries(entries)
        and every at, entry in entries {
          dictionary.can_take_each_named_affix(entries[..at], entry)
        }
    }

    dictionary.add(notation.parse_entry(line)) catch error {
      reason = match error {
        Problem(reason) => reason
        Invalid(invalid) => invalid.problem
      }

      fail BadLine { source: :word_list, line_number, problem: reason }
    }
  }

  dictionary
}

// Adds an entry to the word list, or joins it to the earlier one that has its word and sense. If
// it's refused, nothing changes.
pub fn Dictionary.add(edit self, entry: Entry) fails Invalid {
  claim if fails { identical(self, old self) }
  claim if succeeds and not any own in old @lexemes { own.is_for(entry) } {
    @lexemes.last() is some(last)
      and last.is_made_from(@grammar, entry)
      and @lexemes == old @lexemes + [last]
  }

  // An entry that's joined keeps its place, and the others are left alone.
  claim every at, own in old @lexemes {
    if own.is_for(entry) {
      @lexemes.size == (old @lexemes).size and @lexemes[at].is_for(entry)
    } else {
      @lexemes.get(at) == own
    }
  }

  claim every entries: List<Entry> {
    if succeeds and (old self).has_entries(entries) {
      @has_entries(entries + [entry]) and @can_take_each_named_affix(entries, entry)
    }
  }

  // Repeating a record changes no entry.
  claim every entries: List<Entry> {
    if (old self).has_entries(entries) and entries.has(entry) { @lexemes == old @lexemes }
  }

  claim identical(@grammar, old @grammar)

  position = @position_for(entry)
  is_new = position == @lexemes.size
  added = Lexeme(@grammar, entry, @lexemes.get(position), edit @checked_lists)
  index(edit @by_spelling, added, position)
  if is_new { @lexemes.push(added) } else { @lexemes[position] = added }

  prove every entries: List<Entry> {
    if (old self).has_entries(entries) {
      @has_entries(entries + [entry]) and @can_take_each_named_affix(entries, entry)
    }
  } by {
    spec records = records_for(entries, entry.word, entry.sense)
    prove is_new == (records.size == 0)
    spec listed = all_classes(records + [entry])
    grammar.named_affixes_are_used(@grammar, entry.classes, listed, @lexemes[position].allowed)
    one_more_record(@grammar, old @lexemes, @lexemes, position, entries, entry)
  }
}

// Returns the position of the entry that has a record's word and sense, or else the next free one.
fn Dictionary.position_for(self, entry: Entry) -> Size {
  claim result <= @lexemes.size
    and every at, own in @lexemes { own.is_for(entry) == (at == result) }

  for at in @entries_with_spelling(entry.word) {
    if @lexemes[at].word == entry.word and @lexemes[at].sense == entry.sense { return at }
  }

  @lexemes.size
}

fn index(edit by_spelling: Map<Text, List<Size>>, entry: Lexeme, position: Size) {
  proved require lists_once(by_spelling)

  claim is_indexed(by_spelling, entry, position) and keeps_all(old by_spelling, by_spelling)
  claim only_adds(old by_spelling, by_spelling, position) and lists_once(by_spelling)

  for count, form in entry.forms {
    invariant every done in entry.forms[..count] {
      lists_all(by_spelling, done.spellings, position)
    }

    index_spellings(edit by_spelling, form.spellings, position)
  }

  for count, stem in entry.stems {
    invariant every done in entry.forms { lists_all(by_spelling, done.spellings, position) }
    invariant every done in entry.stems[..count] {
      lists_all(by_spelling, done.spellings, position)
    }

    index_spellings(edit by_spelling, stem.spellings, position)
  }
}

fn index_spellings(edit by_spelling: Map<Text, List<Size>>, spellings: [Text], position: Size) {
  proved require lists_once(by_spelling)

  claim lists_all(by_spelling, spellings, position) and keeps_all(old by_spelling, by_spelling)
  claim only_adds(old by_spelling, by_spelling, position) and lists_once(by_spelling)

  for count, text in spellings {
    invariant lists_all(by_spelling, spellings[..count], position)
      and keeps_all(old by_spelling, by_spelling)
    invariant only_adds(old by_spelling, by_spelling, position) and lists_once(by_spelling)

    insert_in_order(edit by_spelling.get_or_insert(text, []), position)
  }
}

// An entry keeps its place among a word's analyses, whichever of its records gave the spelling.
fn insert_in_order(edit positions: List<Size>, position: Size) {
  claim every one: Size {
    positions.has(one) == (one == position or (old positions).has(one))
  }

  claim if (old positions).all_distinct(one => one) { positions.all_distinct(one => one) }

  if positions.has(position) { return }
  positions.insert(positions.count(other => other < position), position)
}

// Returns every way that a word can be made from an entry, with the fewest affixes first.
pub fn Dictionary.analyze(self, word: Str) -> List<Form> {
  claim every form: Form { result.has(form) == (form.word == word and @has_form(form)) }
  claim result.all_distinct(form => form)
  claim every at in 1..result.size { result[at - 1].affixes.size <= result[at].affixes.size }

  var forms = List<Form>()
  candidates = @candidates(word).keys()
  for count, (at, ids) in candidates {
    invariant every form: Form {
      forms.has(form)
        == (form.word == word
          and any done in candidates[..count] { @is_form_of(form, done.0, done.1) })
    }

    invariant forms.all_distinct(form => form)

    found = @forms_of(at, ids).filter(form => form.word == word)
    prove every form in found {
      every done in candidates[..count] { not @is_form_of(form, done.0, done.1) }
    } by {
      form_has_one_source(self, form, at, ids, done.0, done.1)
    }

    prove every form in found { not forms.has(form) }
    forms.append(found)
  }

  forms.sort_by(form => form.affixes.size)
  forms
}

// Returns the entries and affixes that could spell a word, whether or not they're allowed to.
fn Dictionary.candidates(self, word: Str) -> Set<(Size, List<AffixId>)> {
  claim every candidate in result { candidate.0 < @lexemes.size }
  claim every at, entry in @lexemes {
    every ids: List<AffixId> {
      if entry.spells(@grammar, ids, word) { result.has((at, ids)) }
    }
  }

  var found = Set<(Size, List<AffixId>)>()
  peelings = @grammar.peel(word)
  for count, peeling in peelings {
    invariant every at, entry in @lexemes {
      every ids: List<AffixId> {
        if any done in peelings[..count] { entry.splits_into(ids, done) } { found.has((at, ids)) }
      }
    }

    found.extend(@candidates_from(peeling))
  }

  prove every at, entry in @lexemes {
    every ids: List<AffixId> {
      if entry.spells(@grammar, ids, word) { found.has((at, ids)) }
    }
  } by {
    lexeme.form_can_be_peeled(entry, @grammar, ids, word)
  }

  found
}

fn Dictionary.candidates_from(self, peeling: Peeling) -> List<(Size, List<AffixId>)> {
  claim every candidate in result { candidate.0 < @lexemes.size }
  claim every at, entry in @lexemes {
    every ids: List<AffixId> {
      if entry.splits_into(ids, peeling) { result.has((at, ids)) }
    }
  }

  var found = List<(Size, List<AffixId>)>()
  positions = @entries_with_spelling(peeling.remainder)
  for count, at in positions {
    invariant every done in positions[..count] {
      every ids: List<AffixId> {
        if done < @lexemes.size and @lexemes[done].splits_into(ids, peeling) {
          found.has((done, ids))
        }
      }
    }

    found.append(@lexemes[at].complete(peeling).map(ids => (at, ids)))
  }

  found
}

// Returns the base words of a word's analyses, once each.
pub fn Dictionary.base_words(self, word: Str) -> List<Text> {
  claim every base: Text {
    result.has(base)
      == any form: Form { form.word == word and form.base == base and @has_form(form) }
  }

  claim result.all_distinct(base => base)

  var bases = List<Text>()
  for form in @analyze(word) { bases.push_unique(form.base) }
  bases
}

// Returns all the forms of each entry for a base word, beginning with the word itself. So the list
// is only empty if there's no such entry.
pub fn Dictionary.generate(self, base: Str) -> List<Form> {
  claim every form: Form { result.has(form) == (form.base == base and @has_form(form)) }
  claim result.all_distinct(form => form)

  var forms = List<Form>()
  positions = @entries_for(base)
  for count, at in positions {
    invariant every form: Form {
      forms.has(form) == any done in positions[..count] { @entry_has_form(done, form) }
    }

    found = @all_forms_of(at)

    // These are new, since they have this entry's sense.
    prove every form in found { form.sense == @lexemes[at].sense }

    // Each earlier entry for the base word has another.
    prove every form in forms { form.sense != @lexemes[at].sense }
    forms.append(found)
  }

  forms
}

fn Dictionary.all_forms_of(self, at: Size) -> List<Form> {
  proved require at < @lexemes.size

  claim every form: Form { result.has(form) == @entry_has_form(at, form) }
  claim result.all_distinct(form => form)

  var forms = List<Form>()
  combinations = @grammar.combinations(@lexemes[at].allowed)
  for count, ids in combinations {
    invariant every form: Form {
      forms.has(form) == any done in combinations[..count] { @is_form_of(form, at, done) }
    }

    found = @forms_of(at, ids)
    prove every form in found {
      every done in combinations[..count] { not @is_form_of(form, at, done) }
    } by {
      form_has_one_source(self, form, at, ids, at, done)
    }

    forms.append(found)
  }

  forms
}

// Returns the forms of a base word that have exactly these affixes, which may be in any order.
pub fn Dictionary.inflect(self, base: Str, affixes: [Text]) -> List<Form> fails Invalid {
  claim succeeds == @grammar.are_distinct_affixes(affixes)
  claim if succeeds {
    every form: Form {
      result.has(form) == (form.base == base and form.has_exactly(affixes) and @has_form(form))
    }
  }

  claim if succeeds { result.all_distinct(form => form) }

  ids = @grammar.resolve_affixes(affixes, base)
  var forms = List<Form>()
  positions = @entries_for(base)
  for count, at in positions {
    invariant every form: Form {
      forms.has(form) == any done in positions[..count] { @is_form_of(form, done, ids) }
    }

    found = @forms_of(at, ids)
    prove every form in forms { form.sense != @lexemes[at].sense }
    forms.append(found)
  }

  prove every form: Form {
    every at in 0..@lexemes.size {
      every own: List<AffixId> {
        if @is_form_of(form, at, own) { form.has_exactly(affixes) == (own == ids) }
      }
    }
  } by {
    grammar.names_tell_ids(@grammar, own, form.affixes, ids, affixes)
  }

  forms
}

fn Dictionary.entries_for(self, base: Str) -> List<Size> {
  claim every at: Size {
    result.has(at) == (at < @lexemes.size and @lexemes[at].word == base)
  }

  claim result.all_distinct(at => at)

  @entries_with_spelling(base).filter(at => @lexemes[at].word == base)
}

fn Dictionary.entries_with_spelling(self, text: Str) -> [Size] {
  positions = @by_spelling.get(text) else return []
  positions
}

fn Dictionary.forms_of(self, at: Size, ids: [AffixId]) -> List<Form> {
  proved require at < @lexemes.size

  claim every form: Form { result.has(form) == @is_form_of(form, at, ids) }
  claim result.all_distinct(form => form)

  entry = @lexemes[at]
  words = entry.spell(@grammar, ids)
  if words.is_empty() { return [] }

  affixes = @grammar.names_of(ids)
  is_irregular = entry.is_irregular(@grammar, ids)
  words.map(word => Form { word, base: entry.word, sense: entry.sense, affixes, is_irregular })
}

// The claims are written in terms of these definitions, which are never compiled.

pub spec fn Form.has_exactly(self, names: [Text]) -> Bool {
  grammar.have_same_names(@affixes, names)
}

pub spec fn Dictionary.has_rules(self, affixes: [Affix], classes: [Class]) -> Bool {
  @grammar.is_made_from(affixes, classes)
}

// Whether the word list has what these records give, and nothing else. Those that have the same
// word and sense make one entry, in the first one's place.
pub spec fn Dictionary.has_entries(self, entries: [Entry]) -> Bool {
  are_joined_from(@grammar, @lexemes, entries) and are_in_order(@lexemes, entries)
}

spec fn are_joined_from(grammar: Grammar, lexemes: [Lexeme], entries: [Entry]) -> Bool {
  (every entry in entries {
    any own in lexemes { own.is_for(entry) }
  })
    and every own in lexemes {
      own.is_joined_from(grammar, records_for(entries, own.word, own.sense))
    }
}

// Whether each entry has a record that comes before all of a later entry's.
spec fn are_in_order(lexemes: [Lexeme], entries: [Entry]) -> Bool {
  every at, own in lexemes {
    every count, entry in entries {
      if own.is_for(entry) {
        every above in 0..at {
          any earlier in 0..count { lexemes[above].is_for(entries[earlier]) }
        }
      }
    }
  }
}

spec fn are_read_as(lines: [(Int, Str)], entries: [Entry]) -> Bool {
  lines.size == entries.size and every at, line in lines {
    notation.parse_entry(line.1) returns entry and entry == entries[at]
  }
}

// Whether each affix that a record lists by its own name is among some that its entry can take
// together, going by this record and the earlier ones.
pub spec fn Dictionary.can_take_each_named_affix(self, earlier: [Entry], entry: Entry) -> Bool {
  @grammar.uses_each_named(
    entry.classes,
    all_classes(records_for(earlier, entry.word, entry.sense) + [entry]),
  )
}

pub spec fn Dictionary.has_form(self, form: Form) -> Bool {
  any at in 0..@lexemes.size { @entry_has_form(at, form) }
}

spec fn Dictionary.entry_has_form(self, at: Int, form: Form) -> Bool {
  any ids: List<AffixId> { @is_form_of(form, at, ids) }
}

internal spec fn Dictionary.is_form_of(self, form: Form, at: Int, ids: [AffixId]) -> Bool {
  @lexemes.get(at) is some(entry)
    and entry.spells(@grammar, ids, form.word)
    and form.base == entry.word
    and form.sense == entry.sense
    and @grammar.are_named(ids, form.affixes)
    and form.is_irregular != entry.is_built_on(@grammar, 0, ids)
}

spec fn lists(by_spelling: Map<Text, List<Size>>, text: Str, position: Int) -> Bool {
  by_spelling.get(text) is some(positions) and any listed in positions { listed == position }
}

spec fn lists_only_below(by_spelling: Map<Text, List<Size>>, limit: Int) -> Bool {
  every _, positions in by_spelling {
    every position in positions { position < limit }
  }
}

spec fn lists_once(by_spelling: Map<Text, List<Size>>) -> Bool {
  every _, positions in by_spelling { positions.all_distinct(position => position) }
}

spec fn lists_all(by_spelling: Map<Text, List<Size>>, spellings: [Text], position: Int) -> Bool {
  every text in spellings { lists(by_spelling, text, position) }
}

spec fn is_indexed(by_spelling: Map<Text, List<Size>>, entry: Lexeme, position: Int) -> Bool {
  (every form in entry.forms { lists_all(by_spelling, form.spellings, position) })
    and every stem in entry.stems { lists_all(by_spelling, stem.spellings, position) }
}

spec fn keeps_all(before: Map<Text, List<Size>>, after: Map<Text, List<Size>>) -> Bool {
  every text: Text {
    every position: Size {
      if lists(before, text, position) { lists(after, text, position) }
    }
  }
}

spec fn only_adds(
  before: Map<Text, List<Size>>,
  after: Map<Text, List<Size>>,
  position: Int,
) -> Bool {
  every text, positions in after {
    every listed in positions { listed == position or lists(before, text, listed) }
  }
}

// A record only matters to the entry that has its word and sense.
proof fn one_more_record(
  grammar: Grammar,
  before: [Lexeme],
  after: [Lexeme],
  position: Size,
  entries: [Entry],
  entry: Entry,
) {
  require are_joined_from(grammar, before, entries), are_in_order(before, entries)
  require position <= before.size, after.size == max(before.size, position + 1)
  require every at, own in before {
    own.is_for(entry) == (at == position) and (at == position or after[at] == own)
  }

  require after[position].is_for(entry)
  require after[position].is_joined_from(
    grammar,
    records_for(entries, entry.word, entry.sense) + [entry],
  )

  spec all = entries + [entry]

  claim are_joined_from(grammar, after, all) and are_in_order(after, all)

  prove every at, own in after {
    own.is_joined_from(grammar, records_for(all, own.word, own.sense))
  } by {
    spec records = records_for(entries, own.word, own.sense)
    prove records_for(all, own.word, own.sense)
      == if at == position { records + [entry] } else { records }
  }
}

// A form's base word and sense tell which entry it's from, and its affixes' names tell their ids.
proof fn form_has_one_source(
  dictionary: Dictionary,
  form: Form,
  at: Int,
  ids: [AffixId],
  other_at: Int,
  other_ids: [AffixId],
) {
  claim if dictionary.is_form_of(form, at, ids)
      and dictionary.is_form_of(form, other_at, other_ids) {
    at == other_at and ids == other_ids
  }
}

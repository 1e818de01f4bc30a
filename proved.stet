// The package's laws. This file is only here for its proofs, and users can't import it.
import ./affixes { Affix, Class, Dictionary, Entry, Form, Irregular }
import ./grammar {
  AffixId, Grammar, names_resolve_to_their_ids, names_tell_ids, only_names_choose_a_stem,
  only_own_rules_are_used, stems_are_asked_for_as_given,
}
import ./lexeme {
  Lexeme, ListedForm, all_classes, all_irregulars, all_stems, has_distinct_forms, records_for,
}
import ./meaning {
  any_covers, finds_a_stem, has_what_it_needs, is_spelled_by_own_rules, may_share_a_word,
  takes_stem,
}

pub proof fn every_form_analyzes_back(dictionary: Dictionary, base: Str) {
  claim every form in dictionary.generate(base) {
    form.base == base and if dictionary.analyze(form.word) returns analyses { analyses.has(form) }
  }
}

pub proof fn every_analysis_regenerates(dictionary: Dictionary, word: Str) {
  claim every form in dictionary.analyze(word) {
    form.word == word and if dictionary.generate(form.base) returns forms { forms.has(form) }
  }
}

// The next laws are in terms of the records that the user gave. Every lookup returns only forms
// that the dictionary has, so they hold for `analyze`, `generate`, `inflect` and `base_words`.

pub proof fn entry_allows_every_affix(
  dictionary: Dictionary,
  affixes: [Affix],
  classes: [Class],
  entries: [Entry],
  form: Form,
) {
  require dictionary.has_rules(affixes, classes), dictionary.has_entries(entries)
  require dictionary.has_form(form)

  claim every name in form.affixes {
    any affix in affixes { affix.name == name }
  }

  spec records = records_for(entries, form.base, form.sense)

  claim records.size > 0 and every id, affix in affixes {
    if form.affixes.has(affix.name) { any_covers(affixes, classes, all_classes(records), id) }
  }

  prove every source, stored in dictionary.lexemes {
    every ids: List<AffixId> {
      if dictionary.is_form_of(form, source, ids) {
        records.size > 0
          and every id in ids { any_covers(affixes, classes, all_classes(records), id) }
      }
    }
  } by {
    prove stored.is_joined_from(dictionary.grammar, records)
  }
}

pub proof fn affixes_share_a_word_only_if_the_rules_say(
  dictionary: Dictionary,
  affixes: [Affix],
  classes: [Class],
  form: Form,
) {
  require dictionary.has_rules(affixes, classes), dictionary.has_form(form)

  claim form.affixes.all_distinct(name => name)
  claim every b in 0..affixes.size {
    every a in 0..b {
      if form.affixes.has(affixes[a].name) and form.affixes.has(affixes[b].name) {
        may_share_a_word(affixes, classes, a, b)
      }
    }
  }
}

pub proof fn affix_never_lacks_what_it_needs(
  dictionary: Dictionary,
  affixes: [Affix],
  classes: [Class],
  form: Form,
) {
  require dictionary.has_rules(affixes, classes), dictionary.has_form(form)

  claim has_what_it_needs(affixes, classes, form.affixes)

  prove every ids: List<AffixId> {
    if dictionary.grammar.are_named(ids, form.affixes) and dictionary.grammar.has_all_needed(ids) {
      has_what_it_needs(affixes, classes, form.affixes)
    }
  } by {
    grammar.needs_are_as_given(dictionary.grammar, affixes, classes, ids, form.affixes)
  }
}

// If any record gives an irregular form, the only forms for its affixes are those that the entry's
// records list for them. If it says that there are none, there are none.
pub proof fn irregular_form_is_the_only_one(
  dictionary: Dictionary,
  entries: [Entry],
  irregular: Irregular,
  form: Form,
) {
  require dictionary.has_entries(entries), dictionary.has_form(form)
  require all_irregulars(records_for(entries, form.base, form.sense)).has(irregular)
  require form.has_exactly(irregular.affixes)

  spec records = records_for(entries, form.base, form.sense)

  claim irregular.forms.size > 0 and is_listed(records, form)

  prove every source, stored in dictionary.lexemes {
    every ids: List<AffixId> {
      if dictionary.is_form_of(form, source, ids) {
        irregular.forms.size > 0 and is_listed(records, form)
      }
    }
  } by {
    listed_as_given(dictionary.grammar, records, stored, irregular, form, ids)
  }
}

spec fn is_listed(records: [Entry], form: Form) -> Bool {
  any irregular in all_irregulars(records) {
    form.has_exactly(irregular.affixes) and irregular.forms.has(form.word)
  }
}

proof fn listed_as_given(
  grammar: Grammar,
  records: [Entry],
  stored: Lexeme,
  irregular: Irregular,
  form: Form,
  ids: [AffixId],
) {
  require grammar.has_own_names(), has_distinct_forms(stored.forms)
  require stored.is_joined_from(grammar, records), all_irregulars(records).has(irregular)
  require stored.spells(grammar, ids, form.word), grammar.are_named(ids, form.affixes)
  require form.has_exactly(irregular.affixes)

  claim irregular.forms.size > 0 and is_listed(records, form)

  prove every listed in stored.forms {
    if listed.is_for(grammar, irregular) { listed.ids == ids and listed.spellings.has(form.word) }
  } by {
    names_resolve_to_their_ids(grammar, irregular.affixes, listed.ids, ids, form.affixes)
    own_form_is_used(stored, grammar, listed)
  }

  prove every other in all_irregulars(records) {
    if grammar.picks(other.affixes, ids) { form.has_exactly(other.affixes) }
  } by {
    names_tell_ids(grammar, ids, form.affixes, ids, other.affixes)
  }
}

proof fn own_form_is_used(entry: Lexeme, grammar: Grammar, irregular: ListedForm) {
  require has_distinct_forms(entry.forms), entry.forms.has(irregular)

  claim every word: Text {
    if entry.spells(grammar, irregular.ids, word) { irregular.spellings.has(word) }
  }

  prove every at, listed in entry.forms {
    if entry.is_built_on(grammar, at, irregular.ids) { listed == irregular }
  } by {
    spec own = irregular.ids.filter(id => listed.ids.has(id))
    same_members_sorted(own, listed.ids, (a, b) => a < b)
  }
}

// Every form is built on what it should be, and only by rules that are for its entry.
pub proof fn form_has_its_own_stem_and_rules(
  dictionary: Dictionary,
  affixes: [Affix],
  classes: [Class],
  entries: [Entry],
  form: Form,
) {
  require dictionary.has_rules(affixes, classes), dictionary.has_entries(entries)
  require dictionary.has_form(form)

  spec records = records_for(entries, form.base, form.sense)

  claim is_built_as_given(affixes, classes, records, form)

  prove every source, stored in dictionary.lexemes {
    every ids: List<AffixId> {
      if dictionary.is_form_of(form, source, ids) {
        is_built_as_given(affixes, classes, records, form)
      }
    }
  } by {
    built_as_given(dictionary.grammar, affixes, classes, records, stored, form, ids)
  }
}

// An irregular form comes first, then the one stem that the affixes take, and then the base word.
spec fn is_built_as_given(
  affixes: [Affix],
  classes: [Class],
  records: [Entry],
  form: Form,
) -> Bool {
  given = all_stems(records)
  if form.is_irregular {
    any irregular in all_irregulars(records) {
      is_spelled_from(affixes, classes, records, irregular.forms, irregular.affixes, form)
    }
  } else if any id in 0..affixes.size { finds_a_stem(affixes, form.affixes, given, id) } {
    any stem in given {
      takes_stem(affixes, form.affixes, given, stem.name)
        and is_spelled_from(affixes, classes, records, stem.spellings, [], form)
    }
  } else {
    is_spelled_from(affixes, classes, records, [form.base], [], form)
  }
}

spec fn is_spelled_from(
  affixes: [Affix],
  classes: [Class],
  records: [Entry],
  spellings: [Text],
  included: [Text],
  form: Form,
) -> Bool {
  any spelling in spellings {
    is_spelled_by_own_rules(
      affixes,
      classes,
      all_classes(records),
      spelling,
      included,
      form.affixes,
      form.word,
    )
  }
}

proof fn built_as_given(
  grammar: Grammar,
  affixes: [Affix],
  classes: [Class],
  records: [Entry],
  stored: Lexeme,
  form: Form,
  ids: [AffixId],
) {
  require grammar.is_made_from(affixes, classes), grammar.has_own_names()
  require stored.is_joined_from(grammar, records), grammar.are_named(ids, form.affixes)
  require stored.spells(grammar, ids, form.word)
  require form.base == stored.word, form.is_irregular != stored.is_built_on(grammar, 0, ids)

  claim is_built_as_given(affixes, classes, records, form)

  spec given = all_stems(records)
  if form.is_irregular {
    prove every listed in stored.forms {
      every irregular in all_irregulars(records) {
        if listed.is_for(grammar, irregular)
            and grammar.makes(
              irregular.forms,
              ids.filter(id => not listed.ids.has(id)),
              stored.classes,
              form.word,
            ) {
          is_spelled_from(affixes, classes, records, irregular.forms, irregular.affixes, form)
        }
      }
    } by {
      spelled_as_given(
        grammar, affixes, classes, records, stored, irregular.forms, listed.ids, irregular.affixes,
        form, ids,
      )
    }

    return
  }

  prove every spellings: List<Text> {
    if grammar.makes(spellings, ids, stored.classes, form.word) {
      is_spelled_from(affixes, classes, records, spellings, [], form)
    }
  } by {
    spelled_as_given(grammar, affixes, classes, records, stored, spellings, [], [], form, ids)
  }

  stems_are_asked_for_as_given(grammar, affixes, classes, ids, form.affixes, given)
  only_names_choose_a_stem(grammar, ids, given, stored.stems)
  if stored.takes_a_stem(grammar, ids) {
    prove any stem in given {
      grammar.takes_stem(ids, given, stem.name)
        and grammar.makes(stem.spellings, ids, stored.classes, form.word)
    }
  } else {
    prove grammar.makes([form.base], ids, stored.classes, form.word)
  }
}

proof fn spelled_as_given(
  grammar: Grammar,
  affixes: [Affix],
  classes: [Class],
  records: [Entry],
  stored: Lexeme,
  spellings: [Text],
  own: [AffixId],
  included: [Text],
  form: Form,
  ids: [AffixId],
) {
  require grammar.is_made_from(affixes, classes), grammar.are_named(ids, form.affixes)
  require grammar.membership.resolves_to(all_classes(records), stored.classes)
  require every at, id in ids { own.has(id) == included.has(form.affixes[at]) }
  require grammar.makes(spellings, ids.filter(id => not own.has(id)), stored.classes, form.word)

  claim is_spelled_from(affixes, classes, records, spellings, included, form)

  spec listed = all_classes(records)
  prove every spelling in spellings {
    if grammar.attached(spelling, ids.filter(id => not own.has(id)), stored.classes) == form.word {
      is_spelled_by_own_rules(affixes, classes, listed, spelling, included, form.affixes, form.word)
    }
  } by {
    only_own_rules_are_used(
      grammar, affixes, classes, listed, stored.classes, spelling, own, included, ids, form.affixes,
      form.word,
    )
  }
}

// Listing a stem doesn't make it a word.
pub proof fn form_without_affixes_is_the_base_word(dictionary: Dictionary, form: Form) {
  require dictionary.has_form(form), form.affixes.is_empty()

  claim form.word == form.base
}

pub proof fn listed_word_is_found(dictionary: Dictionary, entries: [Entry], entry: Entry) {
  require dictionary.has_entries(entries), entries.has(entry)

  spec form = Form {
    word: entry.word,
    base: entry.word,
    sense: entry.sense,
    affixes: [],
    is_irregular: false,
  }

  claim dictionary.has_form(form)
  claim if dictionary.base_words(entry.word) returns bases { bases.has(entry.word) }

  prove every at, stored in dictionary.lexemes {
    if stored.is_for(entry) { dictionary.is_form_of(form, at, []) }
  } by {
    prove stored.is_built_on(dictionary.grammar, 0, [])
  }

  prove dictionary.has_form(form)
}

// If an irregular form is under some affixes, as "did" is under "undid", the base word isn't used.
// The dictionary's forms are just those that `spell` returns, so this holds for them too.
pub proof fn irregular_reaches_longer_words(
  entry: Lexeme,
  grammar: Grammar,
  irregular: ListedForm,
  ids: [AffixId],
) {
  require entry.fits(grammar)
  require entry.forms.has(irregular), irregular.ids.size > 0, irregular.is_under(grammar, ids)

  claim every word in entry.spell(grammar, ids) {
    any listed in entry.forms {
      listed.ids.size > 0 and listed.spells(grammar, ids, entry.classes, word)
    }
  }
}

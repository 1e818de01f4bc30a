// Joins a later record to the entry that has its word and sense.
part of lexeme

// Returns this entry with all that a later record for it gives. Its forms aren't checked yet.
fn Lexeme.joined(self, grammar: Grammar, take later: Lexeme) -> Lexeme fails Invalid {
  proved require @is_sound(grammar) and later.fits(grammar) and later.word == @word

  claim if succeeds {
    result.word == @word and result.sense == @sense and result.fits(grammar)
  }

  claim if succeeds {
    keeps_places(result.forms, @forms)
      and every form in result.forms[..@forms.size] { result.uses(grammar, form) }
  }

  claim every records: List<Entry> {
    every entry: Entry {
      if succeeds
          and @is_joined_from(grammar, records)
          and (old later).is_made_from(grammar, entry) {
        result.is_joined_from(grammar, records + [entry])
          and if records.has(entry) { result == self }
      }
    }
  }

  spec given = later

  // A mistake in the stems is reported before one in the forms.
  stems = @stems_with(take later.stems)
  lexeme = Lexeme {
    word: @word,
    sense: @sense,
    allowed: @allowed_with(later.allowed),
    classes: @classes + later.classes.filter(class => not @classes.has(class)),
    forms: @forms_with(grammar, later.forms),
    stems,
    near_clashes: @near_clashes,
  }

  prove every records: List<Entry> {
    every entry: Entry {
      if @is_joined_from(grammar, records) and given.is_made_from(grammar, entry) {
        lexeme.is_joined_from(grammar, records + [entry])
      }
    }
  } by {
    prove all_classes(records + [entry]) == all_classes(records) + entry.classes
    lists_resolve_together(
      grammar,
      all_classes(records),
      @allowed,
      entry.classes,
      given.allowed,
      lexeme.allowed,
    )
    prove all_irregulars(records + [entry]) == all_irregulars(records) + entry.irregulars
    joining_pools_irregulars(
      grammar,
      @forms,
      all_irregulars(records),
      given.forms,
      entry.irregulars,
      lexeme.forms,
    )
  }

  prove every records: List<Entry> {
    every entry in records {
      if @is_joined_from(grammar, records) and given.is_made_from(grammar, entry) { lexeme == self }
    }
  } by {
    repeat_gives_nothing_new(self, grammar, records, entry, given.forms)
    prove every name in entry.classes { all_classes(records).has(name) }
    same_members_sorted(lexeme.allowed, @allowed, (a, b) => a < b)
    prove lexeme.classes == @classes
  }

  lexeme
}

fn Lexeme.allowed_with(self, more: [AffixId]) -> List<AffixId> {
  claim is_ascending(result)
  claim every id: AffixId { result.has(id) == (@allowed.has(id) or more.has(id)) }

  var ids = (@allowed + more).sorted()
  ids.dedup()
  ids
}

fn Lexeme.forms_with(self, grammar: Grammar, given: [ListedForm]) -> List<ListedForm>
    fails Invalid {
  proved require every form in given { grammar.knows(form.ids) }

  claim if succeeds {
    joins_forms(result, @forms, given) and has_distinct_forms(given)
  }

  claim if succeeds { keeps_places(result, @forms) }
  claim if succeeds and given.first() == @forms[0] { result.first() == @forms[0] }
  claim if succeeds and has_distinct_forms(@forms) and @includes_forms(given) { result == @forms }

  var forms = @forms
  for count, form in given {
    invariant joins_forms(forms, @forms, given[..count]) and keeps_places(forms, @forms)
    invariant if given.first() == @forms[0] { forms.first() == @forms[0] }

    @check_not_repeated(grammar, form, given[..count])
    at = forms.find_where(own => own.ids == form.ids) else {
      forms.push(form)
      continue
    }

    if not join(edit forms[at].spellings, form.spellings) {
      fail @invalid(:form_contradicted(grammar.names_of(form.ids)))
    }
  }

  forms
}

fn Lexeme.stems_with(self, take given: List<NamedStem>) -> List<NamedStem> fails Invalid {
  claim if succeeds { result.all_distinct(stem => stem.name) }
  claim every records: List<Entry> {
    if succeeds and pools_stems(@stems, all_stems(records)) {
      pools_stems(result, all_stems(records) + old given)
    }
  }

  claim if succeeds and @includes_stems(old given) { result == @stems }

  var stems = @stems
  for count, stem in take given {
    invariant every records: List<Entry> {
      if pools_stems(@stems, all_stems(records)) {
        pools_stems(stems, all_stems(records) + (old given)[..count])
      }
    }

    at = stems.find_where(own => own.name == stem.name) else {
      stems.push(stem)
      continue
    }

    if not join(edit stems[at].spellings, stem.spellings) {
      fail @invalid(:stem_contradicted(stem.name))
    }
  }

  stems
}

// Adds a later record's spellings. Returns false if just one of the two says that there are none.
fn join(edit spellings: List<Text>, later: [Text]) -> Bool {
  if spellings.is_empty() != later.is_empty() { return false }
  spellings.append(later.filter(spelling => not spellings.has(spelling)))
  true
}

// The claims are written in terms of these definitions, which are never compiled.

pub spec fn records_for(entries: [Entry], word: Str, sense: Str) -> [Entry] {
  entries.filter(entry => entry.word == word and entry.sense == sense)
}

pub spec fn all_classes(records: [Entry]) -> [Text] { records.flat_map(entry => entry.classes) }

pub spec fn all_irregulars(records: [Entry]) -> [Irregular] {
  records.flat_map(entry => entry.irregulars)
}

pub spec fn all_stems(records: [Entry]) -> [NamedStem] { records.flat_map(entry => entry.stems) }

// Whether it has all that these records give, and nothing else.
pub spec fn Lexeme.is_joined_from(self, grammar: Grammar, records: [Entry]) -> Bool {
  records.size > 0
    and (records.size > 1 or @is_made_from(grammar, records[0]))
    and grammar.resolves_to(all_classes(records), @allowed)
    and grammar.membership.resolves_to(all_classes(records), @classes)
    and pools_irregulars(grammar, @forms, all_irregulars(records))
    and pools_stems(@stems, all_stems(records))
}

spec fn pools_irregulars(grammar: Grammar, forms: [ListedForm], given: [Irregular]) -> Bool {
  (every irregular in given {
    any form in forms {
      form.ids.size > 0
        and form.is_for(grammar, irregular)
        and includes(form.spellings, irregular.forms)
    }
  }) and every form in forms { form.ids.size == 0 or form.is_given_by(grammar, given) }
}

spec fn ListedForm.is_given_by(self, grammar: Grammar, given: [Irregular]) -> Bool {
  (any irregular in given { @is_for(grammar, irregular) }) and every spelling in @spellings {
    any irregular in given {
      @is_for(grammar, irregular) and irregular.forms.has(spelling)
    }
  }
}

pub spec fn pools_stems(stems: [NamedStem], given: [NamedStem]) -> Bool {
  (every stem in given {
    any own in stems {
      own.name == stem.name and includes(own.spellings, stem.spellings)
    }
  })
    and every own in stems {
      (any stem in given { stem.name == own.name }) and every spelling in own.spellings {
        any stem in given { stem.name == own.name and stem.spellings.has(spelling) }
      }
    }
}

// Whether `all` has the spellings of both lists, each for the same affixes, and nothing else.
spec fn joins_forms(all: [ListedForm], earlier: [ListedForm], later: [ListedForm]) -> Bool {
  (every part in earlier + later {
    any whole in all {
      whole.ids == part.ids and includes(whole.spellings, part.spellings)
    }
  }) and every whole in all { whole.comes_from(earlier + later) }
}

// Whether `all` begins with forms for the same affixes as the earlier ones, in the same order.
spec fn keeps_places(all: [ListedForm], earlier: [ListedForm]) -> Bool {
  earlier.size <= all.size and every at, form in earlier { all[at].ids == form.ids }
}

spec fn ListedForm.comes_from(self, parts: [ListedForm]) -> Bool {
  (any part in parts { part.ids == @ids }) and every spelling in @spellings {
    any part in parts { part.ids == @ids and part.spellings.has(spelling) }
  }
}

// Whether `all` has these spellings, and has none just if they say that there are none.
spec fn includes(all: [Text], spellings: [Text]) -> Bool {
  (all.size == 0) == (spellings.size == 0) and every spelling in spellings { all.has(spelling) }
}

spec fn Lexeme.includes_forms(self, given: [ListedForm]) -> Bool {
  every form in given {
    any own in @forms {
      own.ids == form.ids and includes(own.spellings, form.spellings)
    }
  }
}

spec fn Lexeme.includes_stems(self, given: [NamedStem]) -> Bool {
  every stem in given {
    any own in @stems {
      own.name == stem.name and includes(own.spellings, stem.spellings)
    }
  }
}

proof fn joining_pools_irregulars(
  grammar: Grammar,
  earlier_forms: [ListedForm],
  earlier: [Irregular],
  later_forms: [ListedForm],
  later: [Irregular],
  all: [ListedForm],
) {
  require pools_irregulars(grammar, earlier_forms, earlier),
    has_irregulars(grammar, later_forms, later)
  require later_forms[0].ids.size == 0, has_distinct_forms(later_forms)
  require joins_forms(all, earlier_forms, later_forms)

  claim pools_irregulars(grammar, all, earlier + later)

  prove pools_irregulars(grammar, later_forms, later)
  prove pools_irregulars(grammar, earlier_forms + later_forms, earlier + later)
}

proof fn repeat_gives_nothing_new(
  lexeme: Lexeme,
  grammar: Grammar,
  records: [Entry],
  entry: Entry,
  given: [ListedForm],
) {
  require lexeme.is_joined_from(grammar, records), records.has(entry)
  require has_irregulars(grammar, given, entry.irregulars), given[0] == lexeme.forms[0]

  claim lexeme.includes_forms(given) and lexeme.includes_stems(entry.stems)

  prove every irregular in entry.irregulars { all_irregulars(records).has(irregular) }
  prove every at in 1..given.size {
    every own in lexeme.forms {
      if own.is_for(grammar, entry.irregulars[at - 1]) { own.ids == given[at].ids }
    }
  } by {
    same_members_sorted(own.ids, given[at].ids, (a, b) => a < b)
  }
}

// Which of its entry's stems a word takes.
part of grammar

// Whether one of the affixes asks for this stem.
pub fn Grammar.asks_for(self, ids: [AffixId], stem_name: Text) -> Bool {
  proved require @knows(ids)

  ids.any(id => @asked_stems[id].has(stem_name))
}

// Returns the position of the stem that a word with these affixes takes, among those that its
// entry gives. Only its innermost prefix and its innermost suffix ask, in their order.
pub fn Grammar.chosen_stem(self, ids: [AffixId], given: [NamedStem]) -> Size? {
  proved require @knows(ids) and is_ascending(ids)

  claim (result is none) == every id in ids { not @finds_a_stem(ids, id, given) }
  claim if result is some(at) {
    at < given.size
      and every name: Text { @takes_stem(ids, given, name) == (name == given[at].name) }
  }

  if given.is_empty() { return none }
  for count, id in ids {
    invariant every done in ids[..count] { not @finds_a_stem(ids, done, given) }

    if ids.any(inner => @is_inside(inner, id)) { continue }
    if first_given(@asked_stems[id], given) is some(at) { return at }
  }

  none
}

fn first_given(asked: [Text], given: [NamedStem]) -> Size? {
  claim (result is none) == every name in asked { not has_stem(given, name) }
  claim if result is some(at) {
    at < given.size and every name: Text {
      is_first_given(asked, given, name) == (name == given[at].name)
    }
  }

  for name in asked {
    if given.find_where(stem => stem.name == name) is some(at) { return at }
  }

  none
}

// The claims are written in terms of these definitions, which are never compiled.

// Whether the affix is the word's innermost on its side, and asks for one of the given stems.
pub spec fn Grammar.finds_a_stem(self, ids: [AffixId], id: AffixId, given: [NamedStem]) -> Bool {
  (every inner in ids { inner >= id or @side_of(inner) != @side_of(id) })
    and @asked_stems.get(id) is some(asked)
    and any name in asked { has_stem(given, name) }
}

// Whether this is the stem that's taken by the first of a word's affixes to find one.
pub spec fn Grammar.takes_stem(self, ids: [AffixId], given: [NamedStem], name: Str) -> Bool {
  any id in ids {
    @finds_a_stem(ids, id, given)
      and (every other in ids { other >= id or not @finds_a_stem(ids, other, given) })
      and @asked_stems.get(id) is some(asked)
      and is_first_given(asked, given, name)
  }
}

pub proof fn stems_are_asked_for_as_given(
  grammar: Grammar,
  affixes: [Affix],
  classes: [Class],
  ids: [AffixId],
  names: [Text],
  given: [NamedStem],
) {
  require grammar.is_made_from(affixes, classes), grammar.has_own_names()
  require grammar.are_named(ids, names)

  claim every id in 0..affixes.size {
    meaning.finds_a_stem(affixes, names, given, id)
      == (ids.has(id) and grammar.finds_a_stem(ids, id, given))
  }

  claim every name: Text {
    meaning.takes_stem(affixes, names, given, name) == grammar.takes_stem(ids, given, name)
  }

  prove every id, affix in affixes { ids.has(id) == names.has(affix.name) }
}

pub proof fn only_names_choose_a_stem(
  grammar: Grammar,
  ids: [AffixId],
  a: [NamedStem],
  b: [NamedStem],
) {
  require every name: Text { has_stem(a, name) == has_stem(b, name) }

  claim every id in ids {
    grammar.finds_a_stem(ids, id, a) == grammar.finds_a_stem(ids, id, b)
  }

  claim every name: Text {
    grammar.takes_stem(ids, a, name) == grammar.takes_stem(ids, b, name)
  }
}

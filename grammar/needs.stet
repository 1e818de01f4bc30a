// Whether a word's affixes have what they need, and the search for others that would give it.
part of grammar

// Whether each of the affixes that needs another has one.
pub fn Grammar.meets_needs(self, ids: [AffixId]) -> Bool {
  proved require @knows(ids)

  claim result == @has_all_needed(ids)

  @first_in_need(ids) is none
}

fn Grammar.first_in_need(self, ids: [AffixId]) -> AffixId? {
  proved require @knows(ids)

  claim if result is some(id) {
    ids.has(id) and not @has_all_needed(ids)
  } else {
    @has_all_needed(ids)
  }

  try ids.first_where(id => {
    not @needs[id].is_empty() and ids.all(one => position_in(@needs[id], one) is none)
  })
}

// Whether this affix meets some other's need.
pub fn Grammar.is_needed(self, id: AffixId) -> Bool { @needed.has(id) }

// Whether one of these is the name of an affix that needs another.
fn Grammar.names_any_with_needs(self, names: [Text]) -> Bool {
  proved require @has_own_names()

  claim result or @uses_each_named(names, names)

  names.any(name => @affix_named(name) is some(id) and not @needs[id].is_empty())
}

// Returns the first affix that's named here, and can't have what it needs among those that are
// allowed. One that's only in a class is let be, since the words that share a class differ in
// this.
fn Grammar.first_unusable(self, names: [Text], allowed: [AffixId]) -> Str? {
  proved require @has_own_names() and @knows(allowed) and is_ascending(allowed)

  claim if result is none { @completes_each_named(names, allowed) }

  for name in names {
    id = @affix_named(name) else continue
    if not @needs[id].is_empty() and @with_needs_met([id], allowed) is none { return name }
  }

  none
}

// Adds some of the spare affixes to these, so that they all combine and each has what it needs.
// Returns none if that can't be done.
pub fn Grammar.with_needs_met(self, ids: [AffixId], spare: [AffixId]) -> List<AffixId>? {
  proved require @knows(ids) and @knows(spare) and is_ascending(spare)

  claim if result is some(all) { @completes(all, ids, spare) }

  if not @is_combination(ids) { return none }

  // Narrowing the spare affixes takes a step for each of them, and most searches are over sooner.
  var quick_steps: Size = spare.size
  @search(ids, spare, edit quick_steps)
}

fn Grammar.search(
  self,
  ids: [AffixId],
  spare: [AffixId],
  edit quick_steps: Size,
) -> List<AffixId>? {
  proved require @knows(ids) and @knows(spare) and is_ascending(spare) and @all_combine(ids)

  claim if result is some(all) { @completes(all, ids, spare) }

  decreases spare.size

  needy = @first_in_need(ids) else return copy ids
  if quick_steps > 0 {
    quick_steps -= 1
  } else {
    partners = @possible_partners(ids, spare)

    // allow(deep-input): they can't be narrowed again until an affix has been added.
    if partners.size < spare.size { return @search(ids, partners, edit quick_steps) }
  }

  // Either list may be a large class, so this goes through the shorter one.
  choices = @needs[needy][..]
  shorter = if spare.size < choices.size { spare } else { choices }
  for needed in shorter {
    at = position_in(spare, needed) else continue
    if position_in(choices, needed) is none or not @combines_with(needed, ids) { continue }
    others = spare[..at] + spare[at + 1..]

    // allow(deep-input): each level adds an affix that combines with all of the word's others.
    if @search((ids + [needed]).sorted(), others, edit quick_steps) is some(all) { return all }
  }

  none
}

pub fn position_in(ids: [AffixId], id: AffixId) -> Size? {
  proved require is_ascending(ids)

  claim if result is some(at) { ids.get(at) == id } else { not ids.has(id) }

  at = ids.partition_point(one => one < id)
  if ids.get(at) == id { at } else { none }
}

fn Grammar.combines_with(self, other: AffixId, ids: [AffixId]) -> Bool {
  ids.all(id => @pairs.has((min(id, other), max(id, other))))
}

// Leaves out the spare affixes that don't combine with these, and then any that need those. Without
// this, every path along a chain of needs would be tried before a break at its end was found.
fn Grammar.possible_partners(self, ids: [AffixId], spare: [AffixId]) -> List<AffixId> {
  proved require @knows(spare)

  claim result.size <= spare.size and every id in result { spare.has(id) }
  claim if is_ascending(spare) { is_ascending(result) }

  var partners = spare.filter(other => @combines_with(other, ids))
  loop {
    invariant partners.size <= spare.size and every id in partners { spare.has(id) }
    invariant if is_ascending(spare) { is_ascending(partners) }
    decreases partners.size

    var at_hand = Set.of(partners)
    at_hand.extend(ids)
    kept = partners.filter(id => @needs[id].is_empty() or @needs[id].any(one => at_hand.has(one)))
    if kept.size == partners.size { return kept }
    partners = kept
  }
}

// Entries' lists of classes and affixes that took a search to check. Many words share each one.
pub type CheckedLists { lists: Set<List<Text>> }

pub fn CheckedLists.new() -> CheckedLists { CheckedLists { lists: Set() } }

// Like `Grammar.first_unusable`, but a list that has passed by itself isn't searched again. If
// `is_whole_entry` is false, the list may rely on an earlier record's, so it isn't remembered.
pub fn CheckedLists.first_unusable(
  edit self,
  grammar: Grammar,
  names: [Text],
  allowed: [AffixId],
  is_whole_entry: Bool,
) -> Text? {
  proved require grammar.has_own_names() and grammar.knows(allowed) and is_ascending(allowed)
  proved require @are_usable(grammar) and if is_whole_entry { grammar.resolves_to(names, allowed) }

  claim @are_usable(grammar)
  claim if result is none {
    grammar.can_use_each_named(names, allowed)
  } else {
    identical(self, old self)
  }

  if @lists.has(names) or not grammar.names_any_with_needs(names) { return none }
  if grammar.first_unusable(names, allowed) is some(name) { return name }
  if is_whole_entry { @lists.add(names) }
  none
}

// The claims are written in terms of these definitions, which are never compiled.

pub spec fn Grammar.has_all_needed(self, ids: [AffixId]) -> Bool {
  every id in ids {
    @needs.get(id) is some(needed) and (needed.size == 0 or any other in needed { ids.has(other) })
  }
}

// Whether `all` has these affixes and only spare ones besides, and a word may have just those.
pub spec fn Grammar.completes(self, all: [AffixId], ids: [AffixId], spare: [AffixId]) -> Bool {
  @all_combine(all)
    and @has_all_needed(all)
    and (every id in ids { all.has(id) })
    and every id in all { ids.has(id) or spare.has(id) }
}

// Whether each affix is among some that all combine and have what they need.
pub spec fn Grammar.uses_every_affix(self) -> Bool {
  every id in 0..@names.size { @uses(id) }
}

spec fn Grammar.uses(self, id: Int) -> Bool {
  any ids: List<AffixId> { ids.has(id) and @all_combine(ids) and @has_all_needed(ids) }
}

// Whether each affix whose own name is here is among some that all combine and have what they need,
// out of those that the listed names stand for.
pub spec fn Grammar.uses_each_named(self, names: [Text], listed: [Text]) -> Bool {
  every id, name in @names {
    if names.has(name) { @uses_among(id, listed) }
  }
}

// The same, out of the affixes that are allowed.
spec fn Grammar.completes_each_named(self, names: [Text], allowed: [AffixId]) -> Bool {
  every id, name in @names {
    if names.has(name) {
      any all: List<AffixId> { @completes(all, [id], allowed) }
    }
  }
}

pub spec fn Grammar.can_use_each_named(self, names: [Text], allowed: [AffixId]) -> Bool {
  @uses_each_named(names, names) or @completes_each_named(names, allowed)
}

pub spec fn CheckedLists.are_usable(self, grammar: Grammar) -> Bool {
  every names in @lists { grammar.uses_each_named(names, names) }
}

spec fn Grammar.uses_among(self, id: Int, names: [Text]) -> Bool {
  any ids: List<AffixId> {
    ids.has(id) and @all_combine(ids) and @has_all_needed(ids) and every one in ids {
      any name in names { @stands_for(name, one) }
    }
  }
}

// An affix that can be used among some names can still be used when more are listed.
pub proof fn named_affixes_are_used(
  grammar: Grammar,
  names: [Text],
  listed: [Text],
  allowed: [AffixId],
) {
  require grammar.has_own_names(), grammar.resolves_to(listed, allowed)
  require every name in names { listed.has(name) }
  require grammar.can_use_each_named(names, allowed)

  claim grammar.uses_each_named(names, listed)
}

pub proof fn needs_are_as_given(
  grammar: Grammar,
  affixes: [Affix],
  classes: [Class],
  ids: [AffixId],
  names: [Text],
) {
  require grammar.is_made_from(affixes, classes), grammar.has_own_names()
  require grammar.are_named(ids, names)

  claim grammar.has_all_needed(ids) == meaning.has_what_it_needs(affixes, classes, names)

  prove every id, affix in affixes { ids.has(id) == names.has(affix.name) }
  prove every id in ids { grammar.has_needs_of(affixes, classes, id) }
}

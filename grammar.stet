// A language's affixes and classes, and which affixes may share a word.
import ./condition { Condition }
import ./meaning {
  any_covers, covers, has_stem, invites, is_first_given, is_for_entry, is_spelled_by_own_rules,
  is_step, may_share_a_word,
}
import ./membership { Membership }
import ./problem { Invalid }
import ./records { Affix, Class, NamedStem, Side }
import ./spelling { Change, Spelling }

part grammar/loading, grammar/needs, grammar/peeling, grammar/stems

// An affix's position in the grammar. A word's affixes are always listed and attached in this
// order.
pub type AffixId = Size

pub type Grammar {
  names: List<Text>,
  spellings: List<Spelling>,
  // The affixes that each affix's or class's name stands for.
  members: Map<Text, List<AffixId>>,
  // Has the pairs that combine, with the lower id first.
  pairs: Set<(AffixId, AffixId)>,
  // For each affix, those with a lower id that it combines with.
  inner_partners: List<List<AffixId>>,
  // For each affix, the others that it needs one of, or none of them if it can stand alone.
  needs: List<List<AffixId>>,
  // The affixes that are in any of those lists.
  needed: Set<AffixId> = Set(),
  // For each affix, the names of the stems that it asks for.
  asked_stems: List<List<Text>>,
  pub readonly membership: Membership = Membership([], []),
}
  claim every pair in @pairs { pair.0 < pair.1 }
  claim lists_inner_partners(@inner_partners, @pairs, @names.size)
  claim @spellings.size == @names.size and @needs.size == @names.size
  claim @asked_stems.size == @names.size
  claim every ids in @needs { is_ascending(ids) }
  claim every _, ids in @members {
    every id in ids { id < @names.size }
  }

// Returns the affixes that some names of affixes and classes stand for, in order and once each.
pub fn Grammar.resolve(self, names: [Text], subject: Str) -> List<AffixId> fails Invalid {
  claim if succeeds { @resolves_to(names, result) }
  claim succeeds == every name in names { @members.has(name) }

  var ids = List<AffixId>()
  for at, name in names {
    invariant every id: AffixId {
      ids.has(id) == any done in names[..at] { @stands_for(done, id) }
    }

    ids.extend(@members.get(name) else fail Invalid { subject, problem: :unknown_name(name) })
  }

  ids.sort()
  ids.dedup()
  ids
}

// Like `resolve`, for the affixes of one word, where a class or a repeat would make no sense.
pub fn Grammar.resolve_affixes(self, names: [Text], subject: Str) -> List<AffixId> fails Invalid {
  claim if succeeds { @resolves_to(names, result) }
  claim if @has_own_names() { succeeds == @are_distinct_affixes(names) }
  claim if @has_own_names() and succeeds { @picks(names, result) }

  for at, name in names {
    if @affix_named(name) is none { fail Invalid { subject, problem: :not_an_affix(name) } }
    if names[..at].has(name) { fail Invalid { subject, problem: :affix_repeated(name) } }
  }

  @resolve(names, subject)
}

// A class may have just one member too, but has a name of its own.
fn Grammar.affix_named(self, name: Str) -> AffixId? {
  if @members.get(name) is some([id]) and @names[id] == name { id } else { none }
}

pub fn Grammar.names_of(self, ids: [AffixId]) -> List<Text> {
  proved require @knows(ids)

  claim @are_named(ids, result)

  ids.map(id => @names[id])
}

// Whether one affix comes between the base and another, when a word has both.
pub fn Grammar.is_inside(self, inner: AffixId, outer: AffixId) -> Bool {
  proved require inner < @names.size and outer < @names.size

  claim result == (inner < outer and @side_of(inner) == @side_of(outer))

  inner < outer and @spellings[inner].side == @spellings[outer].side
}

// Whether the affixes are in order, and each combines with all of the others.
pub fn Grammar.is_combination(self, ids: [AffixId]) -> Bool {
  claim result == @all_combine(ids)

  every j in 0..ids.size {
    every i in 0..j { @pairs.has((ids[i], ids[j])) }
  }
}

// Returns every combination of the allowed affixes, which have to be in order. That includes the
// combination that has none.
pub fn Grammar.combinations(self, allowed: [AffixId]) -> List<List<AffixId>> {
  proved require is_ascending(allowed)

  claim every ids: List<AffixId> {
    if @all_combine(ids) and every id in ids { allowed.has(id) } { result.has(ids) }
  }

  claim result.all_distinct(ids => ids)

  var found: List<List<AffixId>> = [[]]
  for at, outer in allowed {
    invariant found.all_distinct(ids => ids)
    invariant every ids in found {
      every id in ids { allowed[..at].has(id) }
    }

    invariant every ids: List<AffixId> {
      if @all_combine(ids) and every id in ids { allowed[..at].has(id) } { found.has(ids) }
    }

    inner = found.filter(ids => ids.all(id => @pairs.has((id, outer))))
    longer = inner.map(ids => ids + [outer])
    prove every ids: List<AffixId> {
      if @all_combine(ids) and ids.has(outer) and every id in ids { allowed[..at + 1].has(id) } {
        longer.has(ids)
      }
    } by {
      spec rest = ids[..ids.size - 1]
      prove every id in ids { id <= outer }
      prove ids[ids.size - 1] == outer
      prove every id in rest { @pairs.has((id, outer)) }
      prove every id in rest { allowed[..at].has(id) }
      prove @all_combine(rest)
      prove found.has(rest)
      prove inner.has(rest)
      prove ids == rest + [outer]
    }

    prove inner.all_distinct(ids => ids)
    prove every i in 0..longer.size { longer[i][..longer[i].size - 1] == inner[i] }
    prove longer.all_distinct(ids => ids)
    prove every ids in longer { ids.has(outer) }
    prove every ids in found { not ids.has(outer) }
    found.append(longer)
  }

  found
}

// Returns the words that the affixes make of these spellings, once each.
pub fn Grammar.attach_to_each(
  self,
  spellings: [Text],
  ids: [AffixId],
  classes: [Text],
) -> List<Text> {
  proved require @knows(ids)

  claim every word: Text { result.has(word) == @makes(spellings, ids, classes, word) }
  claim result.all_distinct(word => word)

  var words = List<Text>()
  for spelling in spellings {
    if @attach_all(spelling, ids, classes) is some(word) { words.push_unique(word) }
  }

  words
}

// Attaches each affix in turn, for an entry that has these classes. Returns none if one of them has
// no rule that fits.
fn Grammar.attach_all(self, start: Str, ids: [AffixId], classes: [Text]) -> Text? {
  proved require @knows(ids)

  claim result == @attached(start, ids, classes)

  var word: Text = start
  for at, id in ids {
    invariant @attached(start, ids, classes) == @attached(word, ids[at..], classes)

    word = try @spellings[id].attach(word, classes)
  }

  word
}

// The claims are written in terms of these definitions, which are never compiled.

// Whether each affix's name stands for that affix alone, so no other affix or class has it.
pub spec fn Grammar.has_own_names(self) -> Bool {
  every id in 0..@names.size { @has_own_name(id) }
}

spec fn Grammar.has_own_name(self, id: Int) -> Bool {
  @names.get(id) is some(name)
    and @members.get(name) is some(ids)
    and ids.size == 1
    and ids[0] == id
}

pub spec fn Grammar.are_distinct_affixes(self, names: [Text]) -> Bool {
  names.all_distinct(name => name) and every name in names { @names.has(name) }
}

// Whether the ids are those of the affixes that have these names, in whatever order the names are.
pub spec fn Grammar.picks(self, names: [Text], ids: [AffixId]) -> Bool {
  @are_distinct_affixes(names)
    and is_ascending(ids)
    and every id: AffixId { ids.has(id) == (id < @names.size and names.has(@names[id])) }
}

pub spec fn have_same_names(a: [Text], b: [Text]) -> Bool {
  (every name in a { b.has(name) }) and every name in b { a.has(name) }
}

pub spec fn is_ascending(ids: [AffixId]) -> Bool {
  every j in 0..ids.size {
    every i in 0..j { ids[i] < ids[j] }
  }
}

pub spec fn Grammar.knows(self, ids: [AffixId]) -> Bool {
  every id in ids { id < @names.size }
}

pub spec fn Grammar.resolves_to(self, names: [Text], ids: [AffixId]) -> Bool {
  @knows(ids) and is_ascending(ids) and every id: AffixId {
    ids.has(id) == any name in names { @stands_for(name, id) }
  }
}

spec fn Grammar.stands_for(self, name: Str, id: AffixId) -> Bool {
  @members.get(name) is some(ids) and ids.has(id)
}

pub spec fn Grammar.all_combine(self, ids: [AffixId]) -> Bool {
  every j in 0..ids.size {
    every i in 0..j { @pairs.has((ids[i], ids[j])) }
  }
}

pub spec fn Grammar.are_named(self, ids: [AffixId], names: [Text]) -> Bool {
  names.size == ids.size and every at, id in ids { id < @names.size and @names[id] == names[at] }
}

pub spec fn Grammar.side_of(self, id: AffixId) -> Side? { @spellings.get(id)?.side }

pub spec fn Grammar.attached(self, start: Str, ids: [AffixId], classes: [Text]) -> Text? {
  if ids.size == 0 { return start }
  spelling = try @spellings.get(ids[0])
  @attached(try spelling.attach(start, classes), ids[1..], classes)
}

pub spec fn Grammar.makes(
  self,
  spellings: [Text],
  ids: [AffixId],
  classes: [Text],
  word: Str,
) -> Bool {
  any spelling in spellings { @attached(spelling, ids, classes) == word }
}

// A form has just the affixes that some names pick if, and only if, it has just those names.
pub proof fn names_tell_ids(
  grammar: Grammar,
  own: [AffixId],
  own_names: [Text],
  picked: [AffixId],
  names: [Text],
) {
  require grammar.has_own_names(), grammar.all_combine(own), grammar.are_named(own, own_names)
  require grammar.picks(names, picked)

  claim have_same_names(own_names, names) == (own == picked)

  if have_same_names(own_names, names) { same_members_sorted(own, picked, (a, b) => a < b) }
}

pub proof fn lists_resolve_together(
  grammar: Grammar,
  earlier: [Text],
  earlier_ids: [AffixId],
  later: [Text],
  later_ids: [AffixId],
  all: [AffixId],
) {
  require grammar.resolves_to(earlier, earlier_ids), grammar.resolves_to(later, later_ids)
  require is_ascending(all)
  require every id: AffixId { all.has(id) == (earlier_ids.has(id) or later_ids.has(id)) }

  claim grammar.resolves_to(earlier + later, all)
}

// Names that are all affixes' resolve to just those affixes.
pub proof fn names_resolve_to_their_ids(
  grammar: Grammar,
  names: [Text],
  resolved: [AffixId],
  own: [AffixId],
  own_names: [Text],
) {
  require grammar.has_own_names(), grammar.resolves_to(names, resolved)
  require grammar.all_combine(own), grammar.are_named(own, own_names)
  require have_same_names(own_names, names)

  claim own == resolved

  prove is_ascending(own)
  prove every id in resolved { own.has(id) }
}

// A rule is for an entry just when it has no classes, or the entry has one of them.
pub proof fn rules_are_for_their_classes(
  grammar: Grammar,
  affixes: [Affix],
  classes: [Class],
  listed: [Text],
  had: [Text],
) {
  require grammar.is_made_from(affixes, classes), grammar.membership.resolves_to(listed, had)

  claim every id, affix in affixes {
    every at, rule in affix.rules {
      grammar.spellings[id].changes[at].is_for(had) == is_for_entry(classes, rule, listed)
    }
  }
}

pub proof fn only_own_rules_are_used(
  grammar: Grammar,
  affixes: [Affix],
  classes: [Class],
  listed: [Text],
  had: [Text],
  start: Str,
  own: [AffixId],
  own_names: [Text],
  ids: [AffixId],
  names: [Text],
  word: Str,
) {
  require grammar.is_made_from(affixes, classes), grammar.membership.resolves_to(listed, had)
  require grammar.are_named(ids, names),
    every at, id in ids { own.has(id) == own_names.has(names[at]) }
  require grammar.attached(start, ids.filter(id => not own.has(id)), had) == word

  claim is_spelled_by_own_rules(affixes, classes, listed, start, own_names, names, word)

  decreases ids.size

  if ids.size == 0 { return }
  if own.has(ids[0]) {
    only_own_rules_are_used(
      grammar,
      affixes,
      classes,
      listed,
      had,
      start,
      own,
      own_names,
      ids[1..],
      names[1..],
      word,
    )
  } else {
    next = grammar.spellings[ids[0]].attach(start, had) else return
    prove is_step(affixes, classes, listed, start, names[0], next) by {
      rules_are_for_their_classes(grammar, affixes, classes, listed, had)
    }

    only_own_rules_are_used(
      grammar,
      affixes,
      classes,
      listed,
      had,
      next,
      own,
      own_names,
      ids[1..],
      names[1..],
      word,
    )
  }
}

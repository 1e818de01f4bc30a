// A language's affixes and classes, and which affixes may share a word.
import ./condition { Condition }
import ./meaning {
  any_covers, covers, invites, is_first_given, is_for_entry, is_spelled_by_own_rules, is_step,
  may_share_a_word,
}
import ./membership { Membership }
import ./problem { Invalid }
import ./records { Affix, Class, Side }
import ./spelling { Change, Spelling }

part grammar/peeling

// An affix's position in the grammar. A word's affixes are always listed and attached in this
// order.
pub type AffixId = Size

pub type Grammar {
  names: List<Text>,
  spellings: List<Spelling>,
  // The affixes that each affix's or class's name stands for.
  members: Map<Text, List<AffixId>>,
  // Has the pairs that combine, with the lower id first.
  pairs: Set<(AffixId, AffixId)>,
  // For each affix, those with a lower id that it combines with.
  inner_partners: List<List<AffixId>>,
  // For each affix, the others that it needs one of, or none of them if it can stand alone.
  needs: List<List<AffixId>>,
  // The affixes that are in any of those lists.
  needed: Set<AffixId> = Set(),
  // For each affix, the names of the stems that it asks for.
  asked_stems: List<List<Text>>,
  pub readonly membership: Membership = Membership([], []),
}
  claim every pair in @pairs { pair.0 < pair.1 }
  claim lists_inner_partners(@inner_partners, @pairs, @names.size)
  claim @spellings.size == @names.size and @needs.size == @names.size
  claim @asked_stems.size == @names.size
  claim every ids in @needs { is_ascending(ids) }
  claim every _, ids in @members {
    every id in ids { id < @names.size }
  }

pub fn Grammar.new(affixes: [Affix], classes: [Class] = []) -> Grammar fails Invalid {
  claim if succeeds {
    result.is_made_from(affixes, classes) and result.has_own_names() and result.uses_every_affix()
  }

  var grammar = Grammar {
    names: affixes.map(affix => affix.name),
    spellings: affixes.map(spelling_of),
    members: Map(),
    pairs: Set(),
    inner_partners: List.filled(affixes.size, []),
    needs: List.filled(affixes.size, []),
    asked_stems: affixes.map(affix => affix.stems),
  }

  grammar.define_affixes(affixes)
  grammar.define_classes(affixes, classes)
  var pairs = Set<(AffixId, AffixId)>()
  for id, affix in affixes {
    invariant grammar.has_affixes(affixes) and grammar.has_members(affixes, classes)
    invariant grammar.has_own_names()
    invariant every a: AffixId {
      every b: AffixId {
        pairs.has((a, b))
          == (a < b
            and ((a < id and invites(affixes, classes, a, b))
              or (b < id and invites(affixes, classes, b, a))))
      }
    }

    invariant every done in 0..id { grammar.has_needs_of(affixes, classes, done) }

    partners = grammar.resolve(affix.combines_with + affix.needs, affix.name)
    prove every other: AffixId { partners.has(other) == invites(affixes, classes, id, other) }
    add_pairs(edit pairs, id, partners)

    needed = grammar.resolve(affix.needs, affix.name).filter(other => other != id)
    if needed.is_empty() and not affix.needs.is_empty() {
      fail Invalid { subject: affix.name, problem: :need_never_met }
    }

    grammar.needed.extend(needed)
    grammar.needs[id] = needed
  }

  grammar.inner_partners = inner_partners_in(pairs, affixes.size)
  grammar.pairs = pairs
  grammar.membership = Membership(affixes, classes)
  for id, name in grammar.names { grammar.check_rules(name, grammar.spellings[id]) }
  grammar.check_needs()
  grammar
}

fn Grammar.define_affixes(edit self, affixes: [Affix]) {
  proved require @members.size == 0 and @has_affixes(affixes)

  claim if succeeds { @has_members(affixes, []) and @has_own_names() }
  claim identical(self, Grammar { ..old self, members: @members })

  for id, affix in affixes {
    invariant every done in 0..id { @has_own_name(done) }

    @define(affix.name, [id])
  }
}

fn Grammar.define_classes(edit self, affixes: [Affix], classes: [Class]) {
  proved require @has_members(affixes, []) and @has_own_names()

  claim if succeeds { @has_members(affixes, classes) and @has_own_names() }
  claim if succeeds { classes.all_distinct(class => class.name) }
  claim identical(self, Grammar { ..old self, members: @members })

  for at, class in classes {
    invariant @has_members(affixes, classes[..at]) and @has_own_names()

    @define(class.name, @resolve(class.members, class.name))
  }
}

fn add_pairs(edit pairs: Set<(AffixId, AffixId)>, id: AffixId, partners: [AffixId]) {
  claim every a: AffixId {
    every b: AffixId {
      pairs.has((a, b))
        == ((old pairs).has((a, b))
          or (a < b and ((a == id and partners.has(b)) or (b == id and partners.has(a)))))
    }
  }

  for other in partners {
    if other != id { pairs.add((min(id, other), max(id, other))) }
  }
}

fn inner_partners_in(pairs: Set<(AffixId, AffixId)>, affix_count: Size) -> List<List<AffixId>> {
  proved require every pair in pairs { pair.0 < pair.1 < affix_count }

  claim lists_inner_partners(result, pairs, affix_count)

  var partners: List<List<AffixId>> = List.filled(affix_count, [])
  for (inner, outer) in pairs { partners[outer].push(inner) }
  partners
}

// Each of these mistakes would leave out forms that the rules' author expects.
fn Grammar.check_rules(self, name: Str, spelling: Spelling) fails Invalid {
  claim if fails Invalid { problem: :rule_hidden(hidden, above), .. } {
    spelling.hides(@membership, above - 1, hidden - 1)
  }

  if spelling.changes.is_empty() { fail Invalid { subject: name, problem: :no_rules } }
  for change in spelling.changes {
    for class in change.classes {
      if not @members.has(class) or @affix_named(class) is not none {
        fail Invalid { subject: name, problem: :not_a_class(class) }
      }
    }
  }

  if spelling.first_hidden(@membership) is some((hidden, above)) {
    fail Invalid { subject: name, problem: :rule_hidden(hidden + 1, above + 1) }
  }
}

// What an affix needs may have needs of its own, and it has to combine with those too.
fn Grammar.check_needs(self) fails Invalid {
  claim if succeeds { @uses_every_affix() }

  all: List<AffixId> = List.filled_by(@names.size, id => id)
  for id, name in @names {
    if @with_needs_met([id], all) is none {
      fail Invalid { subject: name, problem: :needs_never_combine }
    }
  }
}

fn spelling_of(affix: Affix) -> Spelling {
  claim if succeeds { spells_as(result, affix) }

  changes = affix.rules.map(rule => {
    condition = Condition.parse(rule.condition) catch problem {
      fail Invalid { subject: affix.name, problem }
    }

    Change { strip: rule.strip, add: rule.add, condition, classes: rule.classes }
  })

  Spelling { side: affix.side, changes }
}

fn Grammar.define(edit self, name: Str, take members: List<AffixId>) {
  proved require @knows(members)

  if @members.has(name) {
    fail Invalid { subject: name, problem: :name_defined_twice(name) }
  }

  @members[name] = members
}

// Returns the affixes that some names of affixes and classes stand for, in order and once each.
pub fn Grammar.resolve(self, names: [Text], subject: Str) -> List<AffixId> fails Invalid {
  claim if succeeds { @resolves_to(names, result) }
  claim succeeds == every name in names { @members.has(name) }

  var ids = List<AffixId>()
  for at, name in names {
    invariant every id: AffixId {
      ids.has(id) == any done in names[..at] { @stands_for(done, id) }
    }

    ids.extend(@members.get(name) else fail Invalid { subject, problem: :unknown_name(name) })
  }

  ids.sort()
  ids.dedup()
  ids
}

// Like `resolve`, for the affixes of one word, where a class or a repeat would make no sense.
pub fn Grammar.resolve_affixes(self, names: [Text], subject: Str) -> List<AffixId> fails Invalid {
  claim if succeeds { @resolves_to(names, result) }
  claim if @has_own_names() { succeeds == @are_distinct_affixes(names) }
  claim if @has_own_names() and succeeds { @picks(names, result) }

  for at, name in names {
    if @affix_named(name) is none { fail Invalid { subject, problem: :not_an_affix(name) } }
    if names[..at].has(name) { fail Invalid { subject, problem: :affix_repeated(name) } }
  }

  @resolve(names, subject)
}

// A class may have just one member too, but has a name of its own.
fn Grammar.affix_named(self, name: Str) -> AffixId? {
  if @members.get(name) is some([id]) and @names[id] == name { id } else { none }
}

pub fn Grammar.names_of(self, ids: [AffixId]) -> List<Text> {
  proved require @knows(ids)

  claim @are_named(ids, result)

  ids.map(id => @names[id])
}

// Whether one affix comes between the base and another, when a word has both.
pub fn Grammar.is_inside(self, inner: AffixId, outer: AffixId) -> Bool {
  proved require inner < @names.size and outer < @names.size

  claim result == (inner < outer and @side_of(inner) == @side_of(outer))

  inner < outer and @spellings[inner].side == @spellings[outer].side
}

// Whether one of the affixes asks for this stem.
pub fn Grammar.asks_for(self, ids: [AffixId], stem_name: Text) -> Bool {
  proved require @knows(ids)

  ids.any(id => @asked_stems[id].has(stem_name))
}

// Returns the position of the stem that a word with these affixes takes, among the names of those
// that its entry gives. Only its innermost prefix and its innermost suffix ask, in their order.
pub fn Grammar.chosen_stem(self, ids: [AffixId], given: [Text]) -> Size? {
  proved require @knows(ids) and is_ascending(ids)

  claim (result is none) == every id in ids { not @finds_a_stem(ids, id, given) }
  claim if result is some(at) {
    at < given.size and every name: Text { @takes_stem(ids, given, name) == (name == given[at]) }
  }

  if given.is_empty() { return none }
  for count, id in ids {
    invariant every done in ids[..count] { not @finds_a_stem(ids, done, given) }

    if ids.any(inner => @is_inside(inner, id)) { continue }
    if first_given(@asked_stems[id], given) is some(at) { return at }
  }

  none
}

fn first_given(asked: [Text], given: [Text]) -> Size? {
  claim (result is none) == every name in asked { not given.has(name) }
  claim if result is some(at) {
    at < given.size
      and every name: Text { is_first_given(asked, given, name) == (name == given[at]) }
  }

  for name in asked {
    if given.find(name) is some(at) { return at }
  }

  none
}

// Whether the affixes are in order, and each combines with all of the others.
pub fn Grammar.is_combination(self, ids: [AffixId]) -> Bool {
  claim result == @all_combine(ids)

  every j in 0..ids.size {
    every i in 0..j { @pairs.has((ids[i], ids[j])) }
  }
}

// Whether each of the affixes that needs another has one.
pub fn Grammar.meets_needs(self, ids: [AffixId]) -> Bool {
  proved require @knows(ids)

  claim result == @has_all_needed(ids)

  @first_in_need(ids) is none
}

fn Grammar.first_in_need(self, ids: [AffixId]) -> AffixId? {
  proved require @knows(ids)

  claim if result is some(id) {
    ids.has(id) and not @has_all_needed(ids)
  } else {
    @has_all_needed(ids)
  }

  try ids.first_where(id => {
    not @needs[id].is_empty() and ids.all(one => position_in(@needs[id], one) is none)
  })
}

// Whether this affix meets some other's need.
pub fn Grammar.is_needed(self, id: AffixId) -> Bool { @needed.has(id) }

// Whether one of these is the name of an affix that needs another.
pub fn Grammar.names_any_with_needs(self, names: [Text]) -> Bool {
  proved require @has_own_names()

  claim result or @uses_each_named(names, names)

  names.any(name => @affix_named(name) is some(id) and not @needs[id].is_empty())
}

// Returns the first affix that's named here, and can't have what it needs among those that are
// allowed. One that's only in a class is let be, since the words that share a class differ in
// this.
pub fn Grammar.first_unusable(self, names: [Text], allowed: [AffixId]) -> Str? {
  proved require @has_own_names() and @knows(allowed) and is_ascending(allowed)

  claim if result is none { @completes_each_named(names, allowed) }

  for name in names {
    id = @affix_named(name) else continue
    if not @needs[id].is_empty() and @with_needs_met([id], allowed) is none { return name }
  }

  none
}

// Adds some of the spare affixes to these, so that they all combine and each has what it needs.
// Returns none if that can't be done.
pub fn Grammar.with_needs_met(self, ids: [AffixId], spare: [AffixId]) -> List<AffixId>? {
  proved require @knows(ids) and @knows(spare) and is_ascending(spare)

  claim if result is some(all) { @completes(all, ids, spare) }

  if not @is_combination(ids) { return none }

  // Narrowing the spare affixes takes a step for each of them, and most searches are over sooner.
  var quick_steps: Size = spare.size
  @search(ids, spare, edit quick_steps)
}

fn Grammar.search(
  self,
  ids: [AffixId],
  spare: [AffixId],
  edit quick_steps: Size,
) -> List<AffixId>? {
  proved require @knows(ids) and @knows(spare) and is_ascending(spare) and @all_combine(ids)

  claim if result is some(all) { @completes(all, ids, spare) }

  decreases spare.size

  needy = @first_in_need(ids) else return copy ids
  if quick_steps > 0 {
    quick_steps -= 1
  } else {
    partners = @possible_partners(ids, spare)

    // allow(deep-input): they can't be narrowed again until an affix has been added.
    if partners.size < spare.size { return @search(ids, partners, edit quick_steps) }
  }

  // Either list may be a large class, so this goes through the shorter one.
  choices = @needs[needy][..]
  shorter = if spare.size < choices.size { spare } else { choices }
  for needed in shorter {
    at = position_in(spare, needed) else continue
    if position_in(choices, needed) is none or not @combines_with(needed, ids) { continue }
    others = spare[..at] + spare[at + 1..]

    // allow(deep-input): each level adds an affix that combines with all of the word's others.
    if @search((ids + [needed]).sorted(), others, edit quick_steps) is some(all) { return all }
  }

  none
}

pub fn position_in(ids: [AffixId], id: AffixId) -> Size? {
  proved require is_ascending(ids)

  claim if result is some(at) { ids.get(at) == id } else { not ids.has(id) }

  at = ids.partition_point(one => one < id)
  if ids.get(at) == id { at } else { none }
}

fn Grammar.combines_with(self, other: AffixId, ids: [AffixId]) -> Bool {
  ids.all(id => @pairs.has((min(id, other), max(id, other))))
}

// Leaves out the spare affixes that don't combine with these, and then any that need those. Without
// this, every path along a chain of needs would be tried before a break at its end was found.
fn Grammar.possible_partners(self, ids: [AffixId], spare: [AffixId]) -> List<AffixId> {
  proved require @knows(spare)

  claim result.size <= spare.size and every id in result { spare.has(id) }
  claim if is_ascending(spare) { is_ascending(result) }

  var partners = spare.filter(other => @combines_with(other, ids))
  loop {
    invariant partners.size <= spare.size and every id in partners { spare.has(id) }
    invariant if is_ascending(spare) { is_ascending(partners) }
    decreases partners.size

    var at_hand = Set.of(partners)
    at_hand.extend(ids)
    kept = partners.filter(id => @needs[id].is_empty() or @needs[id].any(one => at_hand.has(one)))
    if kept.size == partners.size { return kept }
    partners = kept
  }
}

// Returns every combination of the allowed affixes, which have to be in order. That includes the
// combination that has none.
pub fn Grammar.combinations(self, allowed: [AffixId]) -> List<List<AffixId>> {
  proved require is_ascending(allowed)

  claim every ids: List<AffixId> {
    if @all_combine(ids) and every id in ids { allowed.has(id) } { result.has(ids) }
  }

  claim result.all_distinct(ids => ids)

  var found: List<List<AffixId>> = [[]]
  for at, outer in allowed {
    invariant found.all_distinct(ids => ids)
    invariant every ids in found {
      every id in ids { allowed[..at].has(id) }
    }

    invariant every ids: List<AffixId> {
      if @all_combine(ids) and every id in ids { allowed[..at].has(id) } { found.has(ids) }
    }

    inner = found.filter(ids => ids.all(id => @pairs.has((id, outer))))
    longer = inner.map(ids => ids + [outer])
    prove every ids: List<AffixId> {
      if @all_combine(ids) and ids.has(outer) and every id in ids { allowed[..at + 1].has(id) } {
        longer.has(ids)
      }
    } by {
      spec rest = ids[..ids.size - 1]
      prove every id in ids { id <= outer }
      prove ids[ids.size - 1] == outer
      prove every id in rest { @pairs.has((id, outer)) }
      prove every id in rest { allowed[..at].has(id) }
      prove @all_combine(rest)
      prove found.has(rest)
      prove inner.has(rest)
      prove ids == rest + [outer]
    }

    prove inner.all_distinct(ids => ids)
    prove every i in 0..longer.size { longer[i][..longer[i].size - 1] == inner[i] }
    prove longer.all_distinct(ids => ids)
    prove every ids in longer { ids.has(outer) }
    prove every ids in found { not ids.has(outer) }
    found.append(longer)
  }

  found
}

// Attaches each affix in turn, for an entry that has these classes. Returns none if one of them has
// no rule that fits.
pub fn Grammar.attach_all(self, stem: Str, ids: [AffixId], classes: [Text]) -> Text? {
  proved require @knows(ids)

  claim result == @attached(stem, ids, classes)

  var word: Text = stem
  for at, id in ids {
    invariant @attached(stem, ids, classes) == @attached(word, ids[at..], classes)

    word = try @spellings[id].attach(word, classes)
  }

  word
}

// The claims are written in terms of these definitions, which are never compiled.

// Whether the grammar has all that these affixes and classes say, and nothing else.
pub spec fn Grammar.is_made_from(self, affixes: [Affix], classes: [Class]) -> Bool {
  @has_affixes(affixes)
    and @has_members(affixes, classes)
    and @membership.is_made_from(affixes, classes)
    and (every id in 0..affixes.size { @has_needs_of(affixes, classes, id) })
    and every a: AffixId {
      every b: AffixId {
        @pairs.has((a, b)) == (a < b and may_share_a_word(affixes, classes, a, b))
      }
    }
}

spec fn Grammar.has_affixes(self, affixes: [Affix]) -> Bool {
  @names.size == affixes.size and @spellings.size == affixes.size and every id, affix in affixes {
    @names[id] == affix.name
      and spells_as(@spellings[id], affix)
      and @asked_stems[id] == affix.stems
  }
}

spec fn lists_inner_partners(
  partners: [List<AffixId>],
  pairs: Set<(AffixId, AffixId)>,
  affix_count: Int,
) -> Bool {
  partners.size == affix_count
    and are_below(partners, affix_count)
    and every pair in pairs { partners.get(pair.1) is some(ids) and ids.has(pair.0) }
}

spec fn are_below(lists: [List<Size>], limit: Int) -> Bool {
  every list in lists {
    every item in list { item < limit }
  }
}

spec fn spells_as(spelling: Spelling, affix: Affix) -> Bool {
  spelling.side == affix.side
    and spelling.changes.size == affix.rules.size
    and every at, rule in affix.rules {
      spelling.changes[at].strip == rule.strip
        and spelling.changes[at].add == rule.add
        and spelling.changes[at].classes == rule.classes
        and Condition.parse(rule.condition) returns condition
        and condition == spelling.changes[at].condition
    }
}

spec fn Grammar.has_members(self, affixes: [Affix], classes: [Class]) -> Bool {
  every name: Text {
    every id: AffixId { @stands_for(name, id) == covers(affixes, classes, name, id) }
  }
}

spec fn Grammar.has_needs_of(self, affixes: [Affix], classes: [Class], id: Int) -> Bool {
  @needs.get(id) is some(needed)
    and affixes.get(id) is some(affix)
    and (needed.size == 0) == (affix.needs.size == 0)
    and every other: AffixId {
      needed.has(other) == (other != id and any_covers(affixes, classes, affix.needs, other))
    }
}

// Whether each affix's name stands for that affix alone, so no other affix or class has it.
pub spec fn Grammar.has_own_names(self) -> Bool {
  every id in 0..@names.size { @has_own_name(id) }
}

spec fn Grammar.has_own_name(self, id: Int) -> Bool {
  @names.get(id) is some(name)
    and @members.get(name) is some(ids)
    and ids.size == 1
    and ids[0] == id
}

// Whether each affix is among some that all combine and have what they need.
pub spec fn Grammar.uses_every_affix(self) -> Bool {
  every id in 0..@names.size { @uses(id) }
}

spec fn Grammar.uses(self, id: Int) -> Bool {
  any ids: List<AffixId> { ids.has(id) and @all_combine(ids) and @has_all_needed(ids) }
}

// Whether each affix whose own name is here is among some that all combine and have what they need,
// out of those that the listed names stand for.
pub spec fn Grammar.uses_each_named(self, names: [Text], listed: [Text]) -> Bool {
  every id, name in @names {
    if names.has(name) { @uses_among(id, listed) }
  }
}

// The same, out of the affixes that are allowed.
pub spec fn Grammar.completes_each_named(self, names: [Text], allowed: [AffixId]) -> Bool {
  every id, name in @names {
    if names.has(name) {
      any all: List<AffixId> { @completes(all, [id], allowed) }
    }
  }
}

spec fn Grammar.uses_among(self, id: Int, names: [Text]) -> Bool {
  any ids: List<AffixId> {
    ids.has(id) and @all_combine(ids) and @has_all_needed(ids) and every one in ids {
      any name in names { @stands_for(name, one) }
    }
  }
}

pub spec fn Grammar.are_distinct_affixes(self, names: [Text]) -> Bool {
  names.all_distinct(name => name) and every name in names { @names.has(name) }
}

// Whether the ids are those of the affixes that have these names, in whatever order the names are.
pub spec fn Grammar.picks(self, names: [Text], ids: [AffixId]) -> Bool {
  @are_distinct_affixes(names)
    and is_ascending(ids)
    and every id: AffixId { ids.has(id) == (id < @names.size and names.has(@names[id])) }
}

pub spec fn have_same_names(a: [Text], b: [Text]) -> Bool {
  (every name in a { b.has(name) }) and every name in b { a.has(name) }
}

pub spec fn is_ascending(ids: [AffixId]) -> Bool {
  every j in 0..ids.size {
    every i in 0..j { ids[i] < ids[j] }
  }
}

pub spec fn Grammar.knows(self, ids: [AffixId]) -> Bool {
  every id in ids { id < @names.size }
}

pub spec fn Grammar.resolves_to(self, names: [Text], ids: [AffixId]) -> Bool {
  @knows(ids) and is_ascending(ids) and every id: AffixId {
    ids.has(id) == any name in names { @stands_for(name, id) }
  }
}

spec fn Grammar.stands_for(self, name: Str, id: AffixId) -> Bool {
  @members.get(name) is some(ids) and ids.has(id)
}

pub spec fn Grammar.all_combine(self, ids: [AffixId]) -> Bool {
  every j in 0..ids.size {
    every i in 0..j { @pairs.has((ids[i], ids[j])) }
  }
}

pub spec fn Grammar.has_all_needed(self, ids: [AffixId]) -> Bool {
  every id in ids {
    @needs.get(id) is some(needed) and (needed.size == 0 or any other in needed { ids.has(other) })
  }
}

// Whether `all` has these affixes and only spare ones besides, and a word may have just those.
pub spec fn Grammar.completes(self, all: [AffixId], ids: [AffixId], spare: [AffixId]) -> Bool {
  @all_combine(all)
    and @has_all_needed(all)
    and (every id in ids { all.has(id) })
    and every id in all { ids.has(id) or spare.has(id) }
}

pub spec fn Grammar.are_named(self, ids: [AffixId], names: [Text]) -> Bool {
  names.size == ids.size and every at, id in ids { id < @names.size and @names[id] == names[at] }
}

pub spec fn Grammar.side_of(self, id: AffixId) -> Side? { @spellings.get(id)?.side }

// Whether the affix is the word's innermost on its side, and asks for one of the given stems.
pub spec fn Grammar.finds_a_stem(self, ids: [AffixId], id: AffixId, given: [Text]) -> Bool {
  (every inner in ids { inner >= id or @side_of(inner) != @side_of(id) })
    and @asked_stems.get(id) is some(asked)
    and any name in asked { given.has(name) }
}

// Whether this is the stem that's taken by the first of a word's affixes to find one.
pub spec fn Grammar.takes_stem(self, ids: [AffixId], given: [Text], name: Str) -> Bool {
  any id in ids {
    @finds_a_stem(ids, id, given)
      and (every other in ids { other >= id or not @finds_a_stem(ids, other, given) })
      and @asked_stems.get(id) is some(asked)
      and is_first_given(asked, given, name)
  }
}

pub spec fn Grammar.attached(self, stem: Str, ids: [AffixId], classes: [Text]) -> Text? {
  if ids.size == 0 { return stem }
  spelling = try @spellings.get(ids[0])
  @attached(try spelling.attach(stem, classes), ids[1..], classes)
}

// A form has just the affixes that some names pick if, and only if, it has just those names.
pub proof fn names_tell_ids(
  grammar: Grammar,
  own: [AffixId],
  own_names: [Text],
  picked: [AffixId],
  names: [Text],
) {
  require grammar.has_own_names(), grammar.all_combine(own), grammar.are_named(own, own_names)
  require grammar.picks(names, picked)

  claim have_same_names(own_names, names) == (own == picked)

  if have_same_names(own_names, names) { same_members_sorted(own, picked, (a, b) => a < b) }
}

pub proof fn lists_resolve_together(
  grammar: Grammar,
  earlier: [Text],
  earlier_ids: [AffixId],
  later: [Text],
  later_ids: [AffixId],
  all: [AffixId],
) {
  require grammar.resolves_to(earlier, earlier_ids), grammar.resolves_to(later, later_ids)
  require is_ascending(all)
  require every id: AffixId { all.has(id) == (earlier_ids.has(id) or later_ids.has(id)) }

  claim grammar.resolves_to(earlier + later, all)
}

// An affix that can be used among some names can still be used when more are listed.
pub proof fn named_affixes_are_used(
  grammar: Grammar,
  names: [Text],
  listed: [Text],
  allowed: [AffixId],
) {
  require grammar.has_own_names(), grammar.resolves_to(listed, allowed)
  require every name in names { listed.has(name) }
  require grammar.uses_each_named(names, names) or grammar.completes_each_named(names, allowed)

  claim grammar.uses_each_named(names, listed)
}

pub proof fn needs_are_as_given(
  grammar: Grammar,
  affixes: [Affix],
  classes: [Class],
  ids: [AffixId],
  names: [Text],
) {
  require grammar.is_made_from(affixes, classes), grammar.has_own_names()
  require grammar.are_named(ids, names)

  claim grammar.has_all_needed(ids) == meaning.has_what_it_needs(affixes, classes, names)

  prove every id, affix in affixes { ids.has(id) == names.has(affix.name) }
  prove every id in ids { grammar.has_needs_of(affixes, classes, id) }
}

// Names that are all affixes' resolve to just those affixes.
pub proof fn names_resolve_to_their_ids(
  grammar: Grammar,
  names: [Text],
  resolved: [AffixId],
  own: [AffixId],
  own_names: [Text],
) {
  require grammar.has_own_names(), grammar.resolves_to(names, resolved)
  require grammar.all_combine(own), grammar.are_named(own, own_names)
  require have_same_names(own_names, names)

  claim own == resolved

  prove is_ascending(own)
  prove every id in resolved { own.has(id) }
}

// A rule is for an entry just when it has no classes, or the entry has one of them.
pub proof fn rules_are_for_their_classes(
  grammar: Grammar,
  affixes: [Affix],
  classes: [Class],
  listed: [Text],
  had: [Text],
) {
  require grammar.is_made_from(affixes, classes), grammar.membership.resolves_to(listed, had)

  claim every id, affix in affixes {
    every at, rule in affix.rules {
      grammar.spellings[id].changes[at].is_for(had) == is_for_entry(classes, rule, listed)
    }
  }
}

pub proof fn only_own_rules_are_used(
  grammar: Grammar,
  affixes: [Affix],
  classes: [Class],
  listed: [Text],
  had: [Text],
  stem: Str,
  own: [AffixId],
  own_names: [Text],
  ids: [AffixId],
  names: [Text],
  word: Str,
) {
  require grammar.is_made_from(affixes, classes), grammar.membership.resolves_to(listed, had)
  require grammar.are_named(ids, names),
    every at, id in ids { own.has(id) == own_names.has(names[at]) }
  require grammar.attached(stem, ids.filter(id => not own.has(id)), had) == word

  claim is_spelled_by_own_rules(affixes, classes, listed, stem, own_names, names, word)

  decreases ids.size

  if ids.size == 0 { return }
  if own.has(ids[0]) {
    only_own_rules_are_used(
      grammar,
      affixes,
      classes,
      listed,
      had,
      stem,
      own,
      own_names,
      ids[1..],
      names[1..],
      word,
    )
  } else {
    next = grammar.spellings[ids[0]].attach(stem, had) else return
    prove is_step(affixes, classes, listed, stem, names[0], next) by {
      rules_are_for_their_classes(grammar, affixes, classes, listed, had)
    }

    only_own_rules_are_used(
      grammar,
      affixes,
      classes,
      listed,
      had,
      next,
      own,
      own_names,
      ids[1..],
      names[1..],
      word,
    )
  }
}

pub proof fn stems_are_asked_for_as_given(
  grammar: Grammar,
  affixes: [Affix],
  classes: [Class],
  ids: [AffixId],
  names: [Text],
  given: [Text],
) {
  require grammar.is_made_from(affixes, classes), grammar.has_own_names()
  require grammar.are_named(ids, names)

  claim every id in 0..affixes.size {
    meaning.finds_a_stem(affixes, names, given, id)
      == (ids.has(id) and grammar.finds_a_stem(ids, id, given))
  }

  claim every name: Text {
    meaning.takes_stem(affixes, names, given, name) == grammar.takes_stem(ids, given, name)
  }

  prove every id, affix in affixes { ids.has(id) == names.has(affix.name) }
}

// Builds a grammar from the user's affixes and classes, and refuses their mistakes.
part of grammar

// A refusal that's about one of an affix's rules, which are numbered from 1.
pub data InvalidRule { invalid: Invalid, rule_number: Int }

pub fn Grammar.new(affixes: [Affix], classes: [Class] = []) -> Grammar fails Invalid | InvalidRule {
  claim if succeeds {
    result.is_made_from(affixes, classes) and result.has_own_names() and result.uses_every_affix()
  }

  var grammar = Grammar {
    names: affixes.map(affix => affix.name),
    spellings: affixes.map(spelling_of),
    members: Map(),
    pairs: Set(),
    inner_partners: List.filled(affixes.size, []),
    needs: List.filled(affixes.size, []),
    asked_stems: affixes.map(affix => affix.stems),
  }

  grammar.define_affixes(affixes)
  grammar.define_classes(affixes, classes)
  var pairs = Set<(AffixId, AffixId)>()
  for id, affix in affixes {
    invariant grammar.has_affixes(affixes) and grammar.has_members(affixes, classes)
    invariant grammar.has_own_names()
    invariant every a: AffixId {
      every b: AffixId {
        pairs.has((a, b))
          == (a < b
            and ((a < id and invites(affixes, classes, a, b))
              or (b < id and invites(affixes, classes, b, a))))
      }
    }

    invariant every done in 0..id { grammar.has_needs_of(affixes, classes, done) }

    partners = grammar.resolve(affix.combines_with + affix.needs, affix.name)
    prove every other: AffixId { partners.has(other) == invites(affixes, classes, id, other) }
    add_pairs(edit pairs, id, partners)

    needed = grammar.resolve(affix.needs, affix.name).filter(other => other != id)
    if needed.is_empty() and not affix.needs.is_empty() {
      fail Invalid { subject: affix.name, problem: :need_never_met }
    }

    grammar.needed.extend(needed)
    grammar.needs[id] = needed
  }

  grammar.inner_partners = inner_partners_in(pairs, affixes.size)
  grammar.pairs = pairs
  grammar.membership = Membership(affixes, classes)
  for id, name in grammar.names { grammar.check_rules(name, grammar.spellings[id]) }
  grammar.check_needs()
  grammar
}

fn spelling_of(affix: Affix) -> Spelling {
  claim if succeeds { spells_as(result, affix) }

  changes = affix.rules.map(rule => {
    condition = Condition.parse(rule.condition) catch problem {
      fail Invalid { subject: affix.name, problem }
    }

    Change { strip: rule.strip, add: rule.add, condition, classes: rule.classes }
  })

  Spelling { side: affix.side, changes }
}

fn Grammar.define_affixes(edit self, affixes: [Affix]) {
  proved require @members.size == 0 and @has_affixes(affixes)

  claim if succeeds { @has_members(affixes, []) and @has_own_names() }
  claim identical(self, Grammar { ..old self, members: @members })

  for id, affix in affixes {
    invariant every done in 0..id { @has_own_name(done) }

    @define(affix.name, [id])
  }
}

fn Grammar.define_classes(edit self, affixes: [Affix], classes: [Class]) {
  proved require @has_members(affixes, []) and @has_own_names()

  claim if succeeds { @has_members(affixes, classes) and @has_own_names() }
  claim if succeeds { classes.all_distinct(class => class.name) }
  claim identical(self, Grammar { ..old self, members: @members })

  for at, class in classes {
    invariant @has_members(affixes, classes[..at]) and @has_own_names()

    @define(class.name, @resolve(class.members, class.name))
  }
}

fn Grammar.define(edit self, name: Str, take members: List<AffixId>) {
  proved require @knows(members)

  if @members.has(name) {
    fail Invalid { subject: name, problem: :name_defined_twice(name) }
  }

  @members[name] = members
}

fn add_pairs(edit pairs: Set<(AffixId, AffixId)>, id: AffixId, partners: [AffixId]) {
  claim every a: AffixId {
    every b: AffixId {
      pairs.has((a, b))
        == ((old pairs).has((a, b))
          or (a < b and ((a == id and partners.has(b)) or (b == id and partners.has(a)))))
    }
  }

  for other in partners {
    if other != id { pairs.add((min(id, other), max(id, other))) }
  }
}

fn inner_partners_in(pairs: Set<(AffixId, AffixId)>, affix_count: Size) -> List<List<AffixId>> {
  proved require every pair in pairs { pair.0 < pair.1 < affix_count }

  claim lists_inner_partners(result, pairs, affix_count)

  var partners: List<List<AffixId>> = List.filled(affix_count, [])
  for (inner, outer) in pairs { partners[outer].push(inner) }
  partners
}

// Each of these mistakes would leave out forms that the rules' author expects.
fn Grammar.check_rules(self, name: Str, spelling: Spelling) fails Invalid | InvalidRule {
  claim if fails InvalidRule { invalid: Invalid { problem: :rule_hidden(hidden, above), .. }, .. } {
    spelling.hides(@membership, above - 1, hidden - 1)
  }

  claim if fails Invalid { problem, .. } { problem is :no_rules }

  if spelling.changes.is_empty() { fail Invalid { subject: name, problem: :no_rules } }
  for at, change in spelling.changes {
    for class in change.classes {
      if not @members.has(class) or @affix_named(class) is not none {
        invalid = Invalid { subject: name, problem: :not_a_class(class) }
        fail InvalidRule { invalid, rule_number: at + 1 }
      }
    }
  }

  if spelling.first_hidden(@membership) is some((hidden, above)) {
    invalid = Invalid { subject: name, problem: :rule_hidden(hidden + 1, above + 1) }
    fail InvalidRule { invalid, rule_number: hidden + 1 }
  }
}

// What an affix needs may have needs of its own, and it has to combine with those too.
fn Grammar.check_needs(self) fails Invalid {
  claim if succeeds { @uses_every_affix() }

  all: List<AffixId> = List.filled_by(@names.size, id => id)
  for id, name in @names {
    if @with_needs_met([id], all) is none {
      fail Invalid { subject: name, problem: :needs_never_combine }
    }
  }
}

// The claims are written in terms of these definitions, which are never compiled.

// Whether the grammar has all that these affixes and classes say, and nothing else.
pub spec fn Grammar.is_made_from(self, affixes: [Affix], classes: [Class]) -> Bool {
  @has_affixes(affixes)
    and @has_members(affixes, classes)
    and @membership.is_made_from(affixes, classes)
    and (every id in 0..affixes.size { @has_needs_of(affixes, classes, id) })
    and every a: AffixId {
      every b: AffixId {
        @pairs.has((a, b)) == (a < b and may_share_a_word(affixes, classes, a, b))
      }
    }
}

spec fn Grammar.has_affixes(self, affixes: [Affix]) -> Bool {
  @names.size == affixes.size and @spellings.size == affixes.size and every id, affix in affixes {
    @names[id] == affix.name
      and spells_as(@spellings[id], affix)
      and @asked_stems[id] == affix.stems
  }
}

spec fn spells_as(spelling: Spelling, affix: Affix) -> Bool {
  spelling.side == affix.side
    and spelling.changes.size == affix.rules.size
    and every at, rule in affix.rules {
      spelling.changes[at].strip == rule.strip
        and spelling.changes[at].add == rule.add
        and spelling.changes[at].classes == rule.classes
        and Condition.parse(rule.condition) returns condition
        and condition == spelling.changes[at].condition
    }
}

spec fn Grammar.has_members(self, affixes: [Affix], classes: [Class]) -> Bool {
  every name: Text {
    every id: AffixId { @stands_for(name, id) == covers(affixes, classes, name, id) }
  }
}

spec fn Grammar.has_needs_of(self, affixes: [Affix], classes: [Class], id: Int) -> Bool {
  @needs.get(id) is some(needed)
    and affixes.get(id) is some(affix)
    and (needed.size == 0) == (affix.needs.size == 0)
    and every other: AffixId {
      needed.has(other) == (other != id and any_covers(affixes, classes, affix.needs, other))
    }
}

spec fn lists_inner_partners(
  partners: [List<AffixId>],
  pairs: Set<(AffixId, AffixId)>,
  affix_count: Int,
) -> Bool {
  partners.size == affix_count
    and are_below(partners, affix_count)
    and every pair in pairs { partners.get(pair.1) is some(ids) and ids.has(pair.0) }
}

spec fn are_below(lists: [List<Size>], limit: Int) -> Bool {
  every list in lists {
    every item in list { item < limit }
  }
}

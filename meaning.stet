// What the user's affixes and classes say, with no mention of how they're loaded. The claims are
// written in terms of these definitions, which are never compiled.
import ./records { Affix, Class, NamedStem, Rule, Side }

// Whether a name is that of the affix at `id`, or of a class that has it at any depth.
pub spec fn covers(affixes: [Affix], classes: [Class], name: Str, id: Int) -> Bool {
  decreases classes.size

  if classes.size == 0 { return 0 <= id < affixes.size and affixes[id].name == name }
  last = classes[classes.size - 1]
  earlier = classes[..classes.size - 1]
  if last.name == name {
    any member in last.members { covers(affixes, earlier, member, id) }
  } else {
    covers(affixes, earlier, name, id)
  }
}

pub spec fn any_covers(affixes: [Affix], classes: [Class], names: [Text], id: Int) -> Bool {
  any name in names { covers(affixes, classes, name, id) }
}

// Whether a name is that of this class, or of a class that names it at any depth.
pub spec fn gives_class(classes: [Class], name: Str, class: Str) -> Bool {
  decreases classes.size

  if classes.size == 0 { return false }
  last = classes[classes.size - 1]
  earlier = classes[..classes.size - 1]
  if last.name == name {
    name == class or any member in last.members { gives_class(earlier, member, class) }
  } else {
    gives_class(earlier, name, class)
  }
}

pub spec fn has_rule_for(affixes: [Affix], class: Str) -> Bool {
  any affix in affixes {
    any rule in affix.rules { rule.classes.has(class) }
  }
}

// Whether the affix at `id` has the other in its `with` or its `needs`.
pub spec fn invites(affixes: [Affix], classes: [Class], id: Int, other: Int) -> Bool {
  0 <= id < affixes.size
    and (any_covers(affixes, classes, affixes[id].combines_with, other)
      or any_covers(affixes, classes, affixes[id].needs, other))
}

pub spec fn may_share_a_word(affixes: [Affix], classes: [Class], a: Int, b: Int) -> Bool {
  invites(affixes, classes, a, b) or invites(affixes, classes, b, a)
}

// Whether each of a word's affixes that has a `needs` is joined by another that it names there.
pub spec fn has_what_it_needs(affixes: [Affix], classes: [Class], names: [Text]) -> Bool {
  every id, affix in affixes {
    if names.has(affix.name) and affix.needs.size > 0 {
      any other, needed in affixes {
        other != id and names.has(needed.name) and any_covers(affixes, classes, affix.needs, other)
      }
    }
  }
}

pub spec fn has_stem(given: [NamedStem], name: Str) -> Bool {
  any stem in given { stem.name == name }
}

// Whether this is the first of the stems that an affix asks for that an entry gives.
pub spec fn is_first_given(asked: [Text], given: [NamedStem], name: Str) -> Bool {
  has_stem(given, name) and any at, one in asked {
    one == name and every earlier in asked[..at] { not has_stem(given, earlier) }
  }
}

// Whether a rule is for an entry that lists these names.
pub spec fn is_for_entry(classes: [Class], rule: Rule, listed: [Text]) -> Bool {
  rule.classes.size == 0 or any class in rule.classes {
    any name in listed { gives_class(classes, name, class) }
  }
}

// Whether the named affixes lead from `start` to a word, each by one of its rules that's for an
// entry which lists these names. Those that `start` already includes are passed over.
pub spec fn is_spelled_by_own_rules(
  affixes: [Affix],
  classes: [Class],
  listed: [Text],
  start: Str,
  included: [Text],
  names: [Text],
  word: Str,
) -> Bool {
  decreases names.size

  if names.size == 0 { return start == word }
  if included.has(names[0]) {
    return is_spelled_by_own_rules(affixes, classes, listed, start, included, names[1..], word)
  }

  any next: Text {
    is_step(affixes, classes, listed, start, names[0], next)
      and is_spelled_by_own_rules(affixes, classes, listed, next, included, names[1..], word)
  }
}

pub spec fn is_step(
  affixes: [Affix],
  classes: [Class],
  listed: [Text],
  start: Str,
  name: Str,
  next: Str,
) -> Bool {
  any affix in affixes {
    affix.name == name and any rule in affix.rules {
      is_for_entry(classes, rule, listed) and differ_by(affix.side, rule, start, next)
    }
  }
}

spec fn differ_by(side: Side, rule: Rule, start: Str, word: Str) -> Bool {
  match side {
    :prefix => start.strip_prefix(rule.strip) is some(rest) and word.strip_prefix(rule.add) == rest
    :suffix => start.strip_suffix(rule.strip) is some(rest) and word.strip_suffix(rule.add) == rest
  }
}

// Whether the affix at `id` is the innermost of the named ones on its side, and asks for a stem
// that the entry gives.
pub spec fn finds_a_stem(affixes: [Affix], names: [Text], given: [NamedStem], id: Int) -> Bool {
  affixes.get(id) is some(affix)
    and names.has(affix.name)
    and (every inner in 0..id {
      not names.has(affixes[inner].name) or affixes[inner].side != affix.side
    })
    and any name in affix.stems { has_stem(given, name) }
}

// Whether a word with the named affixes takes this stem, if no irregular form underlies it.
pub spec fn takes_stem(affixes: [Affix], names: [Text], given: [NamedStem], name: Str) -> Bool {
  any id, affix in affixes {
    finds_a_stem(affixes, names, given, id)
      and (every earlier in 0..id { not finds_a_stem(affixes, names, given, earlier) })
      and is_first_given(affix.stems, given, name)
  }
}

// What the user's affixes and classes say, with no mention of how they're loaded. The claims are
// written in terms of these definitions, which are never compiled.
import ./grammar { Affix, Class }

// Whether a name is that of the affix at `id`, or of a class that has it at any depth.
pub spec fn covers(affixes: [Affix], classes: [Class], name: Str, id: Int) -> Bool {
  decreases classes.size

  if classes.size == 0 { return 0 <= id < affixes.size and affixes[id].name == name }
  last = classes[classes.size - 1]
  earlier = classes[..classes.size - 1]
  if last.name == name {
    any member in last.members { covers(affixes, earlier, member, id) }
  } else {
    covers(affixes, earlier, name, id)
  }
}

pub spec fn any_covers(affixes: [Affix], classes: [Class], names: [Text], id: Int) -> Bool {
  any name in names { covers(affixes, classes, name, id) }
}

// Whether a name is that of this class, or of a class that names it at any depth.
pub spec fn gives_class(classes: [Class], name: Str, class: Str) -> Bool {
  decreases classes.size

  if classes.size == 0 { return false }
  last = classes[classes.size - 1]
  earlier = classes[..classes.size - 1]
  if last.name == name {
    name == class or any member in last.members { gives_class(earlier, member, class) }
  } else {
    gives_class(earlier, name, class)
  }
}

pub spec fn has_rule_for(affixes: [Affix], class: Str) -> Bool {
  any affix in affixes {
    any rule in affix.rules { rule.classes.has(class) }
  }
}

// Whether the affix at `id` has the other in its `with` or its `needs`.
pub spec fn invites(affixes: [Affix], classes: [Class], id: Int, other: Int) -> Bool {
  0 <= id < affixes.size
    and (any_covers(affixes, classes, affixes[id].combines_with, other)
      or any_covers(affixes, classes, affixes[id].needs, other))
}

pub spec fn may_share_a_word(affixes: [Affix], classes: [Class], a: Int, b: Int) -> Bool {
  invites(affixes, classes, a, b) or invites(affixes, classes, b, a)
}

// Whether each of a word's affixes that has a `needs` is joined by another that it names there.
pub spec fn has_what_it_needs(affixes: [Affix], classes: [Class], names: [Text]) -> Bool {
  every id, affix in affixes {
    if names.has(affix.name) and affix.needs.size > 0 {
      any other, needed in affixes {
        other != id and names.has(needed.name) and any_covers(affixes, classes, affix.needs, other)
      }
    }
  }
}

// Whether this is the first of the stems that an affix asks for that an entry gives.
pub spec fn is_first_given(asked: [Text], given: [Text], name: Str) -> Bool {
  given.has(name) and any at, one in asked {
    one == name and every earlier in asked[..at] { not given.has(earlier) }
  }
}

// Which classes an entry has, given the names that it lists.
import ./records { Affix, Class }
import ./meaning { gives_class, has_rule_for }

// Only keeps the classes that some rule is for, so that the others cost an entry nothing.
pub type Membership {
  // The classes that an entry gets by listing each name, if it gets any.
  given_by: Map<Text, List<Text>> = Map(),
}
  // Whatever gives a class gives all that the class gives.
  claim every _, classes in @given_by {
    every class in classes {
      every further: Text {
        if lists(@given_by, class, further) { classes.has(further) }
      }
    }
  }

pub fn Membership.new(affixes: [Affix], classes: [Class]) -> Membership {
  proved require classes.all_distinct(class => class.name)

  claim result.is_made_from(affixes, classes)

  wanted = Set.of(affixes.flat_map(affix => affix.rules.flat_map(rule => rule.classes)))
  prove every class: Text { wanted.has(class) == has_rule_for(affixes, class) }

  var membership = Membership {}
  for at, class in classes {
    // A class only names those above it, so one pass reaches every depth.
    invariant membership.is_made_from(affixes, classes[..at])

    proof only_classes_give(classes[..at], class.name)
    membership.define(class, wanted.has(class.name))
  }

  membership
}

fn Membership.define(edit self, class: Class, is_wanted: Bool) {
  proved require every other: Text {
    not @gives(class.name, other) and not @gives(other, class.name)
  }

  claim every name: Text {
    every other: Text {
      @gives(name, other)
        == if name == class.name {
          (is_wanted and other == name)
            or any member in class.members { (old self).gives(member, other) }
        } else {
          (old self).gives(name, other)
        }
    }
  }

  var given = @classes_of(class.members)
  if is_wanted { given.push(class.name) }
  if not given.is_empty() { @given_by[class.name] = given }
}

// Returns the classes of an entry that lists these names, once each.
pub fn Membership.classes_of(self, names: [Text]) -> List<Text> {
  claim @resolves_to(names, result)

  var classes = List<Text>()
  for at, name in names {
    invariant @resolves_to(names[..at], classes)

    if @given_by.get(name) is some(given) { classes.extend(given) }
  }

  classes.sort()
  classes.dedup()
  classes
}

// Whether every entry that has one of these classes has one of the others.
pub fn Membership.implies(self, classes: [Text], others: [Text]) -> Bool {
  claim every names: List<Text> {
    if result and @gives_any(names, classes) { @gives_any(names, others) }
  }

  classes.all(class => @given_by.get(class) is some(given) and given.any(one => others.has(one)))
}

// The claims are written in terms of these definitions, which are never compiled.

pub spec fn Membership.is_made_from(self, affixes: [Affix], classes: [Class]) -> Bool {
  every name: Text {
    every class: Text {
      @gives(name, class) == (gives_class(classes, name, class) and has_rule_for(affixes, class))
    }
  }
}

pub spec fn Membership.resolves_to(self, names: [Text], classes: [Text]) -> Bool {
  every class: Text {
    classes.has(class) == any name in names { @gives(name, class) }
  }
}

// Whether an entry that lists these names has one of these classes.
pub spec fn Membership.gives_any(self, names: [Text], classes: [Text]) -> Bool {
  any class in classes {
    any name in names { @gives(name, class) }
  }
}

spec fn Membership.gives(self, name: Str, class: Str) -> Bool { lists(@given_by, name, class) }

spec fn lists(given_by: Map<Text, List<Text>>, name: Str, class: Str) -> Bool {
  given_by.get(name) is some(classes) and classes.has(class)
}

proof fn only_classes_give(classes: [Class], name: Str) {
  require every class in classes { class.name != name }

  claim every other: Text {
    not gives_class(classes, name, other) and not gives_class(classes, other, name)
  }

  decreases classes.size

  if classes.size > 0 { only_classes_give(classes[..classes.size - 1], name) }
}

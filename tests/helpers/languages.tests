// Made-up languages. They have two letters, so their words collide all the time.
import affixes { Affix, Class, Entry, Irregular, NamedStem, Rule, Side }
import random
import ./model {
  Language, expanded, hides, is_for_as_many, names, partners, unusable_affixes, unusable_names,
}

pub const pieces: List<Text> = ["", "", "a", "é", "aé", "éé"]
pub const bases: List<Text> = ["a", "é", "aa", "aé", "éa", "aéé"]
pub const class_names: List<Text> = ["X", "Y", "Z"]
const stem_names: List<Text> = ["u", "p", "X"]

pub fn pick(edit rng: random.Rng, choices: [Text]) -> Text { choices[rng.below(choices.size)] }

// Keeps each name with a chance of `quarters` in four.
fn some_of(edit rng: random.Rng, all: [Text], quarters: Int) -> List<Text> {
  all.filter(_ => rng.below(4) < quarters)
}

// A class may be empty, and may have the classes before it as members.
fn made_up_classes(edit rng: random.Rng) -> List<Class> {
  List.filled_by(class_names.size, at => Class {
    name: class_names[at],
    members: some_of(edit rng, class_names[..at], 2) + some_of(edit rng, names, 1),
  })
}

fn made_up_rule(edit rng: random.Rng) -> Rule {
  Rule {
    strip: pick(edit rng, pieces[..4]),
    add: pick(edit rng, pieces[1..]),
    condition: pick(edit rng, ["", "", "", "a", "[^a]", ".é"]),
  }
}

// A hidden rule would be refused, which hiding.tests checks.
fn without_hidden(drawn: [Rule], side: Side, classes: [Class]) -> List<Rule> {
  var rules = List<Rule>()
  for rule in drawn {
    is_hidden = rules.any(above => {
      is_for_as_many(above, rule, classes) and hides(above, rule, side == :prefix)
    })

    if not is_hidden { rules.push(rule) }
  }

  rules
}

fn made_up_affix(edit rng: random.Rng, name: Str, classes: [Class]) -> Affix {
  drawn = List.filled_by(1 + rng.below(3), _ => made_up_rule(edit rng))
  side: Side = if rng.below(3) == 0 { :prefix } else { :suffix }
  rules = without_hidden(drawn, side, classes)

  // An affix can need a class that it's in, as long as the class has another member.
  others = (names + class_names).filter(other => expanded([other], classes).any(one => one != name))
  needs = some_of(edit rng, others, if rng.below(4) == 0 { 2 } else { 0 })
  combines_with = some_of(edit rng, names, 2) + some_of(edit rng, class_names, 1)
  Affix { name, side, rules, combines_with, needs }
}

fn made_up_entry(edit rng: random.Rng, sense: Str, classes: [Class]) -> Entry {
  allowed = some_of(edit rng, names, 2) + some_of(edit rng, class_names, 2)
  var irregulars = List<Irregular>()
  for _ in 0..rng.below(4) {
    replaced = some_of(edit rng, expanded(allowed, classes), 1)
    if replaced.is_empty() or irregulars.any(other => other.affixes == replaced) { continue }
    forms = List.filled_by(rng.below(3), _ => pick(edit rng, bases))
    irregulars.push(Irregular { affixes: replaced, forms })
  }

  Entry { word: pick(edit rng, bases), sense, classes: allowed, irregulars }
}

pub fn made_up_language(seed: u32) -> Language {
  var rng = random.new(seed)
  classes = made_up_classes(edit rng)
  Language {
    affixes: names.map(name => made_up_affix(edit rng, name, classes)),
    classes,
    entries: List.filled_by(4, number => made_up_entry(edit rng, "{number}", classes)),
  }
}

// Most of its affixes need one or two others and combine with few, so that needs form chains.
pub fn needy_language(seed: u32) -> Language {
  var language = made_up_language(seed), rng = random.new(seed)
  for edit affix in language.affixes {
    others = names.filter(name => name != affix.name)
    affix.needs = List.filled_by(rng.below(3), _ => pick(edit rng, others))
    affix.combines_with = some_of(edit rng, others, 1)
  }

  language
}

// Many of its rules are for some classes, and most of its affixes ask for stems.
pub fn inflecting_language(seed: u32) -> Language {
  var language = made_up_language(seed), rng = random.new(seed)
  for edit affix in language.affixes {
    drawn = List.filled_by(1 + rng.below(4), _ => {
      Rule { ..made_up_rule(edit rng), classes: some_of(edit rng, class_names, 1) }
    })

    affix.rules = without_hidden(drawn, affix.side, language.classes)
    affix.stems = some_of(edit rng, stem_names, 2)
    rng.shuffle(edit affix.stems)
  }

  for edit entry in language.entries {
    var given = some_of(edit rng, stem_names, 2)
    if rng.below(8) == 0 { given.push(pick(edit rng, stem_names)) }
    rng.shuffle(edit given)
    entry.stems = given.map(name => {
      NamedStem { name, spellings: List.filled_by(rng.below(3), _ => pick(edit rng, bases)) }
    })
  }

  language
}

// Its entries share two words and two senses, and often give forms for what an earlier one allows.
pub fn repeating_language(given: Language, seed: u32) -> Language {
  var language = mended(given), rng = random.new(seed)
  language.entries = List.filled_by(16, number => {
    sense = pick(edit rng, ["", "1"])
    drawn = made_up_entry(edit rng, sense, given.classes)
    var irregulars = drawn.irregulars
    if rng.below(8) == 0 { irregulars.extend(drawn.irregulars.first_items(1)) }

    Entry {
      word: pick(edit rng, bases[..2]),
      sense,
      classes: some_of(edit rng, drawn.classes, 2),
      irregulars,
      stems: given.entries[number % given.entries.size].stems.filter(_ => rng.below(2) == 0),
    }
  })

  language
}

// The same language, except that an unusable affix only combines with what it needed.
pub fn mended(language: Language) -> Language {
  unusable = unusable_affixes(language)
  usable = language.affixes.map(affix => {
    if not unusable.has(affix.name) { return affix }
    Affix { ..affix, combines_with: partners(affix), needs: [] }
  })

  Language { ..language, affixes: usable }
}

// Gives each entry that names an affix it can't have a twin, which gets the same through classes.
pub fn with_twins(language: Language) -> Language {
  twins = language.entries
    .filter(entry => not unusable_names(entry, language).is_empty())
    .map(entry => Entry {
      ..entry,
      sense: "{entry.sense} twin",
      classes: entry.classes.map(name => if names.has(name) { "just_{name}" } else { name }),
    })

  Language {
    ..language,
    classes: language.classes + names.map(name => Class { name: "just_{name}", members: [name] }),
    entries: language.entries + twins,
  }
}

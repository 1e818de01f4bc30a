// A slow model of the spec, which tries every set of affixes on every entry. It shares no code with
// the package, so that one slip can't change both.
import affixes { Affix, Class, Entry, Form, Irregular, Rule, Side }

pub data Language { affixes: List<Affix>, classes: List<Class>, entries: List<Entry> }

// Every made-up language has these affixes, in this order.
pub const names: List<Text> = ["p", "q", "r", "s", "t"]

// Some names, and the affixes and classes that they name at any depth.
fn reached(given: [Text], classes: [Class]) -> List<Text> {
  var all = Set.of(given)
  for class in reverse classes {
    if all.has(class.name) { all.extend(class.members) }
  }

  all.keys()
}

// The names of the affixes that some affixes and classes stand for.
pub fn expanded(given: [Text], classes: [Class]) -> List<Text> {
  all = reached(given, classes)
  names.filter(name => all.has(name))
}

// The same language, with each class written out as its affixes. An entry lists all the classes
// that it has too. The rest of the model takes this.
pub fn without_classes(language: Language) -> Language {
  Language {
    affixes: language.affixes.map(affix => Affix {
      ..affix,
      combines_with: expanded(affix.combines_with, language.classes),
      needs: expanded(affix.needs, language.classes).filter(name => name != affix.name),
    }),
    classes: [],
    entries: language.entries.map(entry => {
      Entry { ..entry, classes: reached(entry.classes, language.classes) }
    }),
  }
}

pub fn subsets(all: [Affix]) -> List<List<Affix>> {
  List.filled_by(1 << all.size, bits => {
    var chosen = List<Affix>()
    for at, affix in all {
      if ((bits >> at) & 1) == 1 { chosen.push(affix) }
    }

    chosen
  })
}

fn with_rule(stem: Str, rule: Rule, is_prefix: Bool) -> Text? {
  rest = try if is_prefix { stem.strip_prefix(rule.strip) } else { stem.strip_suffix(rule.strip) }
  letters = rest.char_list()
  near = if is_prefix { letters.first_items(1) } else { letters.last_items(1) }
  near_two = if is_prefix { letters.first_items(2) } else { letters.last_items(2) }
  fits = match rule.condition {
    "a" => near == ['a']
    "[^a]" => near is [letter] and letter != 'a'
    ".é" => near_two is [_, 'é']
    else => true
  }

  word = if is_prefix { "{rule.add}{rest}" } else { "{rest}{rule.add}" }
  if fits and word != "" { word } else { none }
}

// No rule looks further than three letters into a word, and z stands for all other letters.
pub fn hides(above: Rule, below: Rule, is_prefix: Bool) -> Bool {
  letters: List<Text> = ["a", "é", "z", ""]
  letters[..3].all(first => letters.all(second => letters.all(third => {
    word = first + second + third
    with_rule(word, below, is_prefix) is none or with_rule(word, above, is_prefix) is not none
  })))
}

fn is_for(rule: Rule, had: [Text]) -> Bool {
  rule.classes.is_empty() or rule.classes.any(class => had.has(class))
}

pub fn is_for_as_many(above: Rule, below: Rule, classes: [Class]) -> Bool {
  if below.classes.is_empty() { return above.classes.is_empty() }
  below.classes.all(class => is_for(above, reached([class], classes)))
}

pub fn with_affixes(stem: Str, chosen: [Affix], had: [Text]) -> Text? {
  var word: Text = stem
  for affix in chosen {
    made = affix.rules
      .filter(rule => is_for(rule, had))
      .filter_map(rule => with_rule(word, rule, affix.side == :prefix))

    word = try made.first()
  }

  word
}

pub fn partners(affix: Affix) -> List<Text> { affix.combines_with + affix.needs }

fn is_needy(affix: Affix, chosen: [Affix]) -> Bool {
  affix.needs.size > 0 and not chosen.any(other => affix.needs.has(other.name))
}

fn all_combine(chosen: [Affix]) -> Bool {
  chosen.all(a => chosen.all(b => {
    a.name == b.name or partners(a).has(b.name) or partners(b).has(a.name)
  }))
}

fn makes_a_word(chosen: [Affix]) -> Bool {
  all_combine(chosen) and not chosen.any(affix => is_needy(affix, chosen))
}

fn takes(entry: Entry, chosen: [Affix]) -> Bool {
  chosen.all(affix => entry.classes.has(affix.name)) and makes_a_word(chosen)
}

// The irregular forms whose affixes are the innermost prefixes and the innermost suffixes.
fn innermost_irregulars(entry: Entry, chosen: [Affix]) -> List<Irregular> {
  entry.irregulars.filter(irregular => {
    counts = Side.all.map(side => {
      on_side = chosen.filter(affix => affix.side == side)
      on_side.find_where(affix => not irregular.affixes.has(affix.name)) else on_side.size
    })

    counts.sum() == irregular.affixes.size
  })
}

// The irregular form that includes all the others that apply.
fn overriding(irregulars: [Irregular]) -> Irregular? {
  try irregulars.first_where(one => {
    irregulars.all(other => other.affixes.all(name => one.affixes.has(name)))
  })
}

// The spellings of the stem that a word takes, or else its base word.
fn stem_or_base(entry: Entry, chosen: [Affix]) -> List<Text> {
  innermost = chosen.filter(affix => {
    chosen.first_where(other => other.side == affix.side)?.name == affix.name
  })

  found = innermost
    .flat_map(affix => affix.stems)
    .flat_map(name => entry.stems.filter(stem => stem.name == name))

  if found.first() is some(stem) { stem.spellings } else { [entry.word] }
}

pub fn model_forms(entry: Entry, chosen: [Affix]) -> List<Form> {
  if not takes(entry, chosen) { return [] }
  start = overriding(innermost_irregulars(entry, chosen))
    else Irregular { affixes: [], forms: stem_or_base(entry, chosen) }

  rest = chosen.filter(affix => not start.affixes.has(affix.name))
  Set.of(start.forms.filter_map(form => with_affixes(form, rest, entry.classes))).map(word => Form {
    word,
    base: entry.word,
    sense: entry.sense,
    affixes: chosen.map(affix => affix.name),
    is_irregular: not start.affixes.is_empty(),
  })
}

// The rules have to be refused if there's an affix that no word could have.
pub fn unusable_affixes(language: Language) -> List<Text> {
  words = subsets(without_classes(language).affixes).filter(makes_a_word)
  names.filter(name => not words.any(chosen => chosen.any(affix => affix.name == name)))
}

fn has_form_for_each_two(irregulars: [Irregular]) -> Bool {
  irregulars.all(a => irregulars.all(b => {
    irregulars.any(both => Set.of(both.affixes) == Set.of(a.affixes + b.affixes))
  }))
}

// An entry has to be refused if one of its irregular forms applies to none of its words, or if two
// apply to the same word and there's no form for just the affixes of both.
fn is_sound(entry: Entry, all: [Affix]) -> Bool {
  by_word = subsets(all)
    .filter(chosen => takes(entry, chosen))
    .map(chosen => innermost_irregulars(entry, chosen))

  entry.irregulars.all(one => by_word.any(applying => applying.has(one)))
    and by_word.all(has_form_for_each_two)
}

// An entry has to be refused if it lists an affix by its own name, and none of its words has that.
pub fn unusable_names(entry: Entry, language: Language) -> List<Text> {
  allowed = Entry { ..entry, classes: expanded(entry.classes, language.classes) }
  words = subsets(without_classes(language).affixes).filter(chosen => takes(allowed, chosen))
  entry.classes.filter(name => {
    names.has(name) and not words.any(chosen => chosen.any(affix => affix.name == name))
  })
}

pub fn has_sound_irregulars(entry: Entry, language: Language) -> Bool {
  allowed = Entry { ..entry, classes: expanded(entry.classes, language.classes) }
  is_sound(allowed, without_classes(language).affixes)
}

// An entry has to be refused if it gives a stem twice, or one that none of its affixes asks for.
pub fn has_sound_stems(entry: Entry, language: Language) -> Bool {
  allowed = expanded(entry.classes, language.classes)
  asked = language.affixes.filter(affix => allowed.has(affix.name)).flat_map(affix => affix.stems)
  given = entry.stems.map(stem => stem.name)
  given.all(name => asked.has(name)) and Set.of(given).size == given.size
}

pub fn sound_entries(language: Language) -> List<Entry> {
  language.entries.filter(entry => {
    has_sound_irregulars(entry, language)
      and has_sound_stems(entry, language)
      and unusable_names(entry, language).is_empty()
  })
}

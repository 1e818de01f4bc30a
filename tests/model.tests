// Compares the package with a slow model of the spec, which tries every set of affixes on every
// entry. The languages are made up and have two letters, so their words collide all the time.
import affixes {
  Affix, BadLine, Class, Dictionary, Entry, Form, Invalid, Irregular, NamedStem, Rule,
}
import random
import unicode

data Language { affixes: List<Affix>, classes: List<Class>, entries: List<Entry> }

const pieces: List<Text> = ["", "", "a", "é", "aé", "éé"]
const bases: List<Text> = ["a", "é", "aa", "aé", "éa", "aéé"]
const names: List<Text> = ["p", "q", "r", "s", "t"]
const class_names: List<Text> = ["X", "Y", "Z"]
const stem_names: List<Text> = ["u", "p", "X"]

fn pick(edit rng: random.Rng, choices: [Text]) -> Text { choices[rng.below(choices.size)] }

// Keeps each name with a chance of `quarters` in four.
fn some_of(edit rng: random.Rng, all: [Text], quarters: Int) -> List<Text> {
  all.filter(_ => rng.below(4) < quarters)
}

// A class may be empty, and may have the classes before it as members.
fn made_up_classes(edit rng: random.Rng) -> List<Class> {
  List.filled_by(class_names.size, at => Class {
    name: class_names[at],
    members: some_of(edit rng, class_names[..at], 2) + some_of(edit rng, names, 1),
  })
}

// Some names, and the affixes and classes that they name at any depth.
fn reached(given: [Text], classes: [Class]) -> List<Text> {
  var all = Set.of(given)
  for class in reverse classes {
    if all.has(class.name) { all.extend(class.members) }
  }

  all.keys()
}

// The names of the affixes that some affixes and classes stand for.
fn expanded(given: [Text], classes: [Class]) -> List<Text> {
  all = reached(given, classes)
  names.filter(name => all.has(name))
}

fn made_up_rule(edit rng: random.Rng) -> Rule {
  Rule {
    strip: pick(edit rng, pieces[..4]),
    add: pick(edit rng, pieces[1..]),
    condition: pick(edit rng, ["", "", "", "a", "[^a]", ".é"]),
  }
}

// A hidden rule would be refused, which hiding.tests checks.
fn without_hidden(drawn: [Rule], side: affixes.Side, classes: [Class]) -> List<Rule> {
  var rules = List<Rule>()
  for rule in drawn {
    is_hidden = rules.any(above => {
      is_for_as_many(above, rule, classes) and hides(above, rule, side == :prefix)
    })

    if not is_hidden { rules.push(rule) }
  }

  rules
}

fn made_up_affix(edit rng: random.Rng, name: Str, classes: [Class]) -> Affix {
  drawn = List.filled_by(1 + rng.below(3), _ => made_up_rule(edit rng))
  side: affixes.Side = if rng.below(3) == 0 { :prefix } else { :suffix }
  rules = without_hidden(drawn, side, classes)

  // An affix can need a class that it's in, as long as the class has another member.
  others = (names + class_names).filter(other => expanded([other], classes).any(one => one != name))
  needs = some_of(edit rng, others, if rng.below(4) == 0 { 2 } else { 0 })
  combines_with = some_of(edit rng, names, 2) + some_of(edit rng, class_names, 1)
  Affix { name, side, rules, combines_with, needs }
}

fn made_up_entry(edit rng: random.Rng, sense: Str, classes: [Class]) -> Entry {
  allowed = some_of(edit rng, names, 2) + some_of(edit rng, class_names, 2)
  var irregulars = List<Irregular>()
  for _ in 0..rng.below(4) {
    replaced = some_of(edit rng, expanded(allowed, classes), 1)
    if replaced.is_empty() or irregulars.any(other => other.affixes == replaced) { continue }
    forms = List.filled_by(rng.below(3), _ => pick(edit rng, bases))
    irregulars.push(Irregular { affixes: replaced, forms })
  }

  Entry { word: pick(edit rng, bases), sense, classes: allowed, irregulars }
}

fn made_up_language(seed: u32) -> Language {
  var rng = random.new(seed)
  classes = made_up_classes(edit rng)
  Language {
    affixes: names.map(name => made_up_affix(edit rng, name, classes)),
    classes,
    entries: List.filled_by(4, number => made_up_entry(edit rng, "{number}", classes)),
  }
}

// Most of its affixes need one or two others and combine with few, so that needs form chains.
fn needy_language(seed: u32) -> Language {
  var language = made_up_language(seed), rng = random.new(seed)
  for edit affix in language.affixes {
    others = names.filter(name => name != affix.name)
    affix.needs = List.filled_by(rng.below(3), _ => pick(edit rng, others))
    affix.combines_with = some_of(edit rng, others, 1)
  }

  language
}

// Many of its rules are for some classes, and most of its affixes ask for stems.
fn inflecting_language(seed: u32) -> Language {
  var language = made_up_language(seed), rng = random.new(seed)
  for edit affix in language.affixes {
    drawn = List.filled_by(1 + rng.below(4), _ => {
      Rule { ..made_up_rule(edit rng), classes: some_of(edit rng, class_names, 1) }
    })

    affix.rules = without_hidden(drawn, affix.side, language.classes)
    affix.stems = some_of(edit rng, stem_names, 2)
    rng.shuffle(edit affix.stems)
  }

  for edit entry in language.entries {
    var given = some_of(edit rng, stem_names, 2)
    if rng.below(8) == 0 { given.push(pick(edit rng, stem_names)) }
    rng.shuffle(edit given)
    entry.stems = given.map(name => {
      NamedStem { name, spellings: List.filled_by(rng.below(3), _ => pick(edit rng, bases)) }
    })
  }

  language
}

// The same language, with each class written out as its affixes. An entry lists all the classes
// that it has too. The rest of the model takes this.
fn without_classes(language: Language) -> Language {
  Language {
    affixes: language.affixes.map(affix => Affix {
      ..affix,
      combines_with: expanded(affix.combines_with, language.classes),
      needs: expanded(affix.needs, language.classes).filter(name => name != affix.name),
    }),
    classes: [],
    entries: language.entries.map(entry => {
      Entry { ..entry, classes: reached(entry.classes, language.classes) }
    }),
  }
}

fn subsets(all: [Affix]) -> List<List<Affix>> {
  List.filled_by(1 << all.size, bits => {
    var chosen = List<Affix>()
    for at, affix in all {
      if ((bits >> at) & 1) == 1 { chosen.push(affix) }
    }

    chosen
  })
}

fn with_rule(stem: Str, rule: Rule, is_prefix: Bool) -> Text? {
  rest = try if is_prefix { stem.strip_prefix(rule.strip) } else { stem.strip_suffix(rule.strip) }
  letters = rest.char_list()
  near = if is_prefix { letters.first_items(1) } else { letters.last_items(1) }
  near_two = if is_prefix { letters.first_items(2) } else { letters.last_items(2) }
  fits = match rule.condition {
    "a" => near == ['a']
    "[^a]" => near is [letter] and letter != 'a'
    ".é" => near_two is [_, 'é']
    else => true
  }

  word = if is_prefix { "{rule.add}{rest}" } else { "{rest}{rule.add}" }
  if fits and word != "" { word } else { none }
}

// No rule looks further than three letters into a word, and z stands for all other letters.
fn hides(above: Rule, below: Rule, is_prefix: Bool) -> Bool {
  letters: List<Text> = ["a", "é", "z", ""]
  letters[..3].all(first => letters.all(second => letters.all(third => {
    word = first + second + third
    with_rule(word, below, is_prefix) is none or with_rule(word, above, is_prefix) is not none
  })))
}

fn is_for(rule: Rule, had: [Text]) -> Bool {
  rule.classes.is_empty() or rule.classes.any(class => had.has(class))
}

fn is_for_as_many(above: Rule, below: Rule, classes: [Class]) -> Bool {
  if below.classes.is_empty() { return above.classes.is_empty() }
  below.classes.all(class => is_for(above, reached([class], classes)))
}

fn with_affixes(stem: Str, chosen: [Affix], had: [Text]) -> Text? {
  var word: Text = stem
  for affix in chosen {
    made = affix.rules
      .filter(rule => is_for(rule, had))
      .filter_map(rule => with_rule(word, rule, affix.side == :prefix))

    word = try made.first()
  }

  word
}

fn partners(affix: Affix) -> List<Text> { affix.combines_with + affix.needs }

fn is_needy(affix: Affix, chosen: [Affix]) -> Bool {
  affix.needs.size > 0 and not chosen.any(other => affix.needs.has(other.name))
}

fn all_combine(chosen: [Affix]) -> Bool {
  chosen.all(a => chosen.all(b => {
    a.name == b.name or partners(a).has(b.name) or partners(b).has(a.name)
  }))
}

// The irregular forms whose affixes are the innermost prefixes and the innermost suffixes.
fn innermost_irregulars(entry: Entry, chosen: [Affix]) -> List<Irregular> {
  entry.irregulars.filter(irregular => {
    counts = affixes.Side.all.map(side => {
      on_side = chosen.filter(affix => affix.side == side)
      on_side.find_where(affix => not irregular.affixes.has(affix.name)) else on_side.size
    })

    counts.sum() == irregular.affixes.size
  })
}

// The irregular form that includes all the others that apply.
fn overriding(irregulars: [Irregular]) -> Irregular? {
  try irregulars.first_where(one => {
    irregulars.all(other => other.affixes.all(name => one.affixes.has(name)))
  })
}

fn makes_a_word(chosen: [Affix]) -> Bool {
  all_combine(chosen) and not chosen.any(affix => is_needy(affix, chosen))
}

// The rules have to be refused if there's an affix that no word could have.
fn unusable_affixes(language: Language) -> List<Text> {
  words = subsets(without_classes(language).affixes).filter(makes_a_word)
  names.filter(name => not words.any(chosen => chosen.any(affix => affix.name == name)))
}

// The same language, except that an unusable affix only combines with what it needed.
fn mended(language: Language) -> Language {
  unusable = unusable_affixes(language)
  usable = language.affixes.map(affix => {
    if not unusable.has(affix.name) { return affix }
    Affix { ..affix, combines_with: partners(affix), needs: [] }
  })

  Language { ..language, affixes: usable }
}

fn takes(entry: Entry, chosen: [Affix]) -> Bool {
  chosen.all(affix => entry.classes.has(affix.name)) and makes_a_word(chosen)
}

fn has_form_for_each_two(irregulars: [Irregular]) -> Bool {
  irregulars.all(a => irregulars.all(b => {
    irregulars.any(both => Set.of(both.affixes) == Set.of(a.affixes + b.affixes))
  }))
}

// An entry has to be refused if one of its irregular forms applies to none of its words, or if two
// apply to the same word and there's no form for just the affixes of both.
fn is_sound(entry: Entry, all: [Affix]) -> Bool {
  by_word = subsets(all)
    .filter(chosen => takes(entry, chosen))
    .map(chosen => innermost_irregulars(entry, chosen))

  entry.irregulars.all(one => by_word.any(applying => applying.has(one)))
    and by_word.all(has_form_for_each_two)
}

// The spellings of the stem that a word takes, or else its base word.
fn stem_or_base(entry: Entry, chosen: [Affix]) -> List<Text> {
  innermost = chosen.filter(affix => {
    chosen.first_where(other => other.side == affix.side)?.name == affix.name
  })

  found = innermost
    .flat_map(affix => affix.stems)
    .flat_map(name => entry.stems.filter(stem => stem.name == name))

  if found.first() is some(stem) { stem.spellings } else { [entry.word] }
}

fn model_forms(entry: Entry, chosen: [Affix]) -> List<Form> {
  if not takes(entry, chosen) { return [] }
  start = overriding(innermost_irregulars(entry, chosen))
    else Irregular { affixes: [], forms: stem_or_base(entry, chosen) }

  rest = chosen.filter(affix => not start.affixes.has(affix.name))
  Set.of(start.forms.filter_map(form => with_affixes(form, rest, entry.classes))).map(word => Form {
    word,
    base: entry.word,
    sense: entry.sense,
    affixes: chosen.map(affix => affix.name),
    is_irregular: not start.affixes.is_empty(),
  })
}

fn in_any_order(forms: [Form]) -> List<Text> {
  forms.map(form => "{form} {form.is_irregular}").sorted()
}

// An entry has to be refused if it lists an affix by its own name, and none of its words has that.
fn unusable_names(entry: Entry, language: Language) -> List<Text> {
  allowed = Entry { ..entry, classes: expanded(entry.classes, language.classes) }
  words = subsets(without_classes(language).affixes).filter(chosen => takes(allowed, chosen))
  entry.classes.filter(name => {
    names.has(name) and not words.any(chosen => chosen.any(affix => affix.name == name))
  })
}

fn has_sound_irregulars(entry: Entry, language: Language) -> Bool {
  allowed = Entry { ..entry, classes: expanded(entry.classes, language.classes) }
  is_sound(allowed, without_classes(language).affixes)
}

// An entry has to be refused if it gives a stem twice, or one that none of its affixes asks for.
fn has_sound_stems(entry: Entry, language: Language) -> Bool {
  allowed = expanded(entry.classes, language.classes)
  asked = language.affixes.filter(affix => allowed.has(affix.name)).flat_map(affix => affix.stems)
  given = entry.stems.map(stem => stem.name)
  given.all(name => asked.has(name)) and Set.of(given).size == given.size
}

fn sound_entries(language: Language) -> List<Entry> {
  language.entries.filter(entry => {
    has_sound_irregulars(entry, language)
      and has_sound_stems(entry, language)
      and unusable_names(entry, language).is_empty()
  })
}

// Gives each entry that names an affix it can't have a twin, which gets the same through classes.
fn with_twins(language: Language) -> Language {
  twins = language.entries
    .filter(entry => not unusable_names(entry, language).is_empty())
    .map(entry => Entry {
      ..entry,
      sense: "{entry.sense} twin",
      classes: entry.classes.map(name => if names.has(name) { "just_{name}" } else { name }),
    })

  Language {
    ..language,
    classes: language.classes + names.map(name => Class { name: "just_{name}", members: [name] }),
    entries: language.entries + twins,
  }
}

// The dictionary has to have the language's sound entries, and no others.
fn expect_agreement(dictionary: Dictionary, given: Language) {
  language = without_classes(Language { ..given, entries: sound_entries(given) })
  entries = language.entries

  // The words to analyze include those that would be forms if nothing were forbidden.
  var forms = List<Form>(), words = Set.of(pieces)
  for chosen in subsets(language.affixes) {
    made = entries.flat_map(entry => model_forms(entry, chosen))
    forms.extend(made)
    for base in bases {
      expect in_any_order(dictionary.inflect(base, chosen.reversed().map(affix => affix.name)))
        == in_any_order(made.filter(form => form.base == base))

      words.extend(
        [with_affixes(base, chosen, []), with_affixes(base, chosen, class_names)].filter_map(
          word => word
        )
      )
    }
  }

  for base in bases {
    generated = dictionary.generate(base)
    expect in_any_order(generated) == in_any_order(forms.filter(form => form.base == base))
    if generated.first() is some(first) { expect first.word == base and first.affixes.is_empty() }
  }

  words.extend(forms.map(form => form.word))
  for word in words {
    analyses = dictionary.analyze(word)
    expected = forms.filter(form => form.word == word)
    expect in_any_order(analyses) == in_any_order(expected)
    expect analyses.map(form => form.affixes.size).is_sorted()
    expect dictionary.base_words(word) == Set.of(analyses.map(form => form.base)).keys()
  }
}

test "rules are refused just when they have an affix that no word could have" (seed: u32) {
  language = each(made_up_language(seed), needy_language(seed))
  unusable = unusable_affixes(language)
  _ = Dictionary(language.affixes, language.classes) catch Invalid(invalid) {
    expect unusable.first() == invalid.subject
    return
  }

  expect unusable.is_empty()
}

test "a dictionary that's built from records agrees with the model" (seed: u32) {
  language = with_twins(
    mended(each(made_up_language(seed), needy_language(seed), inflecting_language(seed)))
  )
  var dictionary = Dictionary(language.affixes, language.classes)
  sound = sound_entries(language)
  for entry in language.entries {
    if sound.has(entry) {
      dictionary.add(entry)
    } else if has_sound_irregulars(entry, language) and has_sound_stems(entry, language) {
      name = unusable_names(entry, language)[0]
      expect dictionary.add(entry) fails Invalid { problem: :affix_never_used(name), .. }
    } else {
      expect dictionary.add(entry) fails Invalid { .. }
    }
  }

  expect_agreement(dictionary, language)
}

// The rest writes a language as the two texts, in any of the layouts that the formats allow.

fn gap(edit rng: random.Rng) -> Text { pick(edit rng, [" ", " ", "  ", "\t", "\u{a0}"]) }

fn padded(edit rng: random.Rng, mark: Str) -> Text {
  pick(edit rng, ["", " "]) + mark + pick(edit rng, ["", " "])
}

fn rule_line(edit rng: random.Rng, rule: Rule, side: affixes.Side) -> Text {
  var words = List<Text>()
  if rule.strip != "" { words.push("-{rule.strip}") }
  if rule.add != "" or rule.strip == "" or rng.below(2) == 0 { words.push("+{rule.add}") }
  if rule.condition != "" {
    words.append([if side == :prefix { "before" } else { "after" }, rule.condition])
  }

  if rule.classes.size > 0 { words.append(["for"] + rule.classes) }
  words.join(gap(edit rng))
}

fn affix_line(edit rng: random.Rng, affix: Affix) -> Text {
  // The names can share one `with`, or have one each.
  var clauses = affix.combines_with.chunks(1 + rng.below(4))
    .map(some_names => { "with {some_names.join(gap(edit rng))}" })

  if affix.needs.size > 0 { clauses.push("needs {affix.needs.join(gap(edit rng))}") }
  rng.shuffle(edit clauses)

  // The stems' names have to keep their order.
  var place = 0
  for some_names in affix.stems.chunks(1 + rng.below(3)) {
    place += rng.below(clauses.size - place + 1)
    clauses.insert(place, "on{gap(edit rng)}{some_names.join(gap(edit rng))}")
    place += 1
  }

  clauses.insert(0, "{affix.side}{gap(edit rng)}{affix.name}")
  clauses.join(padded(edit rng, ";"))
}

// A class may come before or after the affixes that it names.
fn rules_lines(edit rng: random.Rng, language: Language) -> List<Text> {
  var lines = List<Text>()
  classes_at = rng.below(language.affixes.size + 1)
  for at in 0..=language.affixes.size {
    for class in language.classes {
      if at != classes_at { break }
      lines.push("class {class.name}{padded(edit rng, ":")}{class.members.join(gap(edit rng))}")
    }

    affix = language.affixes.get(at) else break
    lines.push(affix_line(edit rng, affix))
    for rule in affix.rules { lines.push(rule_line(edit rng, rule, affix.side)) }
  }

  lines
}

fn entry_line(edit rng: random.Rng, entry: Entry) -> Text {
  var line = "{entry.word}{padded(edit rng, "(")}{entry.sense}{padded(edit rng, ")")}"
  if entry.classes.size > 0 {
    line.add(":{gap(edit rng)}{entry.classes.join(gap(edit rng))}")
  }

  var clauses = entry.irregulars.map(irregular => {
    (irregular.affixes.reversed().join(padded(edit rng, "+")), irregular.forms)
  })

  for stem in entry.stems {
    clauses.insert(rng.below(clauses.size + 1), ("stem{gap(edit rng)}{stem.name}", stem.spellings))
  }

  for (head, forms) in clauses {
    line.add(padded(edit rng, ";") + head + padded(edit rng, "="))
    line.add(if forms.size > 0 { forms.join(padded(edit rng, ",")) } else { "-" })
  }

  line + pick(edit rng, ["", "", ";"])
}

// Follows each line with a blank one or a comment, so the line at position n is line 2n + 1.
fn laid_out(edit rng: random.Rng, lines: [Text]) -> Text {
  ending = pick(edit rng, ["\n", "\n", "\r\n", "\r\n", "\r", "\u{85}", "\u{2028}", "\u{2029}"])
  with_comments = lines.flat_map(line => [
    pick(edit rng, ["", "  "]) + line + pick(edit rng, ["", " ", " # a: p; +a"]),
    pick(edit rng, ["", "\t", "#+a", " # é"]),
  ])

  // The text may be joined from files that each begin with a byte order mark, even empty ones.
  marked =
    with_comments.map(line => pick(edit rng, ["", "", "\u{feff}", "\u{feff}\u{feff}"]) + line)
  marked.join(ending).trim_end() + pick(edit rng, ["", ending])
}

// Whether a refusal is of the line that had this position before it was laid out.
fn is_at(bad: BadLine, source: affixes.Source, position: Int) -> Bool {
  bad.source == source and bad.line_number == 2 * position + 1
}

test "a dictionary that's read from the two texts agrees with the model" (seed: u32, layout: u32) {
  language = with_twins(mended(each(made_up_language(seed), inflecting_language(seed))))
  var rng = random.new(layout)
  rules = laid_out(edit rng, rules_lines(edit rng, language))
  word_list = laid_out(edit rng, sound_entries(language).map(entry => entry_line(edit rng, entry)))
  expect_agreement(Dictionary.parse(rules, word_list), language)
}

test "a slip at the end of any line is reported at that line" (seed: u32, layout: u32) {
  language = with_twins(mended(each(made_up_language(seed), inflecting_language(seed))))
  var rng = random.new(layout)
  rules = rules_lines(edit rng, language)
  word_list = sound_entries(language).map(entry => entry_line(edit rng, entry))

  var lines = rules + word_list
  at = rng.below(lines.size)

  // These are sound names for stems, so after an `on` a slip has to be in a clause of its own.
  if lines[at].cut_last(';').1?.trim().starts_with("on") == true { lines[at].add(";") }
  lines[at].add(pick(edit rng, [" (typo)", "; typo", "; typo = a", " after [)"]))
  (source, position): (affixes.Source, Int) = if at < rules.size {
    (:rules, at)
  } else {
    (:word_list, at - rules.size)
  }

  expect Dictionary.parse(
    laid_out(edit rng, lines[..rules.size]),
    laid_out(edit rng, lines[rules.size..]),
  ) fails BadLine(bad) and is_at(bad, source, position)
}

// Each way to lose one of a line's semicolons, or to write a comma for a later separator.
fn mispunctuated(line: Str) -> List<Text> {
  var lines = List<Text>()
  for (at, letter) in unicode.char_indices(line) {
    (before, after) = (line[..at], line[at + letter.utf8_size()..])
    if letter == ';' { lines.push("{before} {after}") }
    if before.has(';') and (letter == ';' or letter.is_space()) {
      lines.append(["{before},{after}", "{before}, {after}"])
    }
  }

  lines
}

test "wrong punctuation in an affix's line is reported there, or changes no answer" (
  seed: u32,
  layout: u32,
) {
  language = mended(inflecting_language(seed))
  var rng = random.new(layout), lines = rules_lines(edit rng, language)
  word_list = laid_out(edit rng, sound_entries(language).map(entry => entry_line(edit rng, entry)))
  intended = answers(Dictionary.parse(laid_out(edit rng, lines), word_list))

  at = lines.find_where(line => line.has(';')) else return
  for line in mispunctuated(lines[at]) {
    lines[at] = line
    dictionary = Dictionary.parse(laid_out(edit rng, lines), word_list) catch BadLine(bad) {
      expect is_at(bad, :rules, at)
      continue
    }

    expect answers(dictionary) == intended
  }
}

test "a bracket anywhere in a strip or an addition is reported at its line" (
  seed: u32,
  layout: u32,
) {
  var language = mended(made_up_language(seed)), rng = random.new(layout)
  edit affix = language.affixes[rng.below(names.size)]
  edit rule = affix.rules[rng.below(affix.rules.size)]
  edit part = if rng.below(2) == 0 { rule.strip } else { rule.add }
  places = List.filled_by(part.size + 1, at => at).filter(at => part.is_boundary(at))
  part.insert(places[rng.below(places.size)], each("[", "]", "[aé]", "[^a]", "[a-z]"))

  // Only this slip has a bracket before its condition.
  lines = rules_lines(edit rng, language)
  position = lines.find_where(line => {
    start = line.cut_text("after").0.cut_text("before").0
    start.has('[') or start.has(']')
  })

  expect Dictionary.parse(laid_out(edit rng, lines), "") fails BadLine(bad)
    and position is some(at)
    and is_at(bad, :rules, at)
    and "{bad}".contains("sets belong in the condition")
}

// Adds a spelling to one of the language's irregular forms or stems. If there's a hint, that line
// has to be refused with it, and otherwise the answers have to be the model's.
fn expect_verdict(edit rng: random.Rng, given: Language, spelling: Str, hint: Str?) {
  var language = mended(given)
  language.entries = sound_entries(language)
  at = language.entries.find_where(entry => entry.irregulars.size + entry.stems.size > 0)
    else return

  edit entry = language.entries[at]
  clause = rng.below(entry.irregulars.size + entry.stems.size)
  edit spellings = if clause < entry.stems.size {
    entry.stems[clause].spellings
  } else {
    entry.irregulars[clause - entry.stems.size].forms
  }

  spellings.insert(rng.below(spellings.size + 1), spelling)

  rules = laid_out(edit rng, rules_lines(edit rng, language))
  word_list = laid_out(edit rng, language.entries.map(one => entry_line(edit rng, one)))
  if hint is some(text) {
    expect Dictionary.parse(rules, word_list) fails BadLine(bad)
      and is_at(bad, :word_list, at)
      and "{bad}".contains(text)
  } else {
    expect_agreement(Dictionary.parse(rules, word_list), language)
  }
}

test "a dash among irregular forms is reported just when it stands alone" (seed: u32, layout: u32) {
  var rng = random.new(layout)
  dash = pick(edit rng, ["\u{2013}", "\u{2014}", "\u{2212}"])
  sound = pick(edit rng, ["a{dash}", "{dash}é", "a {dash} é", dash + dash])
  expect_verdict(edit rng, made_up_language(seed), dash, "write a lone -")
  expect_verdict(edit rng, made_up_language(seed), sound, none)
}

test "a colon in a form or a stem is reported just when it ends a word" (seed: u32, layout: u32) {
  var rng = random.new(layout)
  slip = pick(edit rng, [":", "a:", "a::", "a:é:", "a:{gap(edit rng)}é", "a:é :\u{3000}a"])
  sound = pick(edit rng, [":a", "a:é", "a::é", "a{gap(edit rng)}:é", "a:é a"])
  expect_verdict(edit rng, inflecting_language(seed), slip, "put a line break")
  expect_verdict(edit rng, inflecting_language(seed), sound, none)
}

test "a line break that's lost between two lines with colons is reported" (seed: u32, layout: u32) {
  language = mended(each(made_up_language(seed), inflecting_language(seed)))
  var rng = random.new(layout)
  rules = laid_out(edit rng, rules_lines(edit rng, language))
  lines = sound_entries(language).map(entry => entry_line(edit rng, entry))
  for at, line in lines {
    if not line.has(':') { continue }

    // The second list may begin with a byte order mark, and its first word may allow nothing.
    next = pick(edit rng, ["", "\u{feff}"])
      + pick(edit rng, bases)
      + ":"
      + pick(edit rng, ["", ";", "{gap(edit rng)}p", "{gap(edit rng)}p q; p = a"])

    word_list = laid_out(edit rng, lines[..at] + [line + next] + lines[at + 1..])
    expect Dictionary.parse(rules, word_list) fails BadLine(bad) and is_at(bad, :word_list, at)
  }
}

// The rest lists each word several times, and compares that with entries that are merged by hand.

// Its entries share two words and two senses, and often give forms for what an earlier one allows.
fn repeating_language(given: Language, seed: u32) -> Language {
  var language = mended(given), rng = random.new(seed)
  language.entries = List.filled_by(16, number => {
    sense = pick(edit rng, ["", "1"])
    drawn = made_up_entry(edit rng, sense, given.classes)
    var irregulars = drawn.irregulars
    if rng.below(8) == 0 { irregulars.extend(drawn.irregulars.first_items(1)) }

    Entry {
      word: pick(edit rng, bases[..2]),
      sense,
      classes: some_of(edit rng, drawn.classes, 2),
      irregulars,
      stems: given.entries[number % given.entries.size].stems.filter(_ => rng.below(2) == 0),
    }
  })

  language
}

fn merged_spellings(earlier: [Text], later: [Text]) -> List<Text>? {
  if earlier.is_empty() == later.is_empty() { earlier + later } else { none }
}

// Returns none if the later entry gives something twice, or just one of them says that it's absent.
fn merged(earlier: Entry, later: Entry) -> Entry? {
  if Set.of(later.irregulars.map(one => one.affixes)).size < later.irregulars.size { return none }
  if Set.of(later.stems.map(stem => stem.name)).size < later.stems.size { return none }

  var both = Entry { ..earlier, classes: earlier.classes + later.classes }
  for irregular in later.irregulars {
    if edit both.irregulars.first_where(own => own.affixes == irregular.affixes) is some(same) {
      same.forms = try merged_spellings(same.forms, irregular.forms)
    } else {
      both.irregulars.push(irregular)
    }
  }

  for stem in later.stems {
    if edit both.stems.first_where(own => own.name == stem.name) is some(same) {
      same.spellings = try merged_spellings(same.spellings, stem.spellings)
    } else {
      both.stems.push(stem)
    }
  }

  both
}

// Returns a language that lists each word and sense once, and whether each line went into it.
fn merged_by_hand(given: Language) -> (Language, List<Bool>) {
  var entries = Map<(Text, Text), Entry>(), accepted = List<Bool>()
  for line in given.entries {
    key: (Text, Text) = (line.word, line.sense)
    blank = Entry { word: line.word, sense: line.sense }
    if merged(entries.get(key) else blank, line) is some(entry)
        and sound_entries(Language { ..given, entries: [entry] }) == [entry] {
      entries[key] = entry
      accepted.push(true)
    } else {
      accepted.push(false)
    }
  }

  (Language { ..given, entries: entries.values() }, accepted)
}

// Every generated form and its analyses, in the order that they're returned.
fn answers(dictionary: Dictionary) -> List<Form> {
  bases
    .flat_map(base => dictionary.generate(base))
    .flat_map(form => [form] + dictionary.analyze(form.word))
}

test "records for one word give the answers of an entry that's merged by hand" (seed: u32) {
  language = repeating_language(each(needy_language(seed), inflecting_language(seed)), seed)
  (by_hand, accepted) = merged_by_hand(language)

  var dictionary = Dictionary(language.affixes, language.classes)
  for at, entry in language.entries {
    if accepted[at] {
      dictionary.add(entry)
    } else {
      expect dictionary.add(entry) fails Invalid { .. }
    }
  }

  expect_agreement(dictionary, by_hand)

  var listed_once = Dictionary(language.affixes, language.classes)
  for entry in by_hand.entries { listed_once.add(entry) }
  expect answers(dictionary) == answers(listed_once)

  // Repeating the records that have loaded changes no answer.
  for at, entry in reverse language.entries {
    if accepted[at] { dictionary.add(entry) }
  }

  expect answers(dictionary) == answers(listed_once)
}

test "a list that repeats words is refused at the line that brings a mistake in" (
  seed: u32,
  layout: u32,
) {
  language = repeating_language(inflecting_language(seed), seed)
  (by_hand, accepted) = merged_by_hand(language)

  var rng = random.new(layout), lines = List<Text>()
  rules = laid_out(edit rng, rules_lines(edit rng, language))
  all_lines = language.entries.map(entry => entry_line(edit rng, entry))
  for at, line in all_lines {
    if accepted[at] {
      lines.push(line)
      continue
    }

    word_list = laid_out(edit rng, lines + all_lines[at..])
    expect Dictionary.parse(rules, word_list) fails BadLine(bad)
      and is_at(bad, :word_list, lines.size)
  }

  expect_agreement(Dictionary.parse(rules, laid_out(edit rng, lines)), by_hand)
}

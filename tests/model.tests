// Compares the package with the model, on made-up languages.
import affixes { Affix, BadLine, Dictionary, Entry, Invalid, Rule, Side, Source }
import random
import unicode
import ./helpers/answers { answers, expect_agreement }
import ./helpers/languages {
  bases, inflecting_language, made_up_language, mended, needy_language, pick, repeating_language,
  with_twins,
}
import ./helpers/model {
  Language, has_sound_irregulars, has_sound_stems, names, sound_entries, unusable_affixes,
  unusable_names,
}

test "rules are refused just when they have an affix that no word could have" (seed: u32) {
  language = each(made_up_language(seed), needy_language(seed))
  unusable = unusable_affixes(language)
  _ = Dictionary(language.affixes, language.classes) catch Invalid(invalid) {
    expect unusable.first() == invalid.subject
    return
  }

  expect unusable.is_empty()
}

test "a dictionary that's built from records agrees with the model" (seed: u32) {
  language = with_twins(
    mended(each(made_up_language(seed), needy_language(seed), inflecting_language(seed)))
  )
  var dictionary = Dictionary(language.affixes, language.classes)
  sound = sound_entries(language)
  for entry in language.entries {
    if sound.has(entry) {
      dictionary.add(entry)
    } else if has_sound_irregulars(entry, language) and has_sound_stems(entry, language) {
      name = unusable_names(entry, language)[0]
      expect dictionary.add(entry) fails Invalid { problem: :affix_never_used(name), .. }
    } else {
      expect dictionary.add(entry) fails Invalid { .. }
    }
  }

  expect_agreement(dictionary, language)
}

fn gap(edit rng: random.Rng) -> Text { pick(edit rng, [" ", " ", "  ", "\t", "\u{a0}"]) }

fn padded(edit rng: random.Rng, mark: Str) -> Text {
  pick(edit rng, ["", " "]) + mark + pick(edit rng, ["", " "])
}

fn rule_line(edit rng: random.Rng, rule: Rule, side: Side) -> Text {
  var words = List<Text>()
  if rule.strip != "" { words.push("-{rule.strip}") }
  if rule.add != "" or rule.strip == "" or rng.below(2) == 0 { words.push("+{rule.add}") }
  if rule.condition != "" {
    words.append([if side == :prefix { "before" } else { "after" }, rule.condition])
  }

  if rule.classes.size > 0 { words.append(["for"] + rule.classes) }
  words.join(gap(edit rng))
}

fn affix_line(edit rng: random.Rng, affix: Affix) -> Text {
  // The names can share one `with`, or have one each.
  var clauses = affix.combines_with.chunks(1 + rng.below(4))
    .map(some_names => { "with {some_names.join(gap(edit rng))}" })

  if affix.needs.size > 0 { clauses.push("needs {affix.needs.join(gap(edit rng))}") }
  rng.shuffle(edit clauses)

  // The stems' names have to keep their order.
  var place = 0
  for some_names in affix.stems.chunks(1 + rng.below(3)) {
    place += rng.below(clauses.size - place + 1)
    clauses.insert(place, "on{gap(edit rng)}{some_names.join(gap(edit rng))}")
    place += 1
  }

  clauses.insert(0, "{affix.side}{gap(edit rng)}{affix.name}")
  clauses.join(padded(edit rng, ";"))
}

// A class may come before or after the affixes that it names.
fn rules_lines(edit rng: random.Rng, language: Language) -> List<Text> {
  var lines = List<Text>()
  classes_at = rng.below(language.affixes.size + 1)
  for at in 0..=language.affixes.size {
    for class in language.classes {
      if at != classes_at { break }
      lines.push("class {class.name}{padded(edit rng, ":")}{class.members.join(gap(edit rng))}")
    }

    affix = language.affixes.get(at) else break
    lines.push(affix_line(edit rng, affix))
    for rule in affix.rules { lines.push(rule_line(edit rng, rule, affix.side)) }
  }

  lines
}

fn entry_line(edit rng: random.Rng, entry: Entry) -> Text {
  var line = "{entry.word}{padded(edit rng, "(")}{entry.sense}{padded(edit rng, ")")}"
  if entry.classes.size > 0 {
    line.add(":{gap(edit rng)}{entry.classes.join(gap(edit rng))}")
  }

  var clauses = entry.irregulars.map(irregular => {
    (irregular.affixes.reversed().join(padded(edit rng, "+")), irregular.forms)
  })

  for stem in entry.stems {
    clauses.insert(rng.below(clauses.size + 1), ("stem{gap(edit rng)}{stem.name}", stem.spellings))
  }

  for (head, forms) in clauses {
    line.add(padded(edit rng, ";") + head + padded(edit rng, "="))
    line.add(if forms.size > 0 { forms.join(padded(edit rng, ",")) } else { "-" })
  }

  line + pick(edit rng, ["", "", ";"])
}

// Follows each line with a blank one or a comment, so the line at position n is line 2n + 1.
fn laid_out(edit rng: random.Rng, lines: [Text]) -> Text {
  ending = pick(edit rng, ["\n", "\n", "\r\n", "\r\n", "\r", "\u{85}", "\u{2028}", "\u{2029}"])
  with_comments = lines.flat_map(line => [
    pick(edit rng, ["", "  "]) + line + pick(edit rng, ["", " ", " # a: p; +a"]),
    pick(edit rng, ["", "\t", "#+a", " # é"]),
  ])

  // The text may be joined from files that each begin with a byte order mark, even empty ones.
  marked =
    with_comments.map(line => pick(edit rng, ["", "", "\u{feff}", "\u{feff}\u{feff}"]) + line)
  marked.join(ending).trim_end() + pick(edit rng, ["", ending])
}

// Whether a refusal is of the line that had this position before it was laid out.
fn is_at(bad: BadLine, source: Source, position: Int) -> Bool {
  bad.source == source and bad.line_number == 2 * position + 1
}

test "a dictionary that's read from the two texts agrees with the model" (seed: u32, layout: u32) {
  language = with_twins(mended(each(made_up_language(seed), inflecting_language(seed))))
  var rng = random.new(layout)
  rules = laid_out(edit rng, rules_lines(edit rng, language))
  word_list = laid_out(edit rng, sound_entries(language).map(entry => entry_line(edit rng, entry)))
  expect_agreement(Dictionary.parse(rules, word_list), language)
}

test "a slip at the end of any line is reported at that line" (seed: u32, layout: u32) {
  language = with_twins(mended(each(made_up_language(seed), inflecting_language(seed))))
  var rng = random.new(layout)
  rules = rules_lines(edit rng, language)
  word_list = sound_entries(language).map(entry => entry_line(edit rng, entry))

  var lines = rules + word_list
  at = rng.below(lines.size)

  // These are sound names for stems, so after an `on` a slip has to be in a clause of its own.
  if lines[at].cut_last(';').1?.trim().starts_with("on") == true { lines[at].add(";") }
  lines[at].add(pick(edit rng, [" (typo)", "; typo", "; typo = a", " after [)"]))
  (source, position): (Source, Int) = if at < rules.size {
    (:rules, at)
  } else {
    (:word_list, at - rules.size)
  }

  expect Dictionary.parse(
    laid_out(edit rng, lines[..rules.size]),
    laid_out(edit rng, lines[rules.size..]),
  ) fails BadLine(bad) and is_at(bad, source, position)
}

// Each way to lose one of a line's semicolons, or to write a comma for a later separator.
fn mispunctuated(line: Str) -> List<Text> {
  var lines = List<Text>()
  for (at, letter) in unicode.char_indices(line) {
    (before, after) = (line[..at], line[at + letter.utf8_size()..])
    if letter == ';' { lines.push("{before} {after}") }
    if before.has(';') and (letter == ';' or letter.is_space()) {
      lines.append(["{before},{after}", "{before}, {after}"])
    }
  }

  lines
}

test "wrong punctuation in an affix's line is reported there, or changes no answer" (
  seed: u32,
  layout: u32,
) {
  language = mended(inflecting_language(seed))
  var rng = random.new(layout), lines = rules_lines(edit rng, language)
  word_list = laid_out(edit rng, sound_entries(language).map(entry => entry_line(edit rng, entry)))
  intended = answers(Dictionary.parse(laid_out(edit rng, lines), word_list))

  at = lines.find_where(line => line.has(';')) else return
  for line in mispunctuated(lines[at]) {
    lines[at] = line
    dictionary = Dictionary.parse(laid_out(edit rng, lines), word_list) catch BadLine(bad) {
      expect is_at(bad, :rules, at)
      continue
    }

    expect answers(dictionary) == intended
  }
}

test "a bracket anywhere in a strip or an addition is reported at its line" (
  seed: u32,
  layout: u32,
) {
  var language = mended(made_up_language(seed)), rng = random.new(layout)
  edit affix = language.affixes[rng.below(names.size)]
  edit rule = affix.rules[rng.below(affix.rules.size)]
  edit part = if rng.below(2) == 0 { rule.strip } else { rule.add }
  places = List.filled_by(part.size + 1, at => at).filter(at => part.is_boundary(at))
  part.insert(places[rng.below(places.size)], each("[", "]", "[aé]", "[^a]", "[a-z]"))

  // Only this slip has a bracket before its condition.
  lines = rules_lines(edit rng, language)
  position = lines.find_where(line => {
    start = line.cut_text("after").0.cut_text("before").0
    start.has('[') or start.has(']')
  })

  expect Dictionary.parse(laid_out(edit rng, lines), "") fails BadLine(bad)
    and position is some(at)
    and is_at(bad, :rules, at)
    and "{bad}".contains("sets belong in the condition")
}

// Adds a spelling to one of the language's irregular forms or stems. If there's a hint, that line
// has to be refused with it, and otherwise the answers have to be the model's.
fn expect_verdict(edit rng: random.Rng, given: Language, spelling: Str, hint: Str?) {
  var language = mended(given)
  language.entries = sound_entries(language)
  at = language.entries.find_where(entry => entry.irregulars.size + entry.stems.size > 0)
    else return

  edit entry = language.entries[at]
  clause = rng.below(entry.irregulars.size + entry.stems.size)
  edit spellings = if clause < entry.stems.size {
    entry.stems[clause].spellings
  } else {
    entry.irregulars[clause - entry.stems.size].forms
  }

  spellings.insert(rng.below(spellings.size + 1), spelling)

  rules = laid_out(edit rng, rules_lines(edit rng, language))
  word_list = laid_out(edit rng, language.entries.map(one => entry_line(edit rng, one)))
  if hint is some(text) {
    expect Dictionary.parse(rules, word_list) fails BadLine(bad)
      and is_at(bad, :word_list, at)
      and "{bad}".contains(text)
  } else {
    expect_agreement(Dictionary.parse(rules, word_list), language)
  }
}

test "a dash among irregular forms is reported just when it stands alone" (seed: u32, layout: u32) {
  var rng = random.new(layout)
  dash = pick(edit rng, ["\u{2013}", "\u{2014}", "\u{2212}"])
  sound = pick(edit rng, ["a{dash}", "{dash}é", "a {dash} é", dash + dash])
  expect_verdict(edit rng, made_up_language(seed), dash, "write a lone -")
  expect_verdict(edit rng, made_up_language(seed), sound, none)
}

test "a colon in a form or a stem is reported just when it ends a word" (seed: u32, layout: u32) {
  var rng = random.new(layout)
  slip = pick(edit rng, [":", "a:", "a::", "a:é:", "a:{gap(edit rng)}é", "a:é :\u{3000}a"])
  sound = pick(edit rng, [":a", "a:é", "a::é", "a{gap(edit rng)}:é", "a:é a"])
  expect_verdict(edit rng, inflecting_language(seed), slip, "put a line break")
  expect_verdict(edit rng, inflecting_language(seed), sound, none)
}

test "a line break that's lost between two lines with colons is reported" (seed: u32, layout: u32) {
  language = mended(each(made_up_language(seed), inflecting_language(seed)))
  var rng = random.new(layout)
  rules = laid_out(edit rng, rules_lines(edit rng, language))
  lines = sound_entries(language).map(entry => entry_line(edit rng, entry))
  for at, line in lines {
    if not line.has(':') { continue }

    // The second list may begin with a byte order mark, and its first word may allow nothing.
    next = pick(edit rng, ["", "\u{feff}"])
      + pick(edit rng, bases)
      + ":"
      + pick(edit rng, ["", ";", "{gap(edit rng)}p", "{gap(edit rng)}p q; p = a"])

    word_list = laid_out(edit rng, lines[..at] + [line + next] + lines[at + 1..])
    expect Dictionary.parse(rules, word_list) fails BadLine(bad) and is_at(bad, :word_list, at)
  }
}

// The rest lists each word several times, and compares that with entries that are merged by hand.

fn merged_spellings(earlier: [Text], later: [Text]) -> List<Text>? {
  if earlier.is_empty() == later.is_empty() { earlier + later } else { none }
}

// Returns none if the later entry gives something twice, or just one of them says that it's absent.
fn merged(earlier: Entry, later: Entry) -> Entry? {
  if Set.of(later.irregulars.map(one => one.affixes)).size < later.irregulars.size { return none }
  if Set.of(later.stems.map(stem => stem.name)).size < later.stems.size { return none }

  var both = Entry { ..earlier, classes: earlier.classes + later.classes }
  for irregular in later.irregulars {
    if edit both.irregulars.first_where(own => own.affixes == irregular.affixes) is some(same) {
      same.forms = try merged_spellings(same.forms, irregular.forms)
    } else {
      both.irregulars.push(irregular)
    }
  }

  for stem in later.stems {
    if edit both.stems.first_where(own => own.name == stem.name) is some(same) {
      same.spellings = try merged_spellings(same.spellings, stem.spellings)
    } else {
      both.stems.push(stem)
    }
  }

  both
}

// Returns a language that lists each word and sense once, and whether each line went into it.
fn merged_by_hand(given: Language) -> (Language, List<Bool>) {
  var entries = Map<(Text, Text), Entry>(), accepted = List<Bool>()
  for line in given.entries {
    key: (Text, Text) = (line.word, line.sense)
    blank = Entry { word: line.word, sense: line.sense }
    if merged(entries.get(key) else blank, line) is some(entry)
        and sound_entries(Language { ..given, entries: [entry] }) == [entry] {
      entries[key] = entry
      accepted.push(true)
    } else {
      accepted.push(false)
    }
  }

  (Language { ..given, entries: entries.values() }, accepted)
}

test "records for one word give the answers of an entry that's merged by hand" (seed: u32) {
  language = repeating_language(each(needy_language(seed), inflecting_language(seed)), seed)
  (by_hand, accepted) = merged_by_hand(language)

  var dictionary = Dictionary(language.affixes, language.classes)
  for at, entry in language.entries {
    if accepted[at] {
      dictionary.add(entry)
    } else {
      expect dictionary.add(entry) fails Invalid { .. }
    }
  }

  expect_agreement(dictionary, by_hand)

  var listed_once = Dictionary(language.affixes, language.classes)
  for entry in by_hand.entries { listed_once.add(entry) }
  expect answers(dictionary) == answers(listed_once)

  // Repeating the records that have loaded changes no answer.
  for at, entry in reverse language.entries {
    if accepted[at] { dictionary.add(entry) }
  }

  expect answers(dictionary) == answers(listed_once)
}

test "a list that repeats words is refused at the line that brings a mistake in" (
  seed: u32,
  layout: u32,
) {
  language = repeating_language(inflecting_language(seed), seed)
  (by_hand, accepted) = merged_by_hand(language)

  var rng = random.new(layout), lines = List<Text>()
  rules = laid_out(edit rng, rules_lines(edit rng, language))
  all_lines = language.entries.map(entry => entry_line(edit rng, entry))
  for at, line in all_lines {
    if accepted[at] {
      lines.push(line)
      continue
    }

    word_list = laid_out(edit rng, lines + all_lines[at..])
    expect Dictionary.parse(rules, word_list) fails BadLine(bad)
      and is_at(bad, :word_list, lines.size)
  }

  expect_agreement(Dictionary.parse(rules, laid_out(edit rng, lines)), by_hand)
}

// The slips of slips.tests, put anywhere in the texts of made-up languages.
import affixes { BadLine, Dictionary, Source }
import random
import unicode
import ./helpers/answers { answers, expect_agreement }
import ./helpers/languages {
  bases, inflecting_language, made_up_language, mended, pick, with_twins,
}
import ./helpers/model { Language, names, sound_entries }
import ./helpers/writer { entry_line, gap, is_at, laid_out, rules_lines }

test "a slip at the end of any line is reported at that line" (seed: u32, layout: u32) {
  language = with_twins(mended(each(made_up_language(seed), inflecting_language(seed))))
  var rng = random.new(layout)
  rules = rules_lines(edit rng, language)
  word_list = sound_entries(language).map(entry => entry_line(edit rng, entry))

  var lines = rules + word_list
  at = rng.below(lines.size)

  // These are sound names for stems, so after an `on` a slip has to be in a clause of its own.
  if lines[at].cut_last(';').1?.trim().starts_with("on") == true { lines[at].add(";") }
  lines[at].add(pick(edit rng, [" (typo)", "; typo", "; typo = a", " after [)"]))
  (source, position): (Source, Int) = if at < rules.size {
    (:rules, at)
  } else {
    (:word_list, at - rules.size)
  }

  expect Dictionary.parse(
    laid_out(edit rng, lines[..rules.size]),
    laid_out(edit rng, lines[rules.size..]),
  ) fails BadLine(bad) and is_at(bad, source, position)
}

// Each way to lose one of a line's semicolons, or to write a comma for a later separator.
fn mispunctuated(line: Str) -> List<Text> {
  var lines = List<Text>()
  for (at, letter) in unicode.char_indices(line) {
    (before, after) = (line[..at], line[at + letter.utf8_size()..])
    if letter == ';' { lines.push("{before} {after}") }
    if before.has(';') and (letter == ';' or letter.is_space()) {
      lines.append(["{before},{after}", "{before}, {after}"])
    }
  }

  lines
}

test "wrong punctuation in an affix's line is reported there, or changes no answer" (
  seed: u32,
  layout: u32,
) {
  language = mended(inflecting_language(seed))
  var rng = random.new(layout), lines = rules_lines(edit rng, language)
  word_list = laid_out(edit rng, sound_entries(language).map(entry => entry_line(edit rng, entry)))
  intended = answers(Dictionary.parse(laid_out(edit rng, lines), word_list))

  at = lines.find_where(line => line.has(';')) else return
  for line in mispunctuated(lines[at]) {
    lines[at] = line
    dictionary = Dictionary.parse(laid_out(edit rng, lines), word_list) catch BadLine(bad) {
      expect is_at(bad, :rules, at)
      continue
    }

    expect answers(dictionary) == intended
  }
}

test "a bracket anywhere in a strip or an addition is reported at its line" (
  seed: u32,
  layout: u32,
) {
  var language = mended(made_up_language(seed)), rng = random.new(layout)
  edit affix = language.affixes[rng.below(names.size)]
  edit rule = affix.rules[rng.below(affix.rules.size)]
  edit part = if rng.below(2) == 0 { rule.strip } else { rule.add }
  places = List.filled_by(part.size + 1, at => at).filter(at => part.is_boundary(at))
  part.insert(places[rng.below(places.size)], each("[", "]", "[aé]", "[^a]", "[a-z]"))

  // Only this slip has a bracket before its condition.
  lines = rules_lines(edit rng, language)
  position = lines.find_where(line => {
    start = line.cut_text("after").0.cut_text("before").0
    start.has('[') or start.has(']')
  })

  expect Dictionary.parse(laid_out(edit rng, lines), "") fails BadLine(bad)
    and position is some(at)
    and is_at(bad, :rules, at)
    and "{bad}".contains("sets belong in the condition")
}

// Adds a spelling to one of the language's irregular forms or stems. If there's a hint, that line
// has to be refused with it, and otherwise the answers have to be the model's.
fn expect_verdict(edit rng: random.Rng, given: Language, spelling: Str, hint: Str?) {
  var language = mended(given)
  language.entries = sound_entries(language)
  at = language.entries.find_where(entry => entry.irregulars.size + entry.stems.size > 0)
    else return

  edit entry = language.entries[at]
  clause = rng.below(entry.irregulars.size + entry.stems.size)
  edit spellings = if clause < entry.stems.size {
    entry.stems[clause].spellings
  } else {
    entry.irregulars[clause - entry.stems.size].forms
  }

  spellings.insert(rng.below(spellings.size + 1), spelling)

  rules = laid_out(edit rng, rules_lines(edit rng, language))
  word_list = laid_out(edit rng, language.entries.map(one => entry_line(edit rng, one)))
  if hint is some(text) {
    expect Dictionary.parse(rules, word_list) fails BadLine(bad)
      and is_at(bad, :word_list, at)
      and "{bad}".contains(text)
  } else {
    expect_agreement(Dictionary.parse(rules, word_list), language)
  }
}

test "a dash among irregular forms is reported just when it stands alone" (seed: u32, layout: u32) {
  var rng = random.new(layout)
  dash = pick(edit rng, ["\u{2013}", "\u{2014}", "\u{2212}"])
  sound = pick(edit rng, ["a{dash}", "{dash}é", "a {dash} é", dash + dash])
  expect_verdict(edit rng, made_up_language(seed), dash, "write a lone -")
  expect_verdict(edit rng, made_up_language(seed), sound, none)
}

test "a colon in a form or a stem is reported just when it ends a word" (seed: u32, layout: u32) {
  var rng = random.new(layout)
  slip = pick(edit rng, [":", "a:", "a::", "a:é:", "a:{gap(edit rng)}é", "a:é :\u{3000}a"])
  sound = pick(edit rng, [":a", "a:é", "a::é", "a{gap(edit rng)}:é", "a:é a"])
  expect_verdict(edit rng, inflecting_language(seed), slip, "put a line break")
  expect_verdict(edit rng, inflecting_language(seed), sound, none)
}

test "a line break that's lost between two lines with colons is reported" (seed: u32, layout: u32) {
  language = mended(each(made_up_language(seed), inflecting_language(seed)))
  var rng = random.new(layout)
  rules = laid_out(edit rng, rules_lines(edit rng, language))
  lines = sound_entries(language).map(entry => entry_line(edit rng, entry))
  for at, line in lines {
    if not line.has(':') { continue }

    // The second list may begin with a byte order mark, and its first word may allow nothing.
    next = pick(edit rng, ["", "\u{feff}"])
      + pick(edit rng, bases)
      + ":"
      + pick(edit rng, ["", ";", "{gap(edit rng)}p", "{gap(edit rng)}p q; p = a"])

    word_list = laid_out(edit rng, lines[..at] + [line + next] + lines[at + 1..])
    expect Dictionary.parse(rules, word_list) fails BadLine(bad) and is_at(bad, :word_list, at)
  }
}

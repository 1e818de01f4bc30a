// Writes a language as the two texts, in any of the layouts that the formats allow.
import affixes { Affix, BadLine, Entry, Rule, Side, Source }
import random
import ./languages { pick }
import ./model { Language }

pub fn gap(edit rng: random.Rng) -> Text { pick(edit rng, [" ", " ", "  ", "\t", "\u{a0}"]) }

fn padded(edit rng: random.Rng, mark: Str) -> Text {
  pick(edit rng, ["", " "]) + mark + pick(edit rng, ["", " "])
}

fn rule_line(edit rng: random.Rng, rule: Rule, side: Side) -> Text {
  var words = List<Text>()
  if rule.strip != "" { words.push("-{rule.strip}") }
  if rule.add != "" or rule.strip == "" or rng.below(2) == 0 { words.push("+{rule.add}") }
  if rule.condition != "" {
    words.append([if side == :prefix { "before" } else { "after" }, rule.condition])
  }

  if rule.classes.size > 0 { words.append(["for"] + rule.classes) }
  words.join(gap(edit rng))
}

fn affix_line(edit rng: random.Rng, affix: Affix) -> Text {
  // The names can share one `with`, or have one each.
  var clauses = affix.combines_with.chunks(1 + rng.below(4))
    .map(some_names => { "with {some_names.join(gap(edit rng))}" })

  if affix.needs.size > 0 { clauses.push("needs {affix.needs.join(gap(edit rng))}") }
  rng.shuffle(edit clauses)

  // The stems' names have to keep their order.
  var place = 0
  for some_names in affix.stems.chunks(1 + rng.below(3)) {
    place += rng.below(clauses.size - place + 1)
    clauses.insert(place, "on{gap(edit rng)}{some_names.join(gap(edit rng))}")
    place += 1
  }

  clauses.insert(0, "{affix.side}{gap(edit rng)}{affix.name}")
  clauses.join(padded(edit rng, ";"))
}

// A class may come before or after the affixes that it names.
pub fn rules_lines(edit rng: random.Rng, language: Language) -> List<Text> {
  var lines = List<Text>()
  classes_at = rng.below(language.affixes.size + 1)
  for at in 0..=language.affixes.size {
    for class in language.classes {
      if at != classes_at { break }
      lines.push("class {class.name}{padded(edit rng, ":")}{class.members.join(gap(edit rng))}")
    }

    affix = language.affixes.get(at) else break
    lines.push(affix_line(edit rng, affix))
    for rule in affix.rules { lines.push(rule_line(edit rng, rule, affix.side)) }
  }

  lines
}

pub fn entry_line(edit rng: random.Rng, entry: Entry) -> Text {
  var line = "{entry.word}{padded(edit rng, "(")}{entry.sense}{padded(edit rng, ")")}"
  if entry.classes.size > 0 {
    line.add(":{gap(edit rng)}{entry.classes.join(gap(edit rng))}")
  }

  var clauses = entry.irregulars.map(irregular => {
    (irregular.affixes.reversed().join(padded(edit rng, "+")), irregular.forms)
  })

  for stem in entry.stems {
    clauses.insert(rng.below(clauses.size + 1), ("stem{gap(edit rng)}{stem.name}", stem.spellings))
  }

  for (head, forms) in clauses {
    line.add(padded(edit rng, ";") + head + padded(edit rng, "="))
    line.add(if forms.size > 0 { forms.join(padded(edit rng, ",")) } else { "-" })
  }

  line + pick(edit rng, ["", "", ";"])
}

// Follows each line with a blank one or a comment, so the line at position n is line 2n + 1.
pub fn laid_out(edit rng: random.Rng, lines: [Text]) -> Text {
  ending = pick(edit rng, ["\n", "\n", "\r\n", "\r\n", "\r", "\u{85}", "\u{2028}", "\u{2029}"])
  with_comments = lines.flat_map(line => [
    pick(edit rng, ["", "  "]) + line + pick(edit rng, ["", " ", " # a: p; +a"]),
    pick(edit rng, ["", "\t", "#+a", " # é"]),
  ])

  // The text may be joined from files that each begin with a byte order mark, even empty ones.
  marked =
    with_comments.map(line => pick(edit rng, ["", "", "\u{feff}", "\u{feff}\u{feff}"]) + line)
  marked.join(ending).trim_end() + pick(edit rng, ["", ending])
}

// Whether a refusal is of the line that had this position before it was laid out.
pub fn is_at(bad: BadLine, source: Source, position: Int) -> Bool {
  bad.source == source and bad.line_number == 2 * position + 1
}

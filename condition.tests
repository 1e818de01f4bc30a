import unicode

fn parsed(pattern: Str) -> Condition {
  Condition.parse(pattern) catch _ { panic("a bad pattern") }
}

test "a condition looks at one end of the text" {
  expect parsed("[cs]h").matches_end("wish") and not parsed("[cs]h").matches_start("wish")
  expect parsed("[cs]h").matches_start("chip") and not parsed("[cs]h").matches_end("chip")
  expect parsed("").matches_start("") and parsed("").matches_end("any")
}

test "each part of a condition needs a letter to match" {
  expect parsed("..").matches_end("ox") and not parsed("...").matches_end("ox")
  expect not parsed("[^aeiou]").matches_start("")
}

test "sets have ranges and can be negated" {
  expect parsed("[a-cx]").matches_end(each("a", "b", "c", "x"))
  expect not parsed("[a-cx]").matches_end(each("d", "-", "w"))
  expect parsed("[^a-c]").matches_end("d") and not parsed("[^a-c]").matches_end("b")
}

test "punctuation stands for itself in a set" {
  expect parsed("[.*-]").matches_end(each(".", "*", "-"))
  expect not parsed("[.*-]").matches_end("a")
  expect parsed("[,;]").matches_end(each(",", ";"))
}

test "a letter is a character and not a byte" {
  expect parsed("[äö].").matches_end("höß") and not parsed("[äö]").matches_end("ü")
  expect not parsed("..").matches_start("я")
}

test "a malformed pattern is refused" {
  expect Condition.parse(
    each("[ab", "ab]", "[]", "[^]", "[z-a]", "a|b", "y$", "^a", "a*")
  ) fails :bad_condition(_)
  expect Condition.parse(each("s,x", "[sx];")) fails :bad_condition(_)
}

test "a set that runs into the next one, or has an escape, is refused" {
  expect Condition.parse(each("[^aeiou[aeiou]p", `[a\-z]`, `[\d]`)) fails :bad_condition(_)
}

test "a set covers another just when it has all of its letters" {
  // These include Unicode's first and last letters, and those on either side of its gap.
  ends = "\0a\u{d7ff}\u{e000}\u{10ffff}".char_list()

  // There's also one from each run of letters that the sets below can tell apart.
  letters = ends + ['A', 'B', 'b', '\u{e001}']
  var patterns = List<Text>()
  for at, first in ends {
    for last in ends[at..] {
      for opening in ["[", "[^", "[\0-A", "[^b-\u{d7ff}"] {
        patterns.push("{opening}{first}-{last}]")
      }
    }
  }

  for above in patterns.map(pattern => parsed(pattern)) {
    for below in patterns.map(pattern => parsed(pattern)) {
      expect (first_covered([above, below], (_, _) => true) == (1, 0))
        == letters.all(one => above.matches_start("{one}") or not below.matches_start("{one}"))
    }
  }
}

// Each part of a pattern, with the letters of "ac-é" that it matches.
table Part | pattern: Str | letters: Str {
  letter   | "é"          | "é"
  hyphen   | "-"          | "-"
  anything | "."          | "ac-é"
  listed   | "[éa]"       | "aé"
  range    | "[a-c]"      | "ac"
  ranges   | "[b-dà-ü]"   | "cé"
  trailing | "[c-]"       | "c-"
  negated  | "[^-a]"      | "cé"
  outside  | "[^b-z]"     | "a-é"
}

test "every pattern of up to two parts matches just the letters that it lists" {
  parts = [each(Part.all), each(Part.all)].first_items(each(1, 2))
  condition = parsed(parts.map(part => part.pattern).join(""))
  for first in "ac-é".chars {
    for last in "ac-é".chars {
      letters = [first, last]
      expect condition.matches_start("{first}{last}")
        == every at, part in parts { part.letters.chars.has(letters[at]) }

      expect condition.matches_end("{first}{last}")
        == every at, part in parts { part.letters.chars.has(letters[2 - parts.size + at]) }
    }
  }
}

test "a pattern is refused if any one bracket is lost, or a backslash is put anywhere" {
  pattern = [each(Part.all), each(Part.all), each(Part.all)].map(part => part.pattern).join("")
  for (at, letter) in unicode.char_indices(pattern) {
    expect Condition.parse("{pattern[..at]}\\{pattern[at..]}") fails :bad_condition(_)
    if letter is '[' | ']' {
      expect Condition.parse(pattern[..at] + pattern[at + 1..]) fails :bad_condition(_)
    }
  }
}

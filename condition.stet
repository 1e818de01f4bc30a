// A pattern for the letters next to an affix, such as "[^aeiou]" or "[cs]h".

// Has one set for each letter that it looks at. An empty condition matches anything.
pub type Condition { sets: List<LetterSet> = [] }

type LetterSet { ranges: List<(Char, Char)>, is_negated: Bool = false }

// Whoever writes one of these expects a regular expression or a list. If it were read as a letter,
// their rule would silently never fit.
const operators: List<Char> = [
  '^', '$', '*', '+', '?', '|', '(', ')', '{', '}', ']', '\\', ',', ';',
]

// Reads letters, "." for any letter, and sets such as "[a-fx]" or "[^aeiou]". Returns none if the
// pattern is malformed.
pub fn Condition.parse(pattern: Str) -> Condition? {
  var sets = List<LetterSet>(), rest = pattern
  while rest.next_char() is some(letter) {
    if letter == '[' {
      (inside, after) = rest.cut(']')
      rest = try after
      sets.push(try parse_set(inside))
    } else if letter == '.' {
      sets.push(LetterSet { ranges: [], is_negated: true })
    } else if operators.has(letter) {
      return none
    } else {
      sets.push(LetterSet { ranges: [(letter, letter)] })
    }
  }

  Condition { sets }
}

fn parse_set(inside: Str) -> LetterSet? {
  letters = inside.trim_prefix("^").char_list()
  if letters.is_empty() { return none }

  var ranges = List<(Char, Char)>(), at = 0
  while at < letters.size {
    last = if at + 2 < letters.size and letters[at + 1] == '-' { at + 2 } else { at }
    if letters[at] > letters[last] { return none }
    ranges.push((letters[at], letters[last]))
    at = last + 1
  }

  LetterSet { ranges, is_negated: inside.starts_with("^") }
}

pub fn Condition.matches_start(self, text: Str) -> Bool {
  var rest = text
  for set in @sets {
    letter = rest.next_char() else return false
    if not set.has(letter) { return false }
  }

  true
}

pub fn Condition.matches_end(self, text: Str) -> Bool {
  var rest = text
  for set in reverse @sets {
    letter = rest.next_back() else return false
    if not set.has(letter) { return false }
  }

  true
}

fn LetterSet.has(self, letter: Char) -> Bool {
  @ranges.any(((first, last)) => first <= letter <= last) != @is_negated
}

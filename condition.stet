// A pattern for the letters next to an affix, such as "[^aeiou]" or "[cs]h".

// Has one set for each letter that it looks at. An empty condition matches anything.
pub type Condition { sets: List<LetterSet> = [] }

type LetterSet { ranges: List<(Char, Char)>, is_negated: Bool = false }

const any_letter = LetterSet { ranges: [], is_negated: true }
const no_letter = LetterSet { ranges: [] }

// Whoever writes one of these expects a regular expression or a list. If it were read as a letter,
// their rule would silently never fit.
const operators: List<Char> = [
  '^', '$', '*', '+', '?', '|', '(', ')', '{', '}', ']', '\\', ',', ';',
]

// Reads letters, "." for any letter, and sets such as "[a-fx]" or "[^aeiou]". Returns none if the
// pattern is malformed.
pub fn Condition.parse(pattern: Str) -> Condition? {
  var sets = List<LetterSet>(), rest = pattern
  while rest.next_char() is some(letter) {
    if letter == '[' {
      (inside, after) = rest.cut(']')
      rest = try after
      sets.push(try parse_set(inside))
    } else if letter == '.' {
      sets.push(any_letter)
    } else if operators.has(letter) {
      return none
    } else {
      sets.push(LetterSet { ranges: [(letter, letter)] })
    }
  }

  Condition { sets }
}

fn parse_set(inside: Str) -> LetterSet? {
  letters = inside.trim_prefix("^").char_list()
  if letters.is_empty() { return none }

  // A [ means that this set was left open, and a backslash is meant as an escape. If either were
  // read as a letter, the rule would silently fit the wrong words.
  if letters.has('[') or letters.has('\\') { return none }

  var ranges = List<(Char, Char)>(), at = 0
  while at < letters.size {
    last = if at + 2 < letters.size and letters[at + 1] == '-' { at + 2 } else { at }
    if letters[at] > letters[last] { return none }
    ranges.push((letters[at], letters[last]))
    at = last + 1
  }

  LetterSet { ranges, is_negated: inside.starts_with("^") }
}

pub fn Condition.matches_start(self, text: Str) -> Bool {
  claim result == @begins(utf8_chars(text))

  var rest = text
  for at, set in @sets {
    invariant at <= utf8_chars(text).size and utf8_chars(rest) == utf8_chars(text)[at..]

    letter = rest.next_char() else return false
    if not set.has(letter) { return false }
  }

  true
}

pub fn Condition.matches_end(self, text: Str) -> Bool {
  spec letters = utf8_chars(text)
  spec start = letters.size - @sets.size

  claim result == @ends(letters)

  var rest = text
  for at, set in reverse @sets {
    invariant start + at >= 0 and utf8_chars(rest) == letters[..start + at]
    invariant every done in at..@sets.size { @sets[done].includes(letters[start + done]) }

    spec before = rest
    letter = rest.next_back() else return false
    proof last_letter(before, rest.size)
    if not set.has(letter) { return false }
  }

  true
}

fn LetterSet.has(self, letter: Char) -> Bool {
  claim result == @includes(Int(letter))

  @ranges.any(((first, last)) => first <= letter <= last) != @is_negated
}

// Returns a condition that matches just these letters, even if they're operators.
pub fn Condition.exactly(text: Str) -> Condition {
  Condition { sets: text.char_list().map(letter => LetterSet { ranges: [(letter, letter)] }) }
}

pub fn Condition.followed_by(self, next: Condition) -> Condition {
  Condition { sets: @sets + next.sets }
}

pub fn Condition.reversed(self) -> Condition { Condition { sets: @sets.reversed() } }

// Returns the same condition, except that it doesn't match an empty text.
pub fn Condition.with_a_letter(self) -> Condition {
  if @sets.is_empty() { Condition { sets: [any_letter] } } else { self }
}

// Returns the position of the first condition that an earlier one covers, and of the first that
// covers it.
pub fn first_covered(conditions: [Condition]) -> (Size, Size)? {
  for at, condition in conditions {
    example = condition.example() else {
      // It matches nothing, so any other covers it.
      if at > 0 { return (at, 0) }
      continue
    }

    // Trying one text first is much faster than comparing the sets.
    found = conditions[..at].find_where(
      earlier => earlier.matches_start(example) and earlier.covers(condition)
    )

    if found is some(earlier) { return (at, earlier) }
  }

  none
}

// Returns a text that the condition matches, if there is one.
fn Condition.example(self) -> Text? {
  var text = ""
  for set in @sets { text.push_char(try set.letter_outside(no_letter)) }
  text
}

// Whether this matches the start of every text whose start the other matches.
fn Condition.covers(self, other: Condition) -> Bool {
  @sets.size <= other.sets.size
    and every at, set in @sets { other.sets[at].letter_outside(set) is none }
}

// Returns a letter that's in this set and not in the other, if there is one.
fn LetterSet.letter_outside(self, other: LetterSet) -> Char? {
  // A run of such letters begins at the edge of a range, or where one of Unicode's two runs does.
  var edges: List<u32> = [0, 0xe000]
  for (first, last) in @ranges + other.ranges { edges.extend([u32(first), u32(last) + 1]) }
  for edge in edges {
    if Char.of(edge) is some(letter) and @has(letter) and not other.has(letter) { return letter }
  }

  none
}

// The claims are written in terms of these definitions, which are never compiled. A letter is a
// code point.

pub spec fn Condition.begins(self, letters: [Int]) -> Bool {
  @sets.size <= letters.size and every at, set in @sets { set.includes(letters[at]) }
}

pub spec fn Condition.ends(self, letters: [Int]) -> Bool {
  start = letters.size - @sets.size
  start >= 0 and every at, set in @sets { set.includes(letters[start + at]) }
}

spec fn LetterSet.includes(self, letter: Int) -> Bool {
  is_listed = any range in @ranges { Int(range.0) <= letter <= Int(range.1) }
  if @is_negated { not is_listed } else { is_listed }
}

proof fn last_letter(text: Str, at: Int) {
  require 0 <= at < text.size, text.is_boundary(at)
  require at + utf8_width(text[at]) == text.size, utf8_whole(text, at)

  claim utf8_chars(text) == utf8_chars(text.bytes[..at]) + [utf8_point(text, at)]

  utf8_chars_cut(text, at)
}

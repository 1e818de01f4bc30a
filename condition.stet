// A pattern for the letters next to an affix, such as "[^aeiou]" or "[cs]h".
import unicode { is_scalar_value }
import ./problem { Problem }

// Has one set for each letter that it looks at. An empty condition matches anything.
pub type Condition { sets: List<LetterSet> = [] }

type LetterSet { ranges: List<(Char, Char)>, is_negated: Bool = false }

const any_letter = LetterSet { ranges: [], is_negated: true }
const no_letter = LetterSet { ranges: [] }

// Whoever writes one of these expects a regular expression or a list. If it were read as a letter,
// their rule would silently never fit.
const operators: List<Char> = [
  '^', '$', '*', '+', '?', '|', '(', ')', '{', '}', ']', '\\', ',', ';',
]

// Reads letters, "." for any letter, and sets such as "[a-fx]" or "[^aeiou]". A letter is one code
// point.
pub fn Condition.parse(pattern: Str) -> Condition fails Problem {
  var sets = List<LetterSet>(), rest = pattern
  while rest.next_char() is some(letter) {
    if letter == '[' {
      (inside, after) = rest.cut(']')
      rest = after else fail :bad_condition(pattern)
      sets.push(parse_set(inside, pattern))
    } else if letter == '.' {
      sets.push(any_letter)
    } else if operators.has(letter) {
      fail :bad_condition(pattern)
    } else {
      sets.push(LetterSet { ranges: [(letter, letter)] })
    }
  }

  Condition { sets }
}

fn parse_set(inside: Str, pattern: Str) -> LetterSet fails Problem {
  letters = inside.trim_prefix("^").char_list()
  if letters.is_empty() { fail :bad_condition(pattern) }

  // A [ means that this set was left open, and a backslash is meant as an escape. If either were
  // read as a letter, the rule would silently fit the wrong words.
  if letters.has('[') or letters.has('\\') { fail :bad_condition(pattern) }

  var ranges = List<(Char, Char)>(), at = 0
  while at < letters.size {
    // The two look like one letter, but the set would fit a word that has either by itself.
    if at > 0 and is_mark(letters[at]) and not is_mark(letters[at - 1]) {
      fail :marked_letter_in_set(pattern)
    }

    last = if at + 2 < letters.size and letters[at + 1] == '-' { at + 2 } else { at }
    if letters[at] > letters[last] { fail :bad_condition(pattern) }
    ranges.push((letters[at], letters[last]))
    at = last + 1
  }

  LetterSet { ranges, is_negated: inside.starts_with("^") }
}

fn is_mark(letter: Char) -> Bool {
  unicode.category(letter) is :nonspacing_mark | :spacing_mark | :enclosing_mark
}

pub fn Condition.matches_start(self, text: Str) -> Bool {
  claim result == @begins(utf8_chars(text))

  var rest = text
  for at, set in @sets {
    invariant at <= utf8_chars(text).size and utf8_chars(rest) == utf8_chars(text)[at..]

    letter = rest.next_char() else return false
    if not set.has(letter) { return false }
  }

  true
}

pub fn Condition.matches_end(self, text: Str) -> Bool {
  spec letters = utf8_chars(text)
  spec start = letters.size - @sets.size

  claim result == @ends(letters)

  var rest = text
  for at, set in reverse @sets {
    invariant start + at >= 0 and utf8_chars(rest) == letters[..start + at]
    invariant every done in at..@sets.size { @sets[done].includes(letters[start + done]) }

    spec before = rest
    letter = rest.next_back() else return false
    proof last_letter(before, rest.size)
    if not set.has(letter) { return false }
  }

  true
}

fn LetterSet.has(self, letter: Char) -> Bool {
  claim result == @includes(Int(letter))

  @ranges.any(((first, last)) => first <= letter <= last) != @is_negated
}

// Returns a condition that matches just these letters, even if they're operators.
pub fn Condition.exactly(text: Str) -> Condition {
  spec own = utf8_chars(text)

  claim result.size() == own.size
  claim every letters: List<Int> { result.begins(letters) == letters.starts_with(own) }
  claim every letters: List<Int> { result.ends(letters) == letters.ends_with(own) }

  Condition { sets: text.char_list().map(letter => LetterSet { ranges: [(letter, letter)] }) }
}

pub fn Condition.followed_by(self, next: Condition) -> Condition {
  claim every letters: List<Int> {
    result.begins(letters) == (@begins(letters) and next.begins(letters[@size()..]))
  }

  claim every letters: List<Int> {
    result.ends(letters) == (next.ends(letters) and @ends(letters[..letters.size - next.size()]))
  }

  Condition { sets: @sets + next.sets }
}

pub fn Condition.reversed(self) -> Condition {
  claim every letters: List<Int> { result.begins(letters.reversed()) == @ends(letters) }

  Condition { sets: @sets.reversed() }
}

// Returns the same condition, except that it doesn't match an empty text.
pub fn Condition.with_a_letter(self) -> Condition {
  claim every letters: List<Int> {
    result.begins(letters) == (letters.size > 0 and @begins(letters))
      and result.ends(letters) == (letters.size > 0 and @ends(letters))
  }

  if @sets.is_empty() { Condition { sets: [any_letter] } } else { self }
}

// Returns the position of the first condition that an earlier one covers, and of the first that
// covers it. A pair only counts if `may_cover(earlier, at)`.
pub fn first_covered(
  conditions: [Condition],
  may_cover: pure fn(Size, Size) -> Bool,
) -> (Size, Size)? {
  claim if result is some((at, earlier)) {
    earlier < at < conditions.size
      and conditions[at].is_within(conditions[earlier])
      and may_cover(earlier, at)
  }

  var index = ConditionIndex {}
  for at, condition in conditions {
    example = condition.example() else {
      // It matches nothing, so any other covers it.
      for earlier in 0..at {
        if may_cover(earlier, at) { return (at, earlier) }
      }

      continue
    }

    // Whatever covers it has to match its example, which is much faster to try.
    for earlier in index.candidates(example) {
      above = conditions[..at].get(earlier) else panic("only earlier conditions are indexed")
      if above.matches_letters(example) and above.covers(condition) and may_cover(earlier, at) {
        return (at, earlier)
      }
    }

    index.add(condition, example, at)
  }

  none
}

// Saves comparing every two of an affix's rules, of which there may be thousands. It groups their
// positions by the places where they allow just one letter, and then by those letters.
type ConditionIndex { groups: Map<List<Int>, Map<List<Char>, List<Size>>> = Map() }

fn ConditionIndex.add(edit self, condition: Condition, example: [Char], position: Size) {
  var places = List<Int>()
  for at, set in condition.sets {
    if not set.is_negated and set.ranges is [(first, last)] and first == last { places.push(at) }
  }

  edit group = @groups.get_or_insert(places, Map())
  group.get_or_insert(letters_at(example, places), []).push(position)
}

// Returns some positions, in order. They include that of each condition that matches these letters.
fn ConditionIndex.candidates(self, letters: [Char]) -> List<Size> {
  var found = List<Size>()
  for places, group in @groups {
    if group.get(letters_at(letters, places)) is some(positions) { found.extend(positions) }
  }

  found.sort()
  found
}

fn letters_at(letters: [Char], places: [Int]) -> List<Char> {
  places.filter_map(at => letters.get(at))
}

// Returns some letters that the condition matches, if there are any.
fn Condition.example(self) -> List<Char>? {
  claim if result is none {
    any set in @sets { set.is_within(no_letter) }
  }

  var letters = List<Char>()
  for set in @sets { letters.push(try set.letter_outside(no_letter)) }
  letters
}

fn Condition.matches_letters(self, letters: [Char]) -> Bool {
  @sets.size <= letters.size and every at, set in @sets { set.has(letters[at]) }
}

// Whether this matches the start of every text whose start the other matches.
fn Condition.covers(self, other: Condition) -> Bool {
  claim if result { other.is_within(self) }

  @sets.size <= other.sets.size
    and every at, set in @sets { other.sets[at].letter_outside(set) is none }
}

// Returns a letter that's in this set and not in the other, if there is one.
fn LetterSet.letter_outside(self, other: LetterSet) -> Char? {
  claim if result is none { @is_within(other) }

  // A run of such letters begins at the edge of a range, or where one of Unicode's two runs does.
  ranges = @ranges + other.ranges
  edges = ranges.map(range => u32(range.0)) + ranges.map(range => u32(range.1) + 1) + [0, 0xe000]
  for edge in edges {
    if Char.of(edge) is some(letter) and @has(letter) and not other.has(letter) { return letter }
  }

  prove every letter: Int { @is_within_at(other, letter) } by { edges_decide(self, other, letter) }
  none
}

// The claims are written in terms of these definitions, which are never compiled. A letter is a
// code point.

pub spec fn Condition.begins(self, letters: [Int]) -> Bool {
  @sets.size <= letters.size and every at, set in @sets { set.includes(letters[at]) }
}

pub spec fn Condition.ends(self, letters: [Int]) -> Bool {
  start = letters.size - @sets.size
  start >= 0 and every at, set in @sets { set.includes(letters[start + at]) }
}

spec fn LetterSet.includes(self, letter: Int) -> Bool {
  is_listed = any range in @ranges { Int(range.0) <= letter <= Int(range.1) }
  if @is_negated { not is_listed } else { is_listed }
}

// Whether the other condition begins every text that this one begins.
pub spec fn Condition.is_within(self, other: Condition) -> Bool {
  every letters: List<Int> {
    if (every letter in letters { is_scalar_value(letter) }) and @begins(letters) {
      other.begins(letters)
    }
  }
}

pub spec fn Condition.size(self) -> Int { @sets.size }

spec fn LetterSet.is_within(self, other: LetterSet) -> Bool {
  every letter: Int { @is_within_at(other, letter) }
}

spec fn LetterSet.is_within_at(self, other: LetterSet, letter: Int) -> Bool {
  if is_scalar_value(letter) and @includes(letter) { other.includes(letter) } else { true }
}

// A letter that's at no edge is in the same sets as the one before it.
proof fn edges_decide(set: LetterSet, other: LetterSet, letter: Int) {
  require set.is_within_at(other, 0), set.is_within_at(other, 0xe000)
  require every range in set.ranges + other.ranges {
    set.is_within_at(other, Int(range.0)) and set.is_within_at(other, Int(range.1) + 1)
  }

  claim set.is_within_at(other, letter)

  decreases max(letter, 0)

  if letter > 0 { edges_decide(set, other, letter - 1) }
}

proof fn last_letter(text: Str, at: Int) {
  require 0 <= at < text.size, text.is_boundary(at)
  require at + utf8_width(text[at]) == text.size, utf8_whole(text, at)

  claim utf8_chars(text) == utf8_chars(text.bytes[..at]) + [utf8_point(text, at)]

  utf8_chars_cut(text, at)
}

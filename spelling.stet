// How one affix changes the spelling of a word, in both directions.
import unicode
import ./condition { Condition, first_covered }
import ./membership { Membership }
import ./records { Side }

// Takes `strip` off one end of a stem and puts `add` there, if the rest meets the condition. If
// it has any classes, it's only for the entries that have one of them.
pub data Change { strip: Text, add: Text, condition: Condition, classes: List<Text> = [] }

// The first of the changes that fits a stem is the one that's made.
pub data Spelling { side: Side, changes: List<Change> }

// Returns the stem with the affix on it, for an entry that has these classes, or none if no change
// fits.
pub fn Spelling.attach(self, stem: Str, classes: [Text]) -> Text? {
  claim if result is some(word) {
    any at, change in @changes {
      @is_first_to_fit(at, stem, classes) and links(@side, change, stem, word)
    }
  }

  claim (result is none)
    == every change in @changes { not (change.is_for(classes) and change.fits(@side, stem)) }

  claim every at, change in @changes {
    if @is_first_to_fit(at, stem, classes) {
      result is some(word) and word == change.applied(@side, stem)
    }
  }

  for change in @changes {
    rest = without(@side, stem, change.strip) else continue
    if rest.is_empty() and change.add.is_empty() { continue }
    if not change.classes.is_empty() and not change.classes.any(one => classes.has(one)) {
      continue
    }

    if meets(@side, rest, change.condition) { return joined(@side, rest, change.add) }
  }

  none
}

// Returns each stem that `attach` turns into this word, for an entry with any classes.
pub fn Spelling.detach(self, word: Str) -> List<Text> {
  claim every stem in result {
    any classes: List<Text> { @attach(stem, classes) == word }
  }

  claim every stem: Text {
    every classes: List<Text> {
      if @attach(stem, classes) == word { result.has(stem) }
    }
  }

  var stems = List<Text>()
  for at, change in @changes {
    invariant every stem: Text {
      every classes: List<Text> {
        if @attach(stem, classes) == word and any done in 0..at {
          @is_first_to_fit(done, stem, classes) and links(@side, @changes[done], stem, word)
        } {
          stems.has(stem)
        }
      }
    }

    rest = without(@side, word, change.add) else continue
    stem = joined(@side, rest, change.strip)
    if not stems.has(stem) and @makes(stem, word, at) { stems.push(stem) }
  }

  stems
}

// Whether the stem becomes the word for an entry that has just enough classes for one change. The
// stem may not meet its condition, or an earlier change may fit it too, and further classes would
// only let more of those fit.
fn Spelling.makes(self, stem: Str, word: Str, at: Size) -> Bool {
  proved require at < @changes.size

  claim if result {
    any classes: List<Text> { @attach(stem, classes) == word }
  }

  claim every classes: List<Text> {
    if @attach(stem, classes) == word and @is_first_to_fit(at, stem, classes) { result }
  }

  wanted = @changes[at].classes[..]
  if wanted.is_empty() { return @attach(stem, []) == word }
  wanted.any(class => @attach(stem, [class]) == word)
}

// Returns the position of the first change that one above it hides, and of the first that hides it.
// A change hides another if it fits every word that the other fits, in every entry that it's for.
pub fn Spelling.first_hidden(self, membership: Membership) -> (Size, Size)? {
  claim if result is some((hidden, above)) { @hides(membership, above, hidden) }

  patterns = @changes.map(change => change.pattern(@side))
  (hidden, above) = try first_covered(patterns, (upper, lower) => {
    @changes[upper].is_for_all_of(@changes[lower], membership)
  })

  prove every stem: Text {
    if stem != "" and @changes[hidden].fits(@side, stem) { @changes[above].fits(@side, stem) }
  } by {
    // A change fits just when its pattern begins the stem's letters, and one pattern covers the
    // other.
    fits_by_letters(@changes[hidden], @side, stem)
    fits_by_letters(@changes[above], @side, stem)
    unicode.utf8_decodes_to_scalars(stem)
    prove patterns[hidden].begins(inward(@side, utf8_chars(stem)))
    prove every letter in inward(@side, utf8_chars(stem)) { unicode.is_scalar_value(letter) }
    prove patterns[above].begins(inward(@side, utf8_chars(stem)))
  }

  (hidden, above)
}

// Whether this change is for every entry that the other is for, listed or not.
fn Change.is_for_all_of(self, other: Change, membership: Membership) -> Bool {
  claim if result { @reaches_as_far_as(other, membership) }

  @classes.is_empty()
    or (not other.classes.is_empty() and membership.implies(other.classes, @classes))
}

// Returns what a word's letters have to match for this change to fit, from the affix's end inward.
fn Change.pattern(self, side: Side) -> Condition {
  claim every letters: List<Int> {
    if letters.size > 0 {
      @fits_letters(side, letters) == result.begins(inward(side, letters))
    }
  }

  // No word is empty, either before the change or after it.
  rest = if @strip == "" or @add == "" { @condition.with_a_letter() } else { @condition }
  match side {
    :prefix => Condition.exactly(@strip).followed_by(rest)
    :suffix => rest.followed_by(Condition.exactly(@strip)).reversed()
  }
}

fn without(side: Side, word: Str, part: Str) -> Str? {
  match side {
    :prefix => word.strip_prefix(part)
    :suffix => word.strip_suffix(part)
  }
}

fn joined(side: Side, rest: Str, part: Str) -> Text {
  match side {
    :prefix => part + rest
    :suffix => rest + part
  }
}

fn meets(side: Side, rest: Str, condition: Condition) -> Bool {
  match side {
    :prefix => condition.matches_start(rest)
    :suffix => condition.matches_end(rest)
  }
}

// The claims are written in terms of these definitions, which are never compiled.

spec fn Spelling.is_first_to_fit(self, at: Int, stem: [u8], classes: [Text]) -> Bool {
  0 <= at < @changes.size
    and @changes[at].is_for(classes)
    and @changes[at].fits(@side, stem)
    and every earlier in @changes[..at] {
      not (earlier.is_for(classes) and earlier.fits(@side, stem))
    }
}

// Whether the change is for an entry that has these classes.
pub spec fn Change.is_for(self, classes: [Text]) -> Bool {
  @classes.size == 0 or any class in @classes { classes.has(class) }
}

// Whatever names an entry lists, if the other change is for it then so is this one.
spec fn Change.reaches_as_far_as(self, other: Change, membership: Membership) -> Bool {
  every names: List<Text> {
    every classes: List<Text> {
      if membership.resolves_to(names, classes) and other.is_for(classes) { @is_for(classes) }
    }
  }
}

// Whether one change is above another, and fits every word of every entry that the other fits.
pub spec fn Spelling.hides(self, membership: Membership, above: Int, hidden: Int) -> Bool {
  0 <= above < hidden < @changes.size
    and @changes[above].reaches_as_far_as(@changes[hidden], membership)
    and every stem: Text {
      if stem != "" and @changes[hidden].fits(@side, stem) { @changes[above].fits(@side, stem) }
    }
}

spec fn inward(side: Side, letters: [Int]) -> [Int] {
  if side == :prefix { letters } else { letters.reversed() }
}

// Whether the stem has the strip at this side, the rest meets the condition, and a word is left.
spec fn Change.fits(self, side: Side, stem: [u8]) -> Bool {
  kept = stem.size - @strip.size
  kept >= 0 and kept + @add.size > 0 and match side {
    :prefix => stem[..@strip.size] == @strip and @condition.begins(utf8_chars(stem[@strip.size..]))
    :suffix => stem[kept..] == @strip and @condition.ends(utf8_chars(stem[..kept]))
  }
}

// The same, for a stem's letters in place of its bytes.
spec fn Change.fits_letters(self, side: Side, letters: [Int]) -> Bool {
  strip = utf8_chars(@strip)
  kept = letters.size - strip.size
  kept >= 0 and kept + @add.size > 0 and match side {
    :prefix => letters[..strip.size] == strip and @condition.begins(letters[strip.size..])
    :suffix => letters[kept..] == strip and @condition.ends(letters[..kept])
  }
}

spec fn Change.applied(self, side: Side, stem: [u8]) -> [u8] {
  require @strip.size <= stem.size

  match side {
    :prefix => @add.bytes + stem[@strip.size..]
    :suffix => stem[..stem.size - @strip.size] + @add.bytes
  }
}

// Whether a stem and a word differ only by this change.
spec fn links(side: Side, change: Change, stem: Str, word: Str) -> Bool {
  without(side, stem, change.strip) is some(rest) and without(side, word, change.add) == rest
}

proof fn fits_by_letters(change: Change, side: Side, stem: Str) {
  claim change.fits(side, stem) == change.fits_letters(side, utf8_chars(stem))

  letters = utf8_chars(stem)
  strip = utf8_chars(change.strip)
  if change.fits(side, stem) {
    at = if side == :prefix { 0 } else { stem.size - change.strip.size }
    utf8_match(stem, change.strip, at)
    utf8_chars_cut(stem, if side == :prefix { change.strip.size } else { at })
  } else if change.fits_letters(side, letters) {
    unicode.utf8_round_trips_text(change.strip)
    cut_letters(stem, if side == :prefix { strip.size } else { letters.size - strip.size })
  }
}

// A text's letters can be cut anywhere, and the two parts spell the two parts of its bytes.
proof fn cut_letters(text: Str, at: Int) {
  require 0 <= at <= utf8_chars(text).size

  spec head = unicode.utf8_of_chars(utf8_chars(text)[..at])
  spec tail = unicode.utf8_of_chars(utf8_chars(text)[at..])

  claim text.bytes == head + tail
  claim utf8_chars(head) == utf8_chars(text)[..at] and utf8_chars(tail) == utf8_chars(text)[at..]

  unicode.utf8_round_trips_chars(utf8_chars(text)[..at])
  unicode.utf8_round_trips_text(head + tail)
}

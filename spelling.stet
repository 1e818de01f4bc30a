// How one affix changes the spelling of a word, in both directions.
import ./condition { Condition, first_covered }

pub type Side = prefix | suffix

// Takes `strip` off one end of a stem and puts `add` there, if the rest meets the condition.
pub data Change { strip: Text, add: Text, condition: Condition }

// The first of the changes that fits a stem is the one that's made.
pub data Spelling { side: Side, changes: List<Change> }

// Returns the stem with the affix on it, or none if no change fits.
pub fn Spelling.attach(self, stem: Str) -> Text? {
  claim if result is some(word) {
    any change in @changes { @side.links(change, stem, word) }
  }

  claim (result is none) == every change in @changes { not change.fits(@side, stem) }
  claim every at, change in @changes {
    if @is_first_to_fit(at, stem) { result is some(word) and word == change.applied(@side, stem) }
  }

  for at, change in @changes {
    invariant every earlier in @changes[..at] { not earlier.fits(@side, stem) }

    rest = @side.without(stem, change.strip) else continue
    if rest.is_empty() and change.add.is_empty() { continue }
    if @side.meets(rest, change.condition) { return @side.joined(rest, change.add) }
  }

  none
}

// Returns each stem that `attach` turns into this word.
pub fn Spelling.detach(self, word: Str) -> List<Text> {
  claim every stem in result { @attach(stem) == word }
  claim every stem: Text {
    if @attach(stem) == word { result.has(stem) }
  }

  var stems = List<Text>()
  for at, change in @changes {
    invariant every stem: Text {
      if @attach(stem) == word and any done in @changes[..at] { @side.links(done, stem, word) } {
        stems.has(stem)
      }
    }

    rest = @side.without(word, change.add) else continue
    stem = @side.joined(rest, change.strip)

    // The stem may not meet the condition, or an earlier change may fit it too.
    if @attach(stem) == word and not stems.has(stem) { stems.push(stem) }
  }

  stems
}

// Returns the position of the first change that one above it hides, and of the first that hides it.
// A change hides another if it fits every word that the other fits.
pub fn Spelling.first_hidden(self) -> (Size, Size)? {
  first_covered(@changes.map(change => change.pattern(@side)))
}

// Returns what a word's letters have to match for this change to fit, from the affix's end inward.
fn Change.pattern(self, side: Side) -> Condition {
  // No word is empty, either before the change or after it.
  rest = if @strip == "" or @add == "" { @condition.with_a_letter() } else { @condition }
  match side {
    :prefix => Condition.exactly(@strip).followed_by(rest)
    :suffix => rest.followed_by(Condition.exactly(@strip)).reversed()
  }
}

fn Side.without(self, word: Str, part: Str) -> Str? {
  match self {
    :prefix => word.strip_prefix(part)
    :suffix => word.strip_suffix(part)
  }
}

fn Side.joined(self, rest: Str, part: Str) -> Text {
  match self {
    :prefix => part + rest
    :suffix => rest + part
  }
}

fn Side.meets(self, rest: Str, condition: Condition) -> Bool {
  match self {
    :prefix => condition.matches_start(rest)
    :suffix => condition.matches_end(rest)
  }
}

// The claims are written in terms of these definitions, which are never compiled.

spec fn Spelling.is_first_to_fit(self, at: Int, stem: [u8]) -> Bool {
  0 <= at < @changes.size
    and @changes[at].fits(@side, stem)
    and every earlier in @changes[..at] { not earlier.fits(@side, stem) }
}

// Whether the stem has the strip at this side, the rest meets the condition, and a word is left.
spec fn Change.fits(self, side: Side, stem: [u8]) -> Bool {
  kept = stem.size - @strip.size
  kept >= 0 and kept + @add.size > 0 and match side {
    :prefix => stem[..@strip.size] == @strip and @condition.begins(utf8_chars(stem[@strip.size..]))
    :suffix => stem[kept..] == @strip and @condition.ends(utf8_chars(stem[..kept]))
  }
}

spec fn Change.applied(self, side: Side, stem: [u8]) -> [u8] {
  require @strip.size <= stem.size

  match side {
    :prefix => @add.bytes + stem[@strip.size..]
    :suffix => stem[..stem.size - @strip.size] + @add.bytes
  }
}

// Whether a stem and a word differ only by this change.
spec fn Side.links(self, change: Change, stem: Str, word: Str) -> Bool {
  @without(stem, change.strip) is some(rest) and @without(word, change.add) == rest
}

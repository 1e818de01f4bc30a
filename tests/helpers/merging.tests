// The model of listing a word again, which merges its entries by hand.
import affixes { Entry }
import ./model { Language, sound_entries }

fn merged_spellings(earlier: [Text], later: [Text]) -> List<Text>? {
  if earlier.is_empty() == later.is_empty() { earlier + later } else { none }
}

// Returns none if the later entry gives something twice, or just one of them says that it's absent.
fn merged(earlier: Entry, later: Entry) -> Entry? {
  if Set.of(later.irregulars.map(one => one.affixes)).size < later.irregulars.size { return none }
  if Set.of(later.stems.map(stem => stem.name)).size < later.stems.size { return none }

  var both = Entry { ..earlier, classes: earlier.classes + later.classes }
  for irregular in later.irregulars {
    if edit both.irregulars.first_where(own => own.affixes == irregular.affixes) is some(same) {
      same.forms = try merged_spellings(same.forms, irregular.forms)
    } else {
      both.irregulars.push(irregular)
    }
  }

  for stem in later.stems {
    if edit both.stems.first_where(own => own.name == stem.name) is some(same) {
      same.spellings = try merged_spellings(same.spellings, stem.spellings)
    } else {
      both.stems.push(stem)
    }
  }

  both
}

// Returns a language that lists each word and sense once, and whether each line went into it.
pub fn merged_by_hand(given: Language) -> (Language, List<Bool>) {
  var entries = Map<(Text, Text), Entry>(), accepted = List<Bool>()
  for line in given.entries {
    key: (Text, Text) = (line.word, line.sense)
    blank = Entry { word: line.word, sense: line.sense }
    if merged(entries.get(key) else blank, line) is some(entry)
        and sound_entries(Language { ..given, entries: [entry] }) == [entry] {
      entries[key] = entry
      accepted.push(true)
    } else {
      accepted.push(false)
    }
  }

  (Language { ..given, entries: entries.values() }, accepted)
}

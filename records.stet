// The records in which a user describes a language's rules and its word list.

pub type Side = prefix | suffix

// Takes `strip` off the affix's end of a word and puts `add` there, if the letters that are left at
// that end match `condition`. A condition has letters, "." and sets such as "[^aeiou]".
pub data Rule {
  strip: Text = "",
  add: Text = "",
  condition: Text = "",
  // If this names any classes, the rule only fits the words of an entry that has one of them.
  classes: List<Text> = [],
}

pub data Affix {
  name: Text,
  side: Side,
  // The first rule that fits a word is used. If none does, the word doesn't take this affix.
  rules: List<Rule>,
  // The affixes or classes that may share a word with this one. Either of a pair can name the
  // other.
  combines_with: List<Text> = [],
  // If this names any affixes or classes, a word that has this affix must have one of those too, as
  // in "undrinkable" but not "undrink". It combines with all of them.
  needs: List<Text> = [],
  // The names of the stems that it asks for, if it's a word's innermost prefix or suffix. It takes
  // the first that the entry gives.
  stems: List<Text> = [],
}

// A name for several affixes. Its members are affixes, or classes that come before it.
pub data Class { name: Text, members: List<Text> }

pub data Entry {
  word: Text,
  // Tells apart entries that are spelled alike, such as "lie" (recline) and "lie" (deceive).
  sense: Text = "",
  // The classes and single affixes that the word accepts. It has these classes, and those that they
  // name.
  classes: List<Text> = [],
  irregulars: List<Irregular> = [],
  stems: List<NamedStem> = [],
}

// What a word becomes with some affixes, in place of what their rules would make. Further affixes
// are attached to these forms. With no forms, it says that the word has none for these affixes.
pub data Irregular { affixes: List<Text>, forms: List<Text> }

// What takes the base word's place under an affix that asks for it by name. With no spellings, it
// says that the words which would be built on it don't exist.
pub data NamedStem { name: Text, spellings: List<Text> }

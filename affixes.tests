fn suffix(name: Str, add: Str, take combines_with: List<Text> = []) -> Affix {
  rules = [Rule { strip: "y", add: "i{add}", condition: "[^aeiou]" }, Rule { add }]
  Affix { name, side: :suffix, rules, combines_with }
}

fn english() -> Dictionary {
  affixes = [
    suffix("comparative", "er"),
    suffix("superlative", "est"),
    suffix("past", "ed"),
    suffix("hood", "hood", ["plural"]),
    Affix { name: "plural", side: :suffix, rules: [Rule { add: "s" }] },
    Affix { name: "possessive", side: :suffix, rules: [Rule { add: "'s", condition: "[^s]" }] },
    Affix {
      name: "un",
      side: :prefix,
      rules: [Rule { add: "un" }],
      combines_with: ["degree", "past"],
    },
  ]

  var dictionary =
    Dictionary(affixes, [Class { name: "degree", members: ["comparative", "superlative"] }])
  dictionary.add(Entry { word: "happy", classes: ["degree", "un"] })
  dictionary.add(Entry { word: "tall", classes: ["degree"] })
  dictionary.add(Entry { word: "lock", sense: "verb", classes: ["past", "un"] })
  dictionary.add(Entry { word: "lock", sense: "noun", classes: ["plural"] })
  dictionary
}

fn words(forms: [Form]) -> List<Text> { forms.map(form => form.word) }
fn shown(forms: [Form]) -> List<Text> { forms.map(form => "{form}") }

test "all the forms of a word are generated" {
  expect words(english().generate("happy"))
    == ["happy", "happier", "happiest", "unhappy", "unhappier", "unhappiest"]

  expect english().generate(each("sad", "happier", "")).is_empty()
}

test "a word only gets the affixes that its entry allows" {
  expect words(english().generate("tall")) == ["tall", "taller", "tallest"]
  expect english().inflect("tall", ["un"]).is_empty()
}

test "entries that are spelled alike keep their own affixes" {
  expect shown(english().generate("lock")) == [
    "lock = lock (verb)",
    "locked = lock (verb) + past",
    "unlock = lock (verb) + un",
    "unlocked = lock (verb) + past + un",
    "lock = lock (noun)",
    "locks = lock (noun) + plural",
  ]
}

test "one form can be asked for by its affixes" {
  expect words(english().inflect("happy", ["un", "superlative"])) == ["unhappiest"]
  expect words(english().inflect("happy", [])) == ["happy"]
  expect english().inflect("happy", ["comparative", "superlative"]).is_empty()
  expect english().inflect("happy", [each("degree", "typo")]) fails Invalid {
    problem: :not_an_affix(_),
    ..,
  }
}

test "a bad entry is refused, and changes nothing" {
  var dictionary = english()
  expect dictionary.add(Entry { word: "" }) fails Invalid { problem: :empty_word, .. }
  expect dictionary.add(Entry { word: "tall" }) fails Invalid { problem: :entry_listed_twice, .. }
  expect dictionary.add(Entry { word: "sad", classes: ["typo"] }) fails Invalid {
    subject: "sad",
    problem: :unknown_name("typo"),
  }

  expect dictionary.generate("sad").is_empty()
  expect dictionary.generate("tall") == english().generate("tall")
}

test "a word is analyzed back to its base" {
  expect shown(english().analyze("unhappiest")) == ["unhappiest = happy + superlative + un"]
  expect shown(english().analyze("happy")) == ["happy = happy"]
  expect english().base_words("unhappiest") == ["happy"]
}

test "a word that isn't a form has no analysis" {
  expect english()
    .analyze(each("untall", "happyest", "happierest", "unlocks", "un", "", "Happy"))
    .is_empty()
}

test "every analysis is returned, with the fewest affixes first" {
  var dictionary = english()
  dictionary.add(Entry { word: "unlock", classes: ["past"] })
  expect shown(dictionary.analyze("unlocked"))
    == ["unlocked = unlock + past", "unlocked = lock (verb) + past + un"]

  expect dictionary.analyze("lock").size == 2 and dictionary.base_words("lock") == ["lock"]
}

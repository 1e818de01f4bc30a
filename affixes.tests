fn suffix(name: Str, add: Str, take combines_with: List<Text> = []) -> Affix {
  rules = [Rule { strip: "y", add: "i{add}", condition: "[^aeiou]" }, Rule { add }]
  Affix { name, side: :suffix, rules, combines_with }
}

fn english() -> Dictionary {
  affixes = [
    suffix("comparative", "er"),
    suffix("superlative", "est"),
    suffix("past", "ed"),
    suffix("hood", "hood", ["plural"]),
    Affix { name: "plural", side: :suffix, rules: [Rule { add: "s" }] },
    Affix {
      name: "possessive",
      side: :suffix,
      rules: [Rule { add: "'s", condition: "[^s]" }],
      combines_with: ["plural"],
    },
    Affix {
      name: "un",
      side: :prefix,
      rules: [Rule { add: "un" }],
      combines_with: ["degree", "past"],
    },
  ]

  var dictionary =
    Dictionary(affixes, [Class { name: "degree", members: ["comparative", "superlative"] }])
  dictionary.add(Entry { word: "happy", classes: ["degree", "un"] })
  dictionary.add(Entry { word: "tall", classes: ["degree"] })
  dictionary.add(Entry { word: "lock", sense: "verb", classes: ["past", "un"] })
  dictionary.add(Entry { word: "lock", sense: "noun", classes: ["plural"] })
  dictionary
}

fn words(forms: [Form]) -> List<Text> { forms.map(form => form.word) }
fn shown(forms: [Form]) -> List<Text> { forms.map(form => "{form}") }

test "all the forms of a word are generated" {
  expect words(english().generate("happy"))
    == ["happy", "happier", "happiest", "unhappy", "unhappier", "unhappiest"]

  expect english().generate(each("sad", "happier", "")).is_empty()
}

test "a word only gets the affixes that its entry allows" {
  expect words(english().generate("tall")) == ["tall", "taller", "tallest"]
  expect english().inflect("tall", ["un"]).is_empty()
}

test "entries that are spelled alike keep their own affixes" {
  expect shown(english().generate("lock")) == [
    "lock = lock (verb)",
    "locked = lock (verb) + past",
    "unlock = lock (verb) + un",
    "unlocked = lock (verb) + past + un",
    "lock = lock (noun)",
    "locks = lock (noun) + plural",
  ]
}

test "one form can be asked for by its affixes" {
  expect words(english().inflect("happy", ["un", "superlative"])) == ["unhappiest"]
  expect words(english().inflect("happy", [])) == ["happy"]
  expect english().inflect("happy", ["comparative", "superlative"]).is_empty()
  expect english().inflect("happy", [each("degree", "typo")]) fails Invalid {
    problem: :not_an_affix(_),
    ..,
  }
}

test "a class of one affix isn't an affix" {
  dictionary = Dictionary([suffix("past", "ed")], [Class { name: "verb", members: ["past"] }])
  expect dictionary.inflect("go", ["verb"]) fails Invalid { problem: :not_an_affix("verb"), .. }
}

test "an affix can't be asked for twice" {
  expect english().inflect("happy", ["un", "superlative", "un"]) fails Invalid {
    subject: "happy",
    problem: :affix_repeated("un"),
  }
}

test "a bad entry is refused, and changes nothing" {
  var dictionary = english()
  expect dictionary.add(Entry { word: "" }) fails Invalid { problem: :empty_word, .. }
  expect dictionary.add(Entry { word: "tall", classes: ["un", "typo"] }) fails Invalid {
    subject: "tall",
    problem: :unknown_name("typo"),
  }

  expect dictionary.add(Entry { word: "sad", classes: ["typo"] }) fails Invalid {
    subject: "sad",
    problem: :unknown_name("typo"),
  }

  expect dictionary.generate("sad").is_empty()
  expect dictionary.generate("tall") == english().generate("tall")
}

test "a word is analyzed back to its base" {
  expect shown(english().analyze("unhappiest")) == ["unhappiest = happy + superlative + un"]
  expect shown(english().analyze("happy")) == ["happy = happy"]
  expect english().base_words("unhappiest") == ["happy"]
}

test "a word that isn't a form has no analysis" {
  expect english()
    .analyze(each("untall", "happyest", "happierest", "unlocks", "un", "", "Happy"))
    .is_empty()
}

test "every analysis is returned, with the fewest affixes first" {
  var dictionary = english()
  dictionary.add(Entry { word: "unlock", classes: ["past"] })
  expect shown(dictionary.analyze("unlocked"))
    == ["unlocked = unlock + past", "unlocked = lock (verb) + past + un"]

  expect dictionary.analyze("lock").size == 2 and dictionary.base_words("lock") == ["lock"]
}

fn irregular(take affixes: List<Text>, take forms: List<Text>) -> Irregular {
  Irregular { affixes, forms }
}

fn english_with(
  word: Str,
  take classes: List<Text>,
  take irregulars: List<Irregular>,
) -> Dictionary {
  var dictionary = english()
  dictionary.add(Entry { word, classes, irregulars })
  dictionary
}

test "an irregular form suppresses the regular one, also under a prefix" {
  dictionary = english_with("do", ["past", "un"], [irregular(["past"], ["did"])])
  expect words(dictionary.generate("do")) == ["do", "did", "undo", "undid"]
  expect dictionary.generate("do").map(form => form.is_irregular) == [false, true, false, true]
  expect shown(dictionary.analyze("undid")) == ["undid = do + past + un"]
  expect dictionary.analyze(each("doed", "undoed", "dided")).is_empty()
  expect dictionary.generate("did").is_empty()
}

test "a later suffix builds on an irregular form, and an earlier one shields it" {
  classes: List<Text> = ["hood", "plural", "possessive"]
  dictionary = english_with("child", classes, [irregular(["plural"], ["children"])])
  expect words(dictionary.generate("child"))
    == ["child", "childhood", "children", "childhoods", "child's", "children's"]

  expect dictionary.analyze(each("childs", "childrenhood")).is_empty()
}

test "an irregular form may have several spellings, or none, or be the base word" {
  dream = english_with("dream", ["past"], [irregular(["past"], ["dreamt", "dreamed", "dreamt"])])
  expect words(dream.generate("dream")) == ["dream", "dreamt", "dreamed"]
  expect shown(dream.analyze("dreamed")) == ["dreamed = dream + past"]

  must = english_with("must", ["past", "un"], [irregular(["past"], [])])
  expect words(must.generate("must")) == ["must", "unmust"]

  sheep = english_with("sheep", ["plural"], [irregular(["plural"], ["sheep"])])
  expect shown(sheep.analyze("sheep")) == ["sheep = sheep", "sheep = sheep + plural"]
}

test "an irregular prefix and suffix need a form for the word that has both" {
  classes: List<Text> = ["comparative", "un"]
  apart = [irregular(["un"], ["bad"]), irregular(["comparative"], ["better"])]
  expect english_with("good", classes, apart) fails Invalid {
    subject: "good",
    problem: :irregulars_clash(["comparative", "un"]),
  }

  dictionary = english_with("good", classes, apart + [irregular(["un", "comparative"], ["worse"])])
  expect words(dictionary.generate("good")) == ["good", "better", "bad", "worse"]
  expect dictionary.analyze(each("unbetter", "bader", "ungooder")).is_empty()
}

test "a bad irregular form is refused" {
  went = irregular(["past"], ["went"])
  expect english_with("go", [], [went]) fails Invalid { problem: :irregular_not_allowed(_), .. }
  expect english_with("go", ["past"], [went, went]) fails Invalid {
    problem: :form_given_twice(_),
    ..,
  }

  expect english_with("go", [], [irregular([], ["went"])]) fails Invalid {
    problem: :form_given_twice([]),
    ..,
  }

  expect english_with("go", ["past"], [irregular(["past"], [""])]) fails Invalid {
    problem: :empty_word,
    ..,
  }

  expect english_with("go", ["degree"], [irregular(["degree"], ["x"])]) fails Invalid {
    problem: :not_an_affix("degree"),
    ..,
  }

  expect english_with(
    "go",
    ["past", "plural"],
    [irregular(["past", "plural"], ["x"])],
  ) fails Invalid { problem: :not_combinable(_), .. }
}

test "an affix that needs another never stands alone" {
  var dictionary = Dictionary([
    suffix("able", "able"),
    Affix { name: "un", side: :prefix, rules: [Rule { add: "un" }], needs: ["able"] },
  ])

  dictionary.add(Entry { word: "drink", classes: ["able", "un"] })
  expect words(dictionary.generate("drink")) == ["drink", "drinkable", "undrinkable"]
  expect dictionary.analyze("undrink").is_empty()
}

test "two affixes that need each other make a circumfix, which an irregular stem can be part of" {
  var german = Dictionary([
    Affix {
      name: "participle",
      side: :suffix,
      rules: [Rule { strip: "en", add: "t" }],
      needs: ["ge"],
    },
    Affix { name: "ge", side: :prefix, rules: [Rule { add: "ge" }], needs: ["participle"] },
  ])

  classes: List<Text> = ["ge", "participle"]
  german.add(Entry { word: "hören", classes })
  german.add(Entry { word: "gehen", classes, irregulars: [irregular(["participle"], ["gangen"])] })
  expect words(german.generate("hören")) == ["hören", "gehört"]
  expect words(german.generate("gehen")) == ["gehen", "gegangen"]
  expect german.base_words("gegangen") == ["gehen"]
  expect german.analyze(each("gangen", "gegeht", "gehören")).is_empty()
}

test "an affix can't need only itself" {
  expect Dictionary([Affix { name: "a", side: :suffix, rules: [], needs: ["a"] }]) fails Invalid {
    subject: "a",
    problem: :need_never_met,
  }
}

test "a rule that an earlier one hides is refused, with its affix and both of their numbers" {
  rules = [
    Rule { add: "es", condition: "[sxz]" },
    Rule { add: "s", condition: "[^sxz]" },
    Rule { add: "es", condition: "[cs]h" },
  ]

  expect Dictionary([Affix { name: "plural", side: :suffix, rules }]) fails Invalid(invalid)
    and "{invalid}" == "plural: rule 3 can never be used, since rule 2 fits every word that it fits"
}

test "an entry that names an affix which it can never have is refused, and changes nothing" {
  var dictionary = Dictionary([
    suffix("able", "able"),
    Affix { name: "un_able", side: :prefix, rules: [Rule { add: "un" }], needs: ["able"] },
  ])

  dictionary.add(Entry { word: "think", classes: ["able", "un_able"] })
  expect dictionary.add(Entry { word: "drink", classes: ["un_able"] }) fails Invalid {
    subject: "drink",
    problem: :affix_never_used("un_able"),
  }

  expect dictionary.analyze("drink").is_empty() and dictionary.generate("think").size == 3

  // A refusal isn't remembered, either for the word or for its affixes.
  expect dictionary.add(Entry { word: "eat", classes: ["un_able"] }) fails Invalid { .. }
  dictionary.add(Entry { word: "drink", classes: ["able", "un_able"] })
  expect dictionary.base_words("undrinkable") == ["drink"]
}

test "a record's strip and addition may have brackets, which are plain letters" {
  rules = [Rule { strip: "[1]", add: "[2]" }, Rule { add: "[1]" }]
  var dictionary = Dictionary([Affix { name: "next", side: :suffix, rules }])
  for word in ["note", "page[1]"] { dictionary.add(Entry { word, classes: ["next"] }) }
  expect words(dictionary.generate("note")) == ["note", "note[1]"]
  expect words(dictionary.generate("page[1]")) == ["page[1]", "page[2]"]
}

test "a record's irregular form may be just a dash" {
  dash = each("–", "—", "−", "-")
  dictionary = english_with("dash", ["plural"], [irregular(["plural"], [dash])])
  expect dictionary.base_words(dash) == ["dash"]
}

fn past_with(take rules: List<Rule>) -> Dictionary {
  Dictionary(
    [Affix { name: "past", side: :suffix, rules }],
    [Class { name: "verb", members: ["past"] }, Class { name: "doubling", members: [] }],
  )
}

test "a rule for a class only spells the words of entries that have the class" {
  var dictionary = past_with([
    Rule { add: "ped", condition: "p", classes: ["doubling"] },
    Rule { add: "ted", condition: "t", classes: ["doubling"] },
    Rule { add: "ed" },
  ])

  for word in ["stop", "admit"] {
    dictionary.add(Entry { word, classes: ["verb", "doubling"] })
  }

  for word in ["develop", "visit"] { dictionary.add(Entry { word, classes: ["verb"] }) }

  (base, word) =
    each(("stop", "stopped"), ("admit", "admitted"), ("develop", "developed"), ("visit", "visited"))

  form = Form { word, base, sense: "", affixes: ["past"], is_irregular: false }
  expect dictionary.analyze(word) == [form] and dictionary.inflect(base, ["past"]) == [form]
  expect words(dictionary.generate(base)) == [base, word]
  expect dictionary.base_words("stoped").is_empty() and dictionary.analyze("developped").is_empty()
}

test "a rule can only be for classes" {
  name = each("nobody", "past", "")
  expect past_with([Rule { add: "ed", classes: ["verb", name] }]) fails Invalid(invalid)
    and "{invalid}" == "past: no class is named \"{name}\""
}

test "a rule for a class is hidden by one for all entries, and doesn't hide that" {
  (plain, doubled) = (Rule { add: "ed" }, Rule { add: "ped", classes: ["doubling"] })
  expect past_with([doubled, plain]) succeeds
  expect past_with([plain, doubled]) fails Invalid { subject: "past", problem: :rule_hidden(2, 1) }
}

fn ending(name: Str, add: Str, take stems: List<Text>) -> Affix {
  Affix { name, side: :suffix, rules: [Rule { strip: "er", add }], stems }
}

fn tener(take classes: List<Text>, take stems: List<NamedStem>) -> Dictionary {
  var spanish = Dictionary([
    ending("sg1", "o", ["first", "stressed"]),
    ending("sg2", "es", ["stressed"]),
    ending("pl1", "emos", []),
  ])

  spanish.add(Entry { word: "tener", classes, stems })
  spanish
}

const persons: List<Text> = ["sg1", "sg2", "pl1"]
const stressed = NamedStem { name: "stressed", spellings: ["tiener"] }

test "an affix takes the first stem that it asks for and that the entry gives" {
  expect words(tener(persons, [stressed]).generate("tener"))
    == ["tener", "tieno", "tienes", "tenemos"]

  spanish = tener(persons, [stressed, NamedStem { name: "first", spellings: ["tenger"] }])
  expect words(spanish.generate("tener")) == ["tener", "tengo", "tienes", "tenemos"]

  form = Form { word: "tengo", base: "tener", sense: "", affixes: ["sg1"], is_irregular: false }
  expect spanish.analyze("tengo") == [form] and spanish.inflect("tener", ["sg1"]) == [form]
  expect spanish.base_words("tienes") == ["tener"] and spanish.generate("tiener").is_empty()
  expect spanish.analyze(each("tiener", "tenger", "teno", "tieno", "tienemos")).is_empty()
}

test "a stem gives no form if it has no spellings, or no rule fits it" {
  first = NamedStem { name: "first", spellings: each([], ["teng"]) }
  expect words(tener(persons, [stressed, first]).generate("tener"))
    == ["tener", "tienes", "tenemos"]
}

test "a bad stem is refused" {
  expect tener(persons, [stressed, stressed]) fails Invalid {
    subject: "tener",
    problem: :stem_given_twice("stressed"),
  }

  expect tener(["pl1"], [stressed]) fails Invalid { problem: :stem_never_asked_for("stressed"), .. }
  expect tener(persons, [NamedStem { ..stressed, name: "sg1" }]) fails Invalid {
    problem: :stem_never_asked_for("sg1"),
    ..,
  }

  expect tener(persons, [NamedStem { ..stressed, spellings: ["tiener", ""] }]) fails Invalid {
    problem: :empty_word,
    ..,
  }
}

// Words that are listed more than once.
import affixes { BadLine, Dictionary, Entry, Invalid, Irregular }
import random
import ./helpers/answers { answers, expect_agreement }
import ./helpers/languages { inflecting_language, needy_language, repeating_language }
import ./helpers/merging { merged_by_hand }
import ./helpers/texts { forms, forms_of, load, refusal }
import ./helpers/writer { entry_line, is_at, laid_out, rules_lines }

const rules = "suffix able / +able / suffix past / +ped after p for doubling / +ed"
  + " / suffix plural; with possessive; on voiced / +es after [sv] / +s"
  + " / suffix possessive / +' after s / +'s / prefix un; with past / +un"
  + " / prefix non; needs able / +non / class doubling:"

fn analyses(dictionary: Dictionary, word: Str) -> List<Text> {
  dictionary.analyze(word).map(form => "{form}")
}

test "affixes from different lines or records may share a word" {
  word_list = "lock: past / the / lock: un"
  expect forms(rules, word_list) == ["lock", "locked", "unlock", "unlocked"]

  parsed = load(rules, word_list)
  var built = load(rules, "")
  built.add(Entry { word: "lock", classes: ["past"] })
  built.add(Entry { word: "the" })
  built.add(Entry { word: "lock", classes: ["un"] })
  expect built.generate("lock") == parsed.generate("lock")
  for form in parsed.generate("lock") {
    expect parsed.analyze(form.word) == [form] and built.analyze(form.word) == [form]
  }
}

test "a later line's affix is attached to an earlier line's irregular form" {
  word_list = "child: plural; plural = children / child: possessive"
  expect forms(rules, each(word_list, "{word_list} / {word_list}"))
    == ["child", "children", "child's", "children's"]
}

test "a word is spelled by the rules for the classes of all of its lines" {
  expect forms(rules, each("stop: past / stop: doubling", "stop: doubling / stop: past"))
    == ["stop", "stopped"]
}

test "a later line's class may replace the form that an earlier line's class gave" {
  latin = "suffix genitive / -us +i for second / + for fourth"
    + " / class second: genitive / class fourth: genitive"

  expect forms(latin, "manus: fourth / manus: second") == ["manus", "mani"]
}

test "an irregular form or a stem has the spellings of both lines, with the earlier first" {
  expect forms(rules, "cactus: plural; plural = cacti / cactus: plural; plural = cactuses, cacti")
    == ["cactus", "cacti", "cactuses"]

  expect forms(rules, "hoof: plural; stem voiced = hoov / hoof: plural; stem voiced = hoof")
    == ["hoof", "hooves", "hoofs"]

  expect forms(rules, "x: past un; past+un = z / x; un+past = y") == ["x", "xed", "unx", "z", "y"]
}

test "an irregular form or a stem replaces the regular form of another line" {
  (line, expected) = each(
    ("hoof: plural; plural = hooven", "hoof hooven"),
    ("hoof: plural; stem voiced = hoov", "hoof hooves"),
    ("hoof: plural; plural = -", "hoof"),
    ("hoof: plural; stem voiced = -", "hoof"),
  )

  expect forms(rules, each("hoof: plural / {line}", "{line} / hoof: plural")).join(" ") == expected
}

test "a line keeps the regular form by listing it beside the irregular one" {
  expect forms(rules, "brother: plural / brother; plural = brothers, brethren")
    == ["brother", "brothers", "brethren"]
}

test "a line may rely on what an earlier one allows, but not on a later one" {
  (first, second, expected) = each(
    ("wash: able", "wash: non", "wash washable nonwashable"),
    ("ox: plural", "ox; plural = oxen", "ox oxen"),
    ("wife: plural", "wife; stem voiced = wiv", "wife wives"),
  )

  expect forms(rules, "{first} / {second}").join(" ") == expected
  expect refusal(rules, "{second} / {first}").starts_with("line 1 of the word list")
}

test "a line can't rely on the lines of another word or sense" {
  last = each("dry / dry: non", "dry: able / wash (cloth): non", "the / dry: non")
  expect refusal(rules, "wash: able / wash: non / {last}")
    .starts_with("line 4 of the word list: no form of this entry could have \"non\"")
}

test "a line only joins those that have its sense" {
  dictionary = load(rules, "saw (tool): plural / saw (cut): past / saw / saw (tool): possessive")
  expect analyses(dictionary, "saw") == ["saw = saw (tool)", "saw = saw (cut)", "saw = saw"]
  expect analyses(dictionary, "saws'") == ["saws' = saw (tool) + plural + possessive"]
  expect analyses(dictionary, "sawed") == ["sawed = saw (cut) + past"]
  expect forms(rules, "saw: past / saw (): plural") == ["saw", "sawed", "saws"]
}

test "an entry keeps its place among the analyses of a form that a later line gives" {
  clause = each("plural = leaves", "stem voiced = leav")
  dictionary = load(rules, "leaf: plural / lief: plural; {clause} / leaf; {clause}")
  expect dictionary.base_words("leaves") == ["leaf", "lief"]
}

test "a line is refused if just one of the two says that there's no such form or stem" {
  (head, subject) = each(("plural", "a form for plural"), ("stem voiced", "the stem \"voiced\""))
  (denied, given) = ("advice: plural; {head} = -", "advice: plural; {head} = advices")
  expect refusal(rules, each("{denied} / {given}", "{given} / {denied}"))
    == "line 2 of the word list: the word is already listed, "
      + "and the two disagree on whether {subject} exists"

  expect forms(rules, "{denied} / {denied}") == ["advice"]
}

test "a later line still can't give an irregular form or a stem twice" {
  first = each("ox", "ox: plural; plural = oxen; stem voiced = ov")
  expect refusal(rules, "{first} / ox: plural; plural = oxen; plural = oxes")
    == "line 2 of the word list: the forms for plural are given twice"

  expect refusal(rules, "{first} / ox: plural; stem voiced = ov; stem voiced = ov")
    == "line 2 of the word list: the stem \"voiced\" is given twice"
}

test "a first line's forms are checked in order, and a later line's repeats come first" {
  (word_list, line_number, message) = each(
    ("go; past = went; past = gone", 1, "the entry's classes don't allow past"),
    ("go / go; past = went; past = gone", 2, "the forms for past are given twice"),
  )

  expect refusal("suffix past / +ed", word_list) == "line {line_number} of the word list: {message}"
}

test "a later line can't add an empty spelling to an earlier form" {
  expect refusal("suffix past / +ed", "go: past; past = went / go; past = gone,")
    == "line 2 of the word list: a word can't be empty"
}

test "a later record can't respell the base word" {
  var dictionary = load(rules, "x")
  entry = Entry { word: "x", irregulars: [Irregular { affixes: [], forms: ["y"] }] }
  expect dictionary.add(entry) fails Invalid { subject: "x", problem: :form_given_twice([]) }
}

test "irregular forms from different lines need a form for the word that has both" {
  word_list = "x: past; past = y / x: un plural; un = z"
  expect refusal(rules, word_list)
    == "line 2 of the word list: two irregular forms meet in past+un, so give its form too"

  expect forms(rules, "{word_list}; past+un = w") == ["x", "y", "xs", "z", "w"]
}

test "a line that lets two earlier irregular forms meet has to give their form" {
  // A word can only have both a and c if it has d, since b doesn't combine with c.
  needy = "suffix a; needs b d / +a / suffix b / +b / prefix c; with a d / +c / suffix d / +d"
  word_list = "x: a b c; a = A; c = C / x: d"
  expect refusal(needy, word_list)
    == "line 2 of the word list: two irregular forms meet in a+c, so give its form too"

  expect forms(needy, "{word_list}; a+c = Z").has("Zd")
}

test "two irregular forms only meet once the lines allow a whole chain of needs" {
  chained = "suffix a; needs b d / +a / suffix b / +b / prefix c; with a d e / +c"
    + " / suffix d; needs e / +d / suffix e; with a / +e / class k: d"

  word_list = "x: a b c; a = A; c = C / x: k"
  expect forms(chained, word_list) == ["x", "xb", "Ab", "C"]
  expect refusal(chained, "{word_list} / x: e")
    == "line 3 of the word list: two irregular forms meet in a+c, so give its form too"
}

test "a record that's refused leaves the earlier entry as it was" {
  var dictionary = load(rules, "x: past; past = y")
  entry = Entry {
    word: "x",
    classes: ["un", "plural"],
    irregulars: [Irregular { affixes: ["un"], forms: ["z"] }],
  }

  expect dictionary.add(entry) fails Invalid { problem: :irregulars_clash(["past", "un"]), .. }

  // This one is only refused after it has been joined.
  needy = Entry {
    word: "x",
    classes: ["non", "plural"],
    irregulars: [Irregular { affixes: ["past"], forms: ["z"] }],
  }

  expect dictionary.add(needy) fails Invalid { problem: :affix_never_used("non"), .. }
  expect forms_of(dictionary, "x") == ["x", "y"]
  expect dictionary.analyze(each("z", "xs")).is_empty()
}

test "records for one word give the answers of an entry that's merged by hand" (seed: u32) {
  language = repeating_language(each(needy_language(seed), inflecting_language(seed)), seed)
  (by_hand, accepted) = merged_by_hand(language)

  var dictionary = Dictionary(language.affixes, language.classes)
  for at, entry in language.entries {
    if accepted[at] {
      dictionary.add(entry)
    } else {
      expect dictionary.add(entry) fails Invalid { .. }
    }
  }

  expect_agreement(dictionary, by_hand)

  var listed_once = Dictionary(language.affixes, language.classes)
  for entry in by_hand.entries { listed_once.add(entry) }
  expect answers(dictionary) == answers(listed_once)

  // Repeating the records that have loaded changes no answer.
  for at, entry in reverse language.entries {
    if accepted[at] { dictionary.add(entry) }
  }

  expect answers(dictionary) == answers(listed_once)
}

test "a list that repeats words is refused at the line that brings a mistake in" (
  seed: u32,
  layout: u32,
) {
  language = repeating_language(inflecting_language(seed), seed)
  (by_hand, accepted) = merged_by_hand(language)

  var rng = random.new(layout), lines = List<Text>()
  rules_text = laid_out(edit rng, rules_lines(edit rng, language))
  all_lines = language.entries.map(entry => entry_line(edit rng, entry))
  for at, line in all_lines {
    if accepted[at] {
      lines.push(line)
      continue
    }

    word_list = laid_out(edit rng, lines + all_lines[at..])
    expect Dictionary.parse(rules_text, word_list) fails BadLine(bad)
      and is_at(bad, :word_list, lines.size)
  }

  expect_agreement(Dictionary.parse(rules_text, laid_out(edit rng, lines)), by_hand)
}

import ./helpers/texts { forms, forms_of, load, refusal }

const rules = """
  # A comment.
  suffix able
    -e +able
    +able
  suffix past; with re
    -y +ied after [^aeiou]  # Another.
    + after [^aeiou]ut
    +ed
  prefix re
    +re- before e
    +re
  prefix un; needs able; with re;
    +un
  class verb: past re
  """

test "every part of the rules is read" {
  expect forms(rules, "try: verb") == ["try", "tried", "retry", "retried"]
  expect forms(rules, "cut: past") == ["cut", "cut"]
  expect forms(rules, "edit: re") == ["edit", "re-edit"]
  expect forms(rules, "use: able un") == ["use", "usable", "unusable"]
}

test "a rule may have an empty strip, and punctuation that belongs in words" {
  dictionary = load("suffix a\n- +'s after [,;t]\n-- +:n.", "cat: a\nEU-: a")
  expect dictionary.base_words("cat's") == ["cat"] and dictionary.base_words("EU:n.") == ["EU-"]
}

test "every part of an entry is read" {
  expect forms(rules, "the") == ["the"]
  expect forms_of(load(rules, "C#  # A language."), "C#") == ["C#"]
  expect forms(rules, "dream: past; past = dreamt , dreamed") == ["dream", "dreamt", "dreamed"]
  expect forms(rules, "give up: past; past = gave up;") == ["give up", "gave up"]
  expect forms(rules, "do: verb; past = -; past + re = redid") == ["do", "redo", "redid"]

  lie = load(rules, "lie (recline): past; past = lay\nlie (an untruth)")
  expect lie.generate("lie").map(form => form.sense) == ["recline", "recline", "an untruth"]

  bass = load(rules, "bass (a (sea) fish)")
  expect bass.generate("bass").map(form => form.sense) == ["a (sea) fish"]
}

test "a file from a Windows editor is read the same" {
  dictionary = load("\u{feff}suffix s\r\n\t+s\r\n", "\u{feff}cat\u{a0}: s\r\n\r\ndog\r\n")
  expect dictionary.base_words("cats") == ["cat"] and dictionary.base_words("dog") == ["dog"]
}

test "a line may end with a lone carriage return, as in a file from an old Mac" {
  rules_text = "suffix s\r+es after x # As in boxes.\r+s\r"
  word_list = "# Nouns\rcat: s\rox: s; s = oxen\rbox: s\r"
  dictionary = load(each(rules_text.replace("\r", "\n"), rules_text), word_list)
  expect dictionary.base_words("cats") == ["cat"] and dictionary.base_words("oxen") == ["ox"]
  expect refusal(rules_text, "the\r\rcat: typo")
    == "line 3 of the word list: no affix or class is named \"typo\""
}

test "two files that each begin with a byte order mark can be joined" {
  word_list = "\u{feff}cat: s\r\n" + "\u{feff}dog: s\r\n"
  expect load("suffix s\n+s", word_list).base_words("dogs") == ["dog"]
}

test "a no-break space separates words as any other space does" {
  rules_text = "suffix s\n+es after x\n+s #Usual.\nclass noun: s".replace(" ", "\u{a0}")
  word_list = "box: noun\nox: noun s; s = oxen # Old.".replace(" ", "\u{a0}")
  dictionary = load(rules_text, word_list)
  expect dictionary.base_words("boxes") == ["box"] and dictionary.base_words("oxen") == ["ox"]
  expect refusal(rules, "go\u{a0}verb")
    == "line 1 of the word list: expected a colon after the word"
}

test "a mistake in the rules is reported with its line" {
  (text, message) = each(
    ("sufix b", "expected prefix NAME, suffix NAME, class NAME: or a rule"),
    ("suffix b with a", "expected prefix NAME, suffix NAME, class NAME: or a rule"),
    ("suffix b; with", "expected with NAMES, needs NAMES or on NAMES after the semicolon"),
    ("suffix b; with c", "no affix or class is named \"c\""),
    ("suffix b; needs b", "what it needs has to include another affix"),
    ("prefix a", "\"a\" is already the name of an affix or a class"),
    ("class c a", "expected class NAME: NAMES"),
    ("class c: d", "no affix or class is named \"d\""),
    ("+s before x", "expected -STRIP +ADD after CONDITION"),
    ("+ies -y", "expected -STRIP +ADD after CONDITION"),
    ("-y+ies", "expected a space between -STRIP and +ADD"),
    ("+s;", "expected one rule on a line, with no comma or semicolon"),
    ("+s,+es", "expected one rule on a line, with no comma or semicolon"),
    ("+s,es", "expected one rule on a line, with no comma or semicolon"),
    ("+s+es", "expected one rule on a line, with no comma or semicolon"),
    ("-y, +ies", "expected one rule on a line, with no comma or semicolon"),
    ("-y;", "expected one rule on a line, with no comma or semicolon"),
    ("-", "expected letters after the -, or a lone + to change nothing"),
    ("- after x", "expected letters after the -, or a lone + to change nothing"),
    ("+es after s,x", "the condition \"s,x\" isn't made of letters, . and [sets]"),
    ("+es after [sx];", "the condition \"[sx];\" isn't made of letters, . and [sets]"),
    ("+s after [x", "the condition \"[x\" isn't made of letters, . and [sets]"),
  )

  expect refusal("suffix a\n\n{text}", "") == "line 3 of the rules: {message}"
}

test "an affix with no rule under it is reported" {
  expect refusal("suffix a\n+a\nsuffix b\n{each("", "# +b", "suffix c\n+c", "class c: b")}", "")
    == "line 3 of the rules: an affix needs at least one rule"
}

fn hidden_rule(line_number: Int, hidden_by: Int) -> Text {
  "line {line_number} of the rules: this rule can never be used, "
    + "since the one on line {hidden_by} fits every word that it fits"
}

test "a rule that an earlier one hides is reported at its own line" {
  expect refusal("suffix plural\n+es after [sxz]\n+s after [^sxz]\n+es after [cs]h", "")
    == hidden_rule(4, 3)

  swapped = "suffix plural\n+es after [sxz]\n+es after [cs]h\n+s after [^sxz]"
  expect forms(swapped, "church: plural") == ["church", "churches"]
}

test "strips and prefixes can hide a rule too, and so can a rule that always fits" {
  text = each(
    "suffix plural\n+s after y\n-y +ies after [^aeiou]",
    "prefix in\n+in before [a-z]\n+im before [bmp]",
    "suffix plural\n+s\n+es after x",
    "suffix plural\n+s\n+es",
    "suffix plural\n+\n+es",
    // No word is empty.
    "suffix plural\n+s after .\n+es",
  )

  expect refusal(text, "") == hidden_rule(3, 2)
}

test "a hidden rule's lines are right among comments and other affixes" {
  text = "suffix a\n+s\nclass c: a\n\nsuffix b\n# One.\n+s after h\n+a after a\n\n+es after ch"
  expect refusal("{text}\nsuffix d\n+d", "") == hidden_rule(10, 7)
}

test "a rule that some word can reach loads" {
  plural = "suffix plural\n-y +ies after [^aeiou]\n+s after y"
  expect forms(plural, "city: plural") == ["city", "cities"]
  expect forms(plural, "day: plural") == ["day", "days"]

  // The first rule would leave nothing of "a".
  expect forms("suffix x\n-a\n-a +b", "ca: x") == ["ca", "c"]
  expect forms("suffix x\n-a\n-a +b", "a: x") == ["a", "b"]
}

test "a rule that's only hidden by several together loads" {
  expect refusal("suffix x\n+a after s\n+b after z\n+c after [sz]", "") == "accepted"
}

test "a name that's defined twice doesn't move another mistake to the wrong line" {
  expect refusal("class c: typo\nclass c:\nclass c:", "")
    == "line 2 of the rules: \"c\" is already the name of an affix or a class"
}

test "a rule has to follow its affix" {
  expect refusal(each("\n\n+s", "suffix a\nclass c: a\n+s"), "")
    == "line 3 of the rules: expected a prefix or suffix line above this rule"
}

test "a mistake in the word list is reported with its line" {
  (text, message) = each(
    ("go verb", "expected a colon after the word"),
    ("go (move: verb", "expected WORD (SENSE)"),
    ("go (a) (b): verb", "expected WORD (SENSE)"),
    ("go (a)): verb", "expected WORD (SENSE)"),
    ("go ((a): verb", "expected WORD (SENSE)"),
    ("go move): verb", "expected WORD (SENSE)"),
    ("go: verb; past = went (move)", "expected forms with no brackets"),
    ("go: verb; past = went)", "expected forms with no brackets"),
    (": verb", "a word can't be empty"),
    ("go: noun", "no affix or class is named \"noun\""),
    ("go: verb; went", "expected AFFIX = FORMS after each semicolon"),
    ("go: verb; past = went re = x", "expected AFFIX = FORMS after each semicolon"),
    ("go: verb; past =", "a word can't be empty"),
    ("go: verb; past = went, -", "expected either forms or a lone -"),
    ("go: verb; verb = went", "no affix is named \"verb\""),
    ("go: verb; past+past = went", "a word can only have \"past\" once"),
    ("go: re; past = went", "the entry's classes don't allow past"),
    ("go: verb able; past+able = x", "the rules don't let able+past combine"),
    ("go: verb; past = went; past = x", "the forms for past are given twice"),
    ("go: verb; past = went; re = x", "two irregular forms meet in past+re, so give its form too"),
  )

  expect refusal(rules, "# Verbs\ntry: verb\n{text}") == "line 3 of the word list: {message}"
}

const french = """
  suffix future
    +
  suffix je; needs future
    +ai
  class verb: future je
  """

test "an irregular form that no word could be built on is reported" {
  // Every word with je has future inside it, which a form for je alone doesn't reach past.
  line = each("aller: verb; je = irai", "neiger: verb; je = -", "aller: je; je = irai")
  expect refusal(french, line)
    == "line 1 of the word list: the form for je could never be used, "
      + "since an affix that it needs isn't allowed, or is attached first and isn't named"

  dictionary = load(french, "aller: verb; future+je = irai")
  expect dictionary.base_words("irai") == ["aller"] and dictionary.analyze("allerai").is_empty()
}

test "two irregular forms don't clash if what they need keeps them out of the same word" {
  // A word with a has to have b, which doesn't combine with c.
  rules_text = "suffix a; needs b\n+a\nsuffix b\n+b\nprefix c; with a\n+c"
  expect forms(rules_text, "x: a b c; a = A; c = C") == ["x", "xb", "Ab", "C"]
}

test "two irregular forms that meet need a form for both, even if a longer one covers their word" {
  rules_text = "prefix q; needs r\n+q\nsuffix r; needs t\n+r\nsuffix t; needs q\n+t"
  line = "x: q r t; q = Q; r = R; q+r+t = QRT"
  expect refusal(rules_text, line)
    == "line 1 of the word list: two irregular forms meet in q+r, so give its form too"

  expect load(rules_text, "{line}; q+r = -").base_words("QRT") == ["x"]
}

test "an affix that no word could have is reported" {
  // A word with in has to have ble, and so theme too.
  rules_text = "suffix theme\n+a\nsuffix ble; needs theme\n+ble\nprefix in; needs ble"
  expect refusal("{rules_text}\n+in", "")
    == "line 5 of the rules: no word could have it, since its needs and theirs don't all combine"

  dictionary = load("{rules_text}; with theme\n+in", "cur: theme ble in")
  expect dictionary.base_words("incurable") == ["cur"]
}

fn never_had(name: Str) -> Text {
  "line 1 of the word list: no form of this entry could have \"{name}\", "
    + "since an affix that it needs, directly or through another, isn't allowed or doesn't combine"
}

const negation = """
  suffix able
    +able
  prefix un_able; needs able
    +un
  class negated: un_able
  """

test "an entry that names an affix without what it needs is reported" {
  expect refusal(negation, each("drink: un_able", "drink: negated un_able")) == never_had("un_able")
  expect forms(negation, "drink: able un_able") == ["drink", "drinkable", "undrinkable"]
}

test "an affix that an entry only gets through a class may lack what it needs" {
  expect forms(negation, "drink: negated") == ["drink"]
}

test "an affix that an entry names has to have what its needs need" {
  rules_text = "suffix theme\n+a\nsuffix ble; needs theme\n+ble\n"
    + "prefix in; needs ble; with theme\n+in\nclass adjective: ble"

  expect refusal(rules_text, "cur: in adjective") == never_had("in")
  expect forms(rules_text, "cur: in adjective theme") == ["cur", "cura", "curable", "incurable"]
}

test "an affix that an entry names has to combine with what its needs need" {
  // A word with in has ble, and so one of the themes, but in only combines with the second.
  rules_text = "suffix a\n+a\nsuffix i\n+i\nsuffix ble; needs a i\n+ble\n"
    + "prefix in; needs ble; with i\n+in"

  expect refusal(rules_text, "cur: a ble in") == never_had("in")
  expect forms(rules_text, "cur: a i ble in").last() == "incurible"
}

test "an entry may name an affix whose rules don't fit it, or that it has no form for" {
  expect forms("suffix a\n+a after x\nprefix b; needs a\n+b", "y: a b") == ["y"]
  expect forms(negation, "drink: able un_able; able = -") == ["drink"]
}

const set_in_a_rule =
  "expected no [ or ] in a strip or an addition, since sets belong in the condition"

test "a set in a strip or an addition is reported" {
  expect refusal("suffix plural\n{each("-[oe] +i", "-o +[ie]")}", "")
    == "line 2 of the rules: {set_in_a_rule}"
}

const dash_for_a_hyphen = "expected a form, and not a dash: write a lone - to say that there's none"

test "a dash in place of a lone - is reported" {
  line = "advice: plural; plural = {each("–", "advices, —")}"
  expect refusal("suffix plural\n+s", "the\n{line}")
    == "line 2 of the word list: {dash_for_a_hyphen}"
  expect forms("suffix plural\n+s", "advice: plural; plural = -") == ["advice"]
}

test "a dash inside a longer form is a plain letter" {
  dictionary = load("suffix plural\n+s", "tie–in: plural; plural = ties–in")
  expect dictionary.base_words("ties–in") == ["tie–in"]
}

test "an inner affix that adds nothing shields an irregular form, until the entry names both" {
  rules_text = "suffix nominative\n+\nsuffix plural; with nominative\n+s"
  line = "child: nominative plural; plural = children"
  expect forms(rules_text, line) == ["child", "child", "children", "childs"]
  expect forms(rules_text, "{line}; nominative+plural = children")
    == ["child", "child", "children", "children"]
}

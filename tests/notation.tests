// How sound texts are read, in each of their layouts. Mistyped lines are in slips.tests.
import ./helpers/texts { forms, forms_of, load, refusal }

const rules = """
  # A comment.
  suffix able
    -e +able
    +able
  suffix past; with re
    -y +ied after [^aeiou]  # Another.
    + after [^aeiou]ut
    +ed
  prefix re
    +re- before e
    +re
  prefix un; needs able; with re;
    +un
  class verb: past re
  """

test "every part of the rules is read" {
  expect forms(rules, "try: verb") == ["try", "tried", "retry", "retried"]
  expect forms(rules, "cut: past") == ["cut", "cut"]
  expect forms(rules, "edit: re") == ["edit", "re-edit"]
  expect forms(rules, "use: able un") == ["use", "usable", "unusable"]
}

test "a rule may have an empty strip, and punctuation that belongs in words" {
  dictionary = load("suffix a\n- +'s after [,;t]\n-- +:n.", "cat: a\nEU-: a")
  expect dictionary.base_words("cat's") == ["cat"] and dictionary.base_words("EU:n.") == ["EU-"]
}

test "every part of an entry is read" {
  expect forms(rules, "the") == ["the"]
  expect forms_of(load(rules, "C#  # A language."), "C#") == ["C#"]
  expect forms(rules, "dream: past; past = dreamt , dreamed") == ["dream", "dreamt", "dreamed"]
  expect forms(rules, "give up: past; past = gave up;") == ["give up", "gave up"]
  expect forms(rules, "do: verb; past = -; past + re = redid") == ["do", "redo", "redid"]

  lie = load(rules, "lie (recline): past; past = lay\nlie (an untruth)")
  expect lie.generate("lie").map(form => form.sense) == ["recline", "recline", "an untruth"]

  bass = load(rules, "bass (a (sea) fish)")
  expect bass.generate("bass").map(form => form.sense) == ["a (sea) fish"]
}

test "a file from a Windows editor is read the same" {
  dictionary = load("\u{feff}suffix s\r\n\t+s\r\n", "\u{feff}cat\u{a0}: s\r\n\r\ndog\r\n")
  expect dictionary.base_words("cats") == ["cat"] and dictionary.base_words("dog") == ["dog"]
}

test "a line may end with a lone carriage return, as in a file from an old Mac" {
  rules_text = "suffix s\r+es after x # As in boxes.\r+s\r"
  word_list = "# Nouns\rcat: s\rox: s; s = oxen\rbox: s\r"
  dictionary = load(each(rules_text.replace("\r", "\n"), rules_text), word_list)
  expect dictionary.base_words("cats") == ["cat"] and dictionary.base_words("oxen") == ["ox"]
  expect refusal(rules_text, "the\r\rcat: typo")
    == "line 3 of the word list: no affix or class is named \"typo\""
}

test "two files that each begin with a byte order mark can be joined" {
  word_list = "\u{feff}cat: s\r\n" + "\u{feff}dog: s\r\n"
  expect load("suffix s\n+s", word_list).base_words("dogs") == ["dog"]
}

test "a no-break space separates words as any other space does" {
  rules_text = "suffix s\n+es after x\n+s #Usual.\nclass noun: s".replace(" ", "\u{a0}")
  word_list = "box: noun\nox: noun s; s = oxen # Old.".replace(" ", "\u{a0}")
  dictionary = load(rules_text, word_list)
  expect dictionary.base_words("boxes") == ["box"] and dictionary.base_words("oxen") == ["ox"]
  expect refusal(rules, "go\u{a0}verb")
    == "line 1 of the word list: expected a colon after the word"
}

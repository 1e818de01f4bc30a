// Affixes and entries that are refused because a need can't be met.
import ./helpers/texts { forms, load, refusal }

test "an affix that no word could have is reported" {
  // A word with in has to have ble, and so theme too.
  rules_text = "suffix theme\n+a\nsuffix ble; needs theme\n+ble\nprefix in; needs ble"
  expect refusal("{rules_text}\n+in", "")
    == "line 5 of the rules: no word could have it, since its needs and theirs don't all combine"

  dictionary = load("{rules_text}; with theme\n+in", "cur: theme ble in")
  expect dictionary.base_words("incurable") == ["cur"]
}

fn never_had(name: Str) -> Text {
  "line 1 of the word list: no form of this entry could have \"{name}\", "
    + "since an affix that it needs, directly or through another, isn't allowed or doesn't combine"
}

const negation = """
  suffix able
    +able
  prefix un_able; needs able
    +un
  class negated: un_able
  """

test "an entry that names an affix without what it needs is reported" {
  expect refusal(negation, each("drink: un_able", "drink: negated un_able")) == never_had("un_able")
  expect forms(negation, "drink: able un_able") == ["drink", "drinkable", "undrinkable"]
}

test "an affix that an entry only gets through a class may lack what it needs" {
  expect forms(negation, "drink: negated") == ["drink"]
}

test "an affix that an entry names has to have what its needs need" {
  rules_text = "suffix theme\n+a\nsuffix ble; needs theme\n+ble\n"
    + "prefix in; needs ble; with theme\n+in\nclass adjective: ble"

  expect refusal(rules_text, "cur: in adjective") == never_had("in")
  expect forms(rules_text, "cur: in adjective theme") == ["cur", "cura", "curable", "incurable"]
}

test "an affix that an entry names has to combine with what its needs need" {
  // A word with in has ble, and so one of the themes, but in only combines with the second.
  rules_text = "suffix a\n+a\nsuffix i\n+i\nsuffix ble; needs a i\n+ble\n"
    + "prefix in; needs ble; with i\n+in"

  expect refusal(rules_text, "cur: a ble in") == never_had("in")
  expect forms(rules_text, "cur: a i ble in").last() == "incurible"
}

test "an entry may name an affix whose rules don't fit it, or that it has no form for" {
  expect forms("suffix a\n+a after x\nprefix b; needs a\n+b", "y: a b") == ["y"]
  expect forms(negation, "drink: able un_able; able = -") == ["drink"]
}

// Lines that load, but may not mean what their author thinks. README.md lists these as limits.
import ./helpers/texts { forms, forms_of, load }

const rules = "suffix plural / +s"

test "an optional ending in brackets is read as a sense" {
  dictionary = load(rules, "toward(s)")
  expect dictionary.analyze("toward") is [form] and form.sense == "s"
  expect dictionary.analyze("towards").is_empty()
}

test "a # at the start of any word begins a comment" {
  dictionary = load(rules, "#hashtag: plural / number #1: plural")
  expect dictionary.generate("#hashtag").is_empty()
  expect forms_of(dictionary, "number") == ["number"]
}

test "other hyphens, a shorthand and a - behind a direction mark are taken as forms" {
  plural = each("-en", "--", "\u{2010}", "\u{2011}", "\u{ff0d}", "\u{200f}-")
  expect forms(rules, "ox: plural; plural = {plural}") == ["ox", plural]
}

test "a full-width colon, a direction mark or an Arabic comma is part of a word" {
  (line, word) =
    each(("cat\u{ff1a}plural", "cat\u{ff1a}plural"), ("cat\u{200f}: plural", "cat\u{200f}"))

  dictionary = load(rules, line)
  expect dictionary.base_words(word) == [word] and dictionary.generate("cat").is_empty()

  plural = "cacti\u{60c} cactuses"
  expect forms(rules, "cactus: plural; plural = {plural}") == ["cactus", plural]
}

test "a direction mark hides a #" {
  plural = "children \u{200f}# old"
  expect forms(rules, "child: plural; plural = {plural}") == ["child", plural]
}

test "a vertical tab or a form feed doesn't end a line" {
  expect load(rules, "# nouns{each("\u{b}", "\u{c}")}cat: plural").generate("cat").is_empty()
}

test "a misspelled name after on goes unnoticed if another affix asks for the stem" {
  spanish = "suffix sg1; on stresed / -ar +o / suffix sg2; on stressed / -ar +as"
  expect forms(spanish, "pensar: sg1 sg2; stem stressed = piensar")
    == ["pensar", "penso", "piensas"]
}

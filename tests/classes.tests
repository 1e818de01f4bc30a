// Rules that are for some classes, as they're written in the two texts.
import affixes { Form }
import ./helpers/texts { forms, load, refusal }

const doubling = "suffix past / +ped after p for doubling / +ted after t for doubling / +ed"
  + " / class verb: past / class doubling:"

test "a class decides whether a consonant is doubled" {
  english =
    load(doubling, "stop: verb doubling / admit: verb doubling / develop: verb / visit: verb")
  (base, word) =
    each(("stop", "stopped"), ("admit", "admitted"), ("develop", "developed"), ("visit", "visited"))

  form = Form { word, base, sense: "", affixes: ["past"], is_irregular: false }
  expect english.analyze(word) == [form] and english.inflect(base, ["past"]) == [form]
  expect english.analyze("stoped").is_empty() and english.analyze("developped").is_empty()
}

const declensions = "suffix genitive / -a +ae for first / -us +i for second / +is for third"
  + " / + for fourth / class first: genitive / class second: genitive / class third: genitive"
  + " / class fourth: genitive / class neuter: third"

test "one affix has a rule for each declension" {
  expect forms(declensions, "rosa: first") == ["rosa", "rosae"]
  expect forms(declensions, "dominus: second") == ["dominus", "domini"]
  expect forms(declensions, "consul: third") == ["consul", "consulis"]
  expect forms(declensions, "animal: neuter") == ["animal", "animalis"]
  expect forms(declensions, "nihil: genitive") == ["nihil"]

  latin = load(declensions, "manus: fourth")
  expect latin.analyze("manus").size == 2 and latin.analyze("mani").is_empty()
}

test "an entry with several classes uses the first rule that fits" {
  expect forms(declensions, "manus: fourth second first") == ["manus", "mani"]
}

test "a rule for a class is attached to an irregular form too" {
  rules = "suffix plural; with possessive / +s / suffix possessive / +' after s for classical / +'s"
    + " / class classical:"

  expect forms(rules, "Atlas: plural possessive classical; plural = Atlantes")
    == ["Atlas", "Atlantes", "Atlas'", "Atlantes'"]

  expect forms(rules, "boss: possessive") == ["boss", "boss's"]
}

fn between(two_rules: Str) -> Text {
  "suffix x / {two_rules} / class wide: x / class narrow: wide / class other: x"
}

test "a rule is hidden by one above it that's for all of its entries" {
  two_rules = each(
    "+a / +b for wide",
    "+a for wide / +b for narrow",
    "+a for wide other / +b after z for narrow other",
  )

  expect refusal(between(two_rules), "")
    == "line 3 of the rules: this rule can never be used, "
      + "since the one on line 2 fits every word that it fits"
}

test "a rule that some entry can reach loads" {
  expect forms(between("+a for wide / +b"), "w: x") == ["w", "wb"]
  expect forms(between("+a for narrow / +b for wide"), "w: wide") == ["w", "wb"]
  expect forms(between("+a for wide / +b for narrow other"), "w: other") == ["w", "wb"]
}

test "a for that doesn't name classes is reported at its line" {
  (rule, message) = each(
    ("+ed for", "expected one or more classes after for"),
    ("+ed after p for", "expected one or more classes after for"),
    ("+ed for nobody", "no class is named \"nobody\""),
    ("+ed for past", "no class is named \"past\""),
    ("+ed for verb, verb", "no class is named \"verb,\""),
    ("+ed for verb after p", "no class is named \"after\""),
    ("+ed after for verb", "expected -STRIP +ADD after CONDITION"),
  )

  expect refusal("suffix past / {rule} / class verb:", "") == "line 2 of the rules: {message}"

  below =
    "class verb: / suffix s / +s for verb / suffix past / +d after e for verb / # Next. / {rule}"
  expect refusal(below, "") == "line 7 of the rules: {message}"
}

test "a condition may still be the letters f, o and r" {
  expect forms("suffix s / +s after for", "for: s") == ["for", "fors"]
  expect forms("suffix s / +s after for for for / class for: s", "for: for") == ["for", "fors"]
}

// Stems, as they're written in the two texts.
import ./helpers/texts { forms, load, refusal }

const latin = "suffix genitive; on oblique / -a +ae for first / -us +i for second"
  + " / +is for third / + for fourth / class first: genitive / class second: genitive"
  + " / class third: genitive / class fourth: genitive / class neuter: third"

test "a rule for a class is attached to a stem, which isn't a word" {
  expect forms(latin, "rex: third; stem oblique = reg") == ["rex", "regis"]
  expect forms(latin, "corpus: neuter; stem oblique = corpor") == ["corpus", "corporis"]
  expect forms(latin, "consul: third") == ["consul", "consulis"]
  expect forms(latin, "dominus: second") == ["dominus", "domini"]

  dictionary = load(latin, "rex: third; stem oblique = reg")
  expect dictionary.analyze(each("reg", "rexis")).is_empty()
    and dictionary.generate("reg").is_empty()
}

const spanish = "suffix sg1; on first stressed / -ar +o / -er +o / suffix sg2; on stressed"
  + " / -ar +as / -er +es / suffix pl1 / -ar +amos / -er +emos / class verb: sg1 sg2 pl1"

const pensar = "pensar: verb; stem stressed = piensar"
const tener = "tener: verb; stem stressed = tiener; stem first = tenger"

test "an affix takes the first of its stems that the entry gives" {
  expect forms(spanish, "hablar: verb") == ["hablar", "hablo", "hablas", "hablamos"]
  expect forms(spanish, pensar) == ["pensar", "pienso", "piensas", "pensamos"]
  expect forms(spanish, tener) == ["tener", "tengo", "tienes", "tenemos"]

  dictionary = load(spanish, "{pensar} / {tener}")
  expect not dictionary.generate(each("pensar", "tener")).any(form => form.is_irregular)
  expect dictionary.analyze(each("piensar", "penso", "piensamos", "tieno")).is_empty()
}

test "an irregular form comes before a stem" {
  dictionary = load(spanish, "{tener}; sg2 = tenés")
  expect dictionary.analyze("tenés") is [form] and form.is_irregular
  expect dictionary.analyze("tienes").is_empty()
}

const english = "suffix hood / +hood / suffix plural; with hood; on voiced / +es after v / +s"
  + " / suffix possessive; with plural / +' after s / +'s / prefix ex; with plural / +ex-"

test "only the innermost suffix asks for a stem, and every affix is attached to it" {
  expect forms(english, "wife: hood plural possessive ex; stem voiced = wiv")
    == ["wife", "wifehood", "wives", "wifehoods", "wife's", "wives'", "ex-wife", "ex-wives"]
}

test "a stem may have several spellings, or none" {
  expect forms(english, "hoof: plural; stem voiced = hoov, hoof") == ["hoof", "hooves", "hoofs"]
  expect forms(english, "wife: hood plural possessive ex; stem voiced = -")
    == ["wife", "wifehood", "wifehoods", "wife's", "ex-wife"]
}

test "if a prefix and a suffix both find a stem, the one that's listed first decides" {
  rules = "prefix p; with s; on a / +p / suffix s; on b / +s"
  expect forms(rules, "x: p s; stem a = y; stem b = z") == ["x", "py", "zs", "pys"]
  expect forms(rules, "x: p s; stem b = z") == ["x", "px", "zs", "pzs"]
  expect forms(rules, "x: p s; stem b = z; p = q") == ["x", "q", "zs", "qs"]
  expect forms(rules, "x: p s; stem a = -; stem b = z") == ["x", "zs"]

  swapped = "suffix s; on b / +s / prefix p; with s; on a / +p"
  expect forms(swapped, "x: p s; stem a = y; stem b = z") == ["x", "zs", "py", "pzs"]
}

test "a stem may have the name of an affix or a class" {
  rules = "suffix s; on s; on noun / +s / class noun: s"
  expect forms(rules, "x: noun; stem noun = y") == ["x", "ys"]
  expect forms(rules, "x: noun; stem noun = y; stem s = z") == ["x", "zs"]
}

test "an affix may still be named stem" {
  rules = "suffix stem; with plural / +a / suffix plural / +s"
  both = each("stem + plural", "stem +plural", "stem+ plural", "stem+plural")
  expect forms(rules, "x: stem plural; stem = y; {both} = z") == ["x", "y", "xs", "z"]
}

test "an on with no name is reported" {
  expect refusal("suffix past; on / +ed", "")
    == "line 1 of the rules: expected with NAMES, needs NAMES or on NAMES after the semicolon"
}

test "a mistake in a stem is reported with its line" {
  (rest, message) = each(
    (
      "verb; stem stresed = piensar",
      "no affix that this entry allows asks for the stem \"stresed\"",
    ),
    (
      "pl1; stem stressed = piensar",
      "no affix that this entry allows asks for the stem \"stressed\"",
    ),
    ("verb; stem stressed = a; stem stressed = b", "the stem \"stressed\" is given twice"),
    ("verb; stem = piensar", "no affix is named \"stem\""),
    ("verb; stem first stressed = piensar", "no affix is named \"stem first stressed\""),
  )

  expect refusal(spanish, "hablar: verb / pensar: {rest}") == "line 2 of the word list: {message}"
}

test "a slip in a stem's spellings is reported as it is in an irregular form's" {
  slip = each("–", "a, —", "−", "", "a,", "a, -", "-, -", "a (rare)", "a)", "a = b")
  message = refusal(spanish, "pensar: verb; stem stressed = {slip}")
  expect message.starts_with("line 1 of the word list")
  expect message == refusal(spanish, "pensar: verb; sg2 = {slip}")
}

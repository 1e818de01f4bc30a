// Mistyped lines, which have to be reported, and the sound lines that look like them.
import affixes { Affix, Dictionary, Entry, Irregular, NamedStem, Rule }
import ./helpers/texts { forms, forms_of, load, refusal }

test "a mistake in the rules is reported with its line" {
  (text, message) = each(
    ("sufix b", "expected prefix NAME, suffix NAME, class NAME: or a rule"),
    ("suffix b with a", "expected prefix NAME, suffix NAME, class NAME: or a rule"),
    ("suffix b; with", "expected with NAMES, needs NAMES or on NAMES after the semicolon"),
    ("suffix b; with c", "no affix or class is named \"c\""),
    ("suffix b; needs b", "what it needs has to include another affix"),
    ("prefix a", "\"a\" is already the name of an affix or a class"),
    ("class c a", "expected class NAME: NAMES"),
    ("class c: d", "no affix or class is named \"d\""),
    ("+s before x", "expected -STRIP +ADD after CONDITION"),
    ("+ies -y", "expected -STRIP +ADD after CONDITION"),
    ("-y+ies", "expected a space between -STRIP and +ADD"),
    ("+s;", "expected one rule on a line, with no comma or semicolon"),
    ("+s,+es", "expected one rule on a line, with no comma or semicolon"),
    ("+s,es", "expected one rule on a line, with no comma or semicolon"),
    ("+s+es", "expected one rule on a line, with no comma or semicolon"),
    ("-y, +ies", "expected one rule on a line, with no comma or semicolon"),
    ("-y;", "expected one rule on a line, with no comma or semicolon"),
    ("-", "expected letters after the -, or a lone + to change nothing"),
    ("- after x", "expected letters after the -, or a lone + to change nothing"),
    ("+es after s,x", "the condition \"s,x\" isn't made of letters, . and [sets]"),
    ("+es after [sx];", "the condition \"[sx];\" isn't made of letters, . and [sets]"),
    ("+s after [x", "the condition \"[x\" isn't made of letters, . and [sets]"),
  )

  expect refusal("suffix a\n\n{text}", "") == "line 3 of the rules: {message}"
}

test "an affix with no rule under it is reported" {
  expect refusal("suffix a\n+a\nsuffix b\n{each("", "# +b", "suffix c\n+c", "class c: b")}", "")
    == "line 3 of the rules: an affix needs at least one rule"
}

test "a name that's defined twice doesn't move another mistake to the wrong line" {
  expect refusal("class c: typo\nclass c:\nclass c:", "")
    == "line 2 of the rules: \"c\" is already the name of an affix or a class"
}

test "a rule has to follow its affix" {
  expect refusal(each("\n\n+s", "suffix a\nclass c: a\n+s"), "")
    == "line 3 of the rules: expected a prefix or suffix line above this rule"
}

const set_in_a_rule =
  "expected no [ or ] in a strip or an addition, since sets belong in the condition"

test "a set in a strip or an addition is reported" {
  expect refusal("suffix plural\n{each("-[oe] +i", "-o +[ie]")}", "")
    == "line 2 of the rules: {set_in_a_rule}"
}

const verbs = "suffix able / +able / suffix past; with re / +ed / prefix re / +re"
  + " / prefix un; needs able; with re / +un / class verb: past re"

test "a mistake in the word list is reported with its line" {
  (text, message) = each(
    ("go verb", "expected a colon after the word"),
    ("go (move: verb", "expected WORD (SENSE)"),
    ("go (a) (b): verb", "expected WORD (SENSE)"),
    ("go (a)): verb", "expected WORD (SENSE)"),
    ("go ((a): verb", "expected WORD (SENSE)"),
    ("go move): verb", "expected WORD (SENSE)"),
    ("go: verb; past = went (move)", "expected forms with no brackets"),
    ("go: verb; past = went)", "expected forms with no brackets"),
    (": verb", "a word can't be empty"),
    ("go: noun", "no affix or class is named \"noun\""),
    ("go: verb; went", "expected AFFIX = FORMS after each semicolon"),
    ("go: verb; past = went re = x", "expected AFFIX = FORMS after each semicolon"),
    ("go: verb; past =", "a word can't be empty"),
    ("go: verb; past = went, -", "expected either forms or a lone -"),
    ("go: verb; verb = went", "no affix is named \"verb\""),
    ("go: verb; past+past = went", "a word can only have \"past\" once"),
    ("go: re; past = went", "the entry's classes don't allow past"),
    ("go: verb able; past+able = x", "the rules don't let able+past combine"),
    ("go: verb; past = went; past = x", "the forms for past are given twice"),
    ("go: verb; past = went; re = x", "two irregular forms meet in past+re, so give its form too"),
  )

  expect refusal(verbs, "# Verbs\ntry: verb\n{text}") == "line 3 of the word list: {message}"
}

const dash_for_a_hyphen = "expected a form, and not a dash: write a lone - to say that there's none"

test "a dash in place of a lone - is reported" {
  line = "advice: plural; plural = {each("–", "advices, —")}"
  expect refusal("suffix plural\n+s", "the\n{line}")
    == "line 2 of the word list: {dash_for_a_hyphen}"
  expect forms("suffix plural\n+s", "advice: plural; plural = -") == ["advice"]
}

test "a dash inside a longer form is a plain letter" {
  dictionary = load("suffix plural\n+s", "tie–in: plural; plural = ties–in")
  expect dictionary.base_words("ties–in") == ["tie–in"]
}

const english = "suffix superlative / +est / prefix un / +un"
const finnish = "suffix genitive; on weak / +n"

const colon_in_a_form =
  "expected no colon at the end of a form or before a space: if an entry begins there, "
    + "put a line break before it"

test "an entry that's run into an irregular form is reported" {
  ending = each("bestkind: un", "bestkind:", "best, goodestkind: un")
  expect refusal(english, "the / good: superlative; superlative = {ending}")
    == "line 2 of the word list: {colon_in_a_form}"

  dictionary = load(english, "the / good: superlative; superlative = best / kind: un")
  expect forms_of(dictionary, "good") == ["good", "best"]
  expect forms_of(dictionary, "kind") == ["kind", "unkind"]
}

test "an entry that's run into a stem is reported" {
  expect refusal(finnish, "katu: genitive; stem weak = kadutalo: genitive")
    == "line 1 of the word list: {colon_in_a_form}"
}

test "a colon is fine inside a form, in a comment, and anywhere in a record" {
  expect forms(finnish, "katu: genitive; stem weak = kadu # note: weak grade") == ["katu", "kadun"]
  expect forms(finnish, "EU: genitive; genitive = EU:n") == ["EU", "EU:n"]

  var dictionary = load(finnish, "")
  irregular = Irregular { affixes: ["genitive"], forms: ["a: b"] }
  stem = NamedStem { name: "weak", spellings: ["c:"] }
  dictionary.add(Entry { word: "x", classes: ["genitive"], irregulars: [irregular] })
  dictionary.add(Entry { word: "y", classes: ["genitive"], stems: [stem] })
  expect dictionary.base_words("a: b") == ["x"] and dictionary.base_words("c:n") == ["y"]
}

test "a comma between the names after on is reported" {
  rules = "suffix subj; on first / -er +a / suffix sg1; on first, stressed / -er +o"
  expect refusal(each(rules, rules.replace(", ", ",")), "")
    == "line 3 of the rules: expected spaces between the names after on, and no comma"

  expect forms(
    rules.replace(",", ""),
    "tener: sg1 subj; stem first = tenger; stem stressed = tiener",
  ) == ["tener", "tenga", "tengo"]
}

fn possessives(clauses: Str) -> Text {
  "suffix plural; {clauses} / +s / suffix possessive / +' after s / +'s"
}

test "a semicolon that's missing after the names of an on is reported" {
  keyword = each("with", "needs")
  expect refusal(possessives("on voiced {keyword} possessive"), "")
    == "line 1 of the rules: expected a semicolon before \"{keyword}\", which can't name a stem"

  expect forms(possessives("on voiced; with possessive"), "cat: plural possessive")
    == ["cat", "cats", "cat's", "cats'"]
}

test "a stem's name may begin with a keyword, and in a record may be any text" {
  expect forms(possessives("on without"), "wife: plural; stem without = wive") == ["wife", "wives"]

  name = each("with", "needs", "a,b")
  var dictionary =
    Dictionary([Affix { name: "plural", side: :suffix, rules: [Rule { add: "s" }], stems: [name] }])

  stem = NamedStem { name, spellings: ["wive"] }
  dictionary.add(Entry { word: "wife", classes: ["plural"], stems: [stem] })
  expect dictionary.base_words("wives") == ["wife"]
}

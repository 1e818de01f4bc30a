// Which words an irregular form reaches, and when two of them clash.
import ./helpers/texts { forms, load, refusal }

const french = """
  suffix future
    +
  suffix je; needs future
    +ai
  class verb: future je
  """

test "an irregular form that no word could be built on is reported" {
  // Every word with je has future inside it, which a form for je alone doesn't reach past.
  line = each("aller: verb; je = irai", "neiger: verb; je = -", "aller: je; je = irai")
  expect refusal(french, line)
    == "line 1 of the word list: the form for je could never be used, "
      + "since an affix that it needs isn't allowed, or is attached first and isn't named"

  dictionary = load(french, "aller: verb; future+je = irai")
  expect dictionary.base_words("irai") == ["aller"] and dictionary.analyze("allerai").is_empty()
}

test "two irregular forms don't clash if what they need keeps them out of the same word" {
  // A word with a has to have b, which doesn't combine with c.
  rules_text = "suffix a; needs b\n+a\nsuffix b\n+b\nprefix c; with a\n+c"
  expect forms(rules_text, "x: a b c; a = A; c = C") == ["x", "xb", "Ab", "C"]
}

test "two irregular forms that meet need a form for both, even if a longer one covers their word" {
  rules_text = "prefix q; needs r\n+q\nsuffix r; needs t\n+r\nsuffix t; needs q\n+t"
  line = "x: q r t; q = Q; r = R; q+r+t = QRT"
  expect refusal(rules_text, line)
    == "line 1 of the word list: two irregular forms meet in q+r, so give its form too"

  expect load(rules_text, "{line}; q+r = -").base_words("QRT") == ["x"]
}

test "an inner affix that adds nothing shields an irregular form, until the entry names both" {
  rules_text = "suffix nominative\n+\nsuffix plural; with nominative\n+s"
  line = "child: nominative plural; plural = children"
  expect forms(rules_text, line) == ["child", "child", "children", "childs"]
  expect forms(rules_text, "{line}; nominative+plural = children")
    == ["child", "child", "children", "children"]
}

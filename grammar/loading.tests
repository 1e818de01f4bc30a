import ../records { Rule }

test "a mistake in the rules is refused" {
  expect Grammar([suffix("a"), suffix("a")]) fails Invalid { problem: :name_defined_twice("a"), .. }
  expect Grammar([suffix("a")], [Class { name: "a", members: [] }]) fails Invalid {
    problem: :name_defined_twice("a"),
    ..,
  }

  expect Grammar([suffix("a", ["b"])]) fails Invalid { subject: "a", problem: :unknown_name("b") }
  expect Grammar([], [Class { name: "c", members: ["c"] }]) fails Invalid {
    subject: "c",
    problem: :unknown_name("c"),
  }

  expect Grammar([
    Affix { name: "a", side: :prefix, rules: [Rule { condition: "[x" }] },
  ]) fails Invalid { subject: "a", problem: :bad_condition("[x") }
}

test "an affix needs a rule" {
  expect Grammar([suffix("a"), Affix { name: "b", side: :prefix, rules: [] }]) fails Invalid {
    subject: "b",
    problem: :no_rules,
  }
}

test "a rule that always fits has to be the last" {
  always_fits = Rule { add: "s" }
  other = each(Rule { strip: "y", add: "ies" }, Rule { add: "es", condition: "s" })
  expect Grammar([Affix { name: "a", side: :suffix, rules: [other, always_fits] }]) succeeds
  expect Grammar([
    Affix { name: "a", side: :suffix, rules: [always_fits, other] },
  ]) fails InvalidRule {
    invalid: Invalid { subject: "a", problem: :rule_hidden(2, 1) },
    rule_number: 2,
  }
}

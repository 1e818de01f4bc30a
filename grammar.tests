import ./records { Rule }

fn suffix(name: Str, take combines_with: List<Text> = []) -> Affix {
  Affix { name, side: :suffix, rules: [Rule { add: name }], combines_with }
}

test "a class stands for its members, and for those of the classes in it" {
  grammar = Grammar(
    [suffix("a"), suffix("b"), suffix("c")],
    [
      Class { name: "late", members: ["c", "b"] },
      Class { name: "all", members: ["late", "a", "b"] },
    ],
  )

  expect grammar.names_of(grammar.resolve(["late"], "")) == ["b", "c"]
  expect grammar.names_of(grammar.resolve(["c", "all"], "")) == ["a", "b", "c"]
}

test "every two affixes in a combination have to combine" {
  grammar = Grammar([suffix("a", ["b"]), suffix("b"), suffix("c", ["b"])])
  expect grammar.combinations([0, 1, 2]) == [[], [0], [1], [0, 1], [2], [1, 2]]
  expect grammar.combinations([0, 2]) == [[], [0], [2]]
  expect grammar.is_combination([1, 2]) and not grammar.is_combination([0, 1, 2])
}

test "an affix doesn't combine with itself, even through a class" {
  grammar =
    Grammar([suffix("a", ["all"]), suffix("b")], [Class { name: "all", members: ["a", "b"] }])
  expect grammar.is_combination([0, 1]) and not grammar.is_combination([0, 0])
}

test "each affix is attached to what the last one made" {
  plural = Affix { name: "plural", side: :suffix, rules: [Rule { add: "es", condition: "s" }] }
  grammar = Grammar([suffix("ness"), plural])
  expect grammar.attach_all("kind", [0, 1], []) == "kindnesses"
  expect grammar.attach_all("kind", [1], []) is none
}

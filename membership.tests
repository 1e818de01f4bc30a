import ./records { Rule }

// No rule is for `noun`, and `twin` has the same affixes as `third`.
fn latin() -> Membership {
  rules = [Rule { classes: ["third", "twin"] }, Rule { classes: ["neuter", "bare"] }]
  Membership(
    [Affix { name: "genitive", side: :suffix, rules }],
    [
      Class { name: "bare", members: [] },
      Class { name: "third", members: ["genitive"] },
      Class { name: "twin", members: ["genitive"] },
      Class { name: "noun", members: ["third"] },
      Class { name: "neuter", members: ["noun", "third"] },
    ],
  )
}

test "an entry has the classes that it lists, and those that they name at any depth" {
  expect latin().classes_of(["bare", "third"]) == ["bare", "third"]
  expect latin().classes_of(["neuter", "third"]) == ["neuter", "third"]
  expect latin().classes_of(["noun"]) == ["third"]
}

test "allowing all of a class's affixes isn't having the class" {
  expect latin().classes_of(["genitive"]).is_empty()
  expect latin().classes_of(["twin"]) == ["twin"]
}

test "some classes imply others if each of them brings one of those" {
  expect latin().implies(["neuter", "twin"], ["third", "twin"])
  expect not latin().implies(["neuter", "twin"], ["third"])
  expect not latin().implies(["third"], ["neuter"])
}

const slots: List<Text> = List.filled_by(10, slot => "slot {slot}")

// Each of ten slots has ten affixes, which need one from the slot before.
fn chain() -> (List<Affix>, List<Class>) {
  var affixes = List<Affix>(), classes = List<Class>()
  for at, slot in slots {
    members: List<Text> = List.filled_by(10, number => "{slot}.{number}")
    needs = copy slots[..at].last_items(1)
    affixes.append(members.map(name => Affix { ..suffix(name, copy slots[..at]), needs }))
    classes.push(Class { name: slot, members })
  }

  (affixes, classes)
}

test "a break at the end of a long chain of needs is found without trying every path" {
  (affixes, classes) = chain()
  last = Affix { ..suffix("last", slots), needs: ["slot 9"] }
  expect Grammar(affixes + [last], classes) succeeds
  broken = Affix { ..last, combines_with: copy slots[1..] }
  expect Grammar(affixes + [broken], classes) fails Invalid {
    subject: "last",
    problem: :needs_never_combine,
  }
}

test "an entry's way along a long chain of needs is found, or ruled out, without trying every path" {
  (affixes, classes) = chain()
  others = [Affix { ..suffix("last", slots), needs: ["slot 9", "short cut"] }, suffix("short cut")]

  grammar = Grammar(affixes + others, classes)
  broken = slots[1..] + ["last"]
  expect grammar.first_unusable(broken, grammar.resolve(broken, "")) == "last"

  // The short cut is only tried after every affix of the last slot.
  mended = broken + [each("slot 0.9", "short cut")]
  expect grammar.first_unusable(mended, grammar.resolve(mended, "")) is none
}

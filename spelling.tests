fn change(strip: Str, add: Str, pattern: Str = "") -> Change {
  Change { strip, add, condition: Condition.parse(pattern) catch _ { panic("a bad pattern") } }
}

fn plural() -> Spelling {
  Spelling {
    side: :suffix,
    changes: [change("y", "ies", "[^aeiou]"), change("", "es", "[sxz]"), change("", "s")],
  }
}

test "the first change that fits is made" {
  expect plural().attach("city", []) == "cities"
  expect plural().attach("box", []) == "boxes"
  expect plural().attach("day", []) == "days"
}

test "a prefix looks at the start of the stem" {
  negative = Spelling { side: :prefix, changes: [change("", "im", "[bmp]")] }
  expect negative.attach("possible", []) == "impossible"
  expect negative.attach("damp", []) is none
  expect negative.detach("impossible") == ["possible"]
}

test "detaching gives every stem that leads to the word, and no other" {
  expect plural().detach("cities") == ["city", "citie"]
  expect plural().detach(each("citys", "boxs", "cat")).is_empty()
}

test "a stem is given once, though two changes lead back to it" {
  twice = Spelling { side: :suffix, changes: [change("e", "ed"), change("", "d")] }
  expect twice.detach("baked") == ["bake"]
}

test "a change may replace the whole stem, but has to leave a word" {
  expect Spelling { side: :suffix, changes: [change("go", "went")] }.attach("go", []) == "went"
  expect Spelling { side: :suffix, changes: [change("go", "")] }.attach("go", []) is none
}

test "a change for a class is passed over in other entries, and detaching allows for both" {
  doubled = Change { ..change("", "ped", "p"), classes: ["doubling", "short"] }
  past = Spelling { side: :suffix, changes: [doubled, change("", "ed")] }
  expect past.attach("stop", ["verb", "short"]) == "stopped"
  expect past.attach("stop", ["verb"]) == "stoped"
  expect past.detach("stopped") == ["stop", "stopp"] and past.detach("stoped") == ["stop"]
}

// Loads a large table that has one form to a line, and prints how long it takes.
import affixes { Dictionary }

const circumfix = "suffix pp; needs ge\n+t\nprefix ge; needs pp\n+ge\n"

fn loads_a_large_table() -> Bool {
  var rules = "", word_list = ""
  for case in 0..250 { rules.add("suffix c{case}\n+e{case}\n") }
  for word in 0..800 {
    word_list.add("w{word}: pp ge; pp = g{word}\n")
    for case in 0..250 {
      word_list.add("w{word}: c{case}; c{case} = v{word}x{case}\n")
    }
  }

  start = Clock.monotonic()
  dictionary = Dictionary.parse(rules + circumfix, word_list)
  time = Clock.monotonic() - start
  Console.print("loaded 200,800 lines in {time}")

  time < 10s
    and dictionary.generate("w7").size == 252
    and dictionary.analyze("v7x9").map(form => form.base) == ["w7"]
    and dictionary.analyze("geg7").map(form => form.base) == ["w7"]
    and dictionary.analyze("w7e9").is_empty()
}

fn main() -> u8 {
  if loads_a_large_table() { 0 } else { 1 }
}

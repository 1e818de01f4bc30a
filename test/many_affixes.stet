// Checks that a page is looked up quickly in a grammar with very many affixes, and prints how long
// it takes.
import affixes { Dictionary }

const class_count = 3_000

// Each class has its own 30 suffixes, which share 40 endings. Its first adds nothing.
fn large_dictionary() -> Dictionary {
  var rules = "", word_list = ""
  for class in 0..class_count {
    names: List<Text> = List.filled_by(30, number => "p{class}_{number}")
    for number, name in names {
      rules.add("suffix {name}\n+{if number == 0 { "" } else { "e{(class + number) % 40}" }}\n")
    }

    rules.add("class p{class}: {names.join(" ")}\n")
    word_list.add("w{class}: p{class}\n")
  }

  Dictionary.parse(rules, word_list)
}

fn looks_up_a_page() -> Bool {
  dictionary = large_dictionary()
  start = Clock.monotonic()
  for class in 0..300 {
    word = "w{class}e{(class + 1) % 40}"
    analyses = dictionary.analyze(word).map(form => "{form}")
    if analyses != ["{word} = w{class} + p{class}_1"] or Clock.monotonic() - start >= 5s {
      Console.print("gave up after {Clock.monotonic() - start}, at {word} with {analyses}")
      return false
    }
  }

  Console.print("analyzed 300 words in {Clock.monotonic() - start}")
  dictionary.analyze("w7").size == 2 and dictionary.analyze("the").is_empty()
}

fn main() -> u8 {
  if looks_up_a_page() { 0 } else { 1 }
}

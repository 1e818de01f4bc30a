// Checks that a page is looked up quickly in grammars with very many affixes, and prints how long
// it takes.
import affixes { Dictionary }

const class_count = 3_000

// The affixes that each class's suffixes combine with, the rules that come before and after all of
// those, and the words of the page. N stands for a class's number, and W for one of its forms.
table Shape  | partners: Str | first: Str       | last: Str                 | word: Str {
  alone      | ""            | ""               | ""                        | "W"
  own_class  | "pN"          | ""               | ""                        | "W"
  one_inner  | "un"          | "prefix un\n+un" | ""                        | "unW"
  one_outer  | "ko"          | ""               | "suffix ko\n+ko"          | "Wko"
  both_sides | "un ko"       | "prefix un\n+un" | "suffix ko; with un\n+ko" | "unWko"
}

// Each class has its own 30 suffixes, which share 40 endings. Its first adds nothing.
fn large_dictionary(shape: Shape) -> Dictionary {
  var rules = "{shape.first}\n", word_list = ""
  for class in 0..class_count {
    partners = shape.partners.replace("N", "{class}")
    names: List<Text> = List.filled_by(30, number => "p{class}_{number}")
    for number, name in names {
      rules.add("suffix {name}{if partners.is_empty() { "" } else { "; with {partners}" }}\n")
      rules.add("+{if number == 0 { "" } else { "e{(class + number) % 40}" }}\n")
    }

    rules.add("class p{class}: {names.join(" ")}\n")
    word_list.add("w{class}: p{class} {partners}\n")
  }

  Dictionary.parse(rules + shape.last, word_list)
}

// Whether that many words are each found within 5 s in all, with their class's second suffix.
fn looks_up_a_page(shape: Shape, word_count: Size) -> Bool {
  dictionary = large_dictionary(shape)
  start = Clock.monotonic()
  for class in 0..word_count {
    word = shape.word.replace("W", "w{class}e{(class + 1) % 40}")
    analyses = dictionary.analyze(word)

    // Where a class's suffixes combine, the one that adds nothing may be there too.
    is_right = analyses.size == (if shape == :own_class { 2 } else { 1 })
      and analyses.all(form => form.base == "w{class}" and form.affixes.has("p{class}_1"))
    if not is_right or Clock.monotonic() - start >= 5s {
      Console.print("{shape}: gave up after {Clock.monotonic() - start}, at {analyses}")
      return false
    }
  }

  Console.print("{shape}: analyzed {word_count} words in {Clock.monotonic() - start}")
  dictionary.analyze("w7").size == 2 and dictionary.analyze("the").is_empty()
}

fn main() -> u8 {
  results = Shape.all.map(shape => looks_up_a_page(shape, if shape == :alone { 300 } else { 50 }))
  if results.has(false) { 1 } else { 0 }
}

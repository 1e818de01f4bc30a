// Loads large word lists that list their words again and again, and prints how long each takes.
import affixes { Dictionary }

const line_count = 200_000
const case_count = 50
const spelling_count = 5_000

fn load(title: Str, lines: [Text]) -> Dictionary {
  var rules = ""
  for number in 0..case_count { rules.add("suffix case_{number}\n+e{number}\n") }

  word_list = lines.join("\n")
  start = Clock.monotonic()
  dictionary = Dictionary.parse(rules, word_list)
  Console.print("loaded {lines.size} lines {title} in {Clock.monotonic() - start}")
  dictionary
}

fn joins_two_lists() -> Bool {
  half = line_count / 2
  lines: List<Text> = List.filled_by(line_count, at => "w{at % half}: case_{at / half}")
  load("that list each word twice", lines).generate("w7").size == 3
}

fn repeats_one_line() -> Bool {
  lines: List<Text> = List.filled(line_count, "w: case_0; case_0 = v")
  load("that are all alike", lines).generate("w").size == 2
}

fn gives_a_form_on_each_line() -> Bool {
  lines: List<Text> = List.filled_by(line_count, at => {
    "w{at / case_count}: case_{at % case_count}; case_{at % case_count} = v{at}"
  })

  load("that each give a form", lines).generate("w7").count(form => form.is_irregular) == case_count
}

fn gives_a_spelling_on_each_line() -> Bool {
  lines: List<Text> = List.filled_by(spelling_count, at => "w: case_0; case_0 = v{at}")
  load("that each respell one form", lines).inflect("w", ["case_0"]).size == spelling_count
}

fn main() -> u8 {
  results = [
    joins_two_lists(),
    repeats_one_line(),
    gives_a_form_on_each_line(),
    gives_a_spelling_on_each_line(),
  ]

  if results.has(false) { 1 } else { 0 }
}

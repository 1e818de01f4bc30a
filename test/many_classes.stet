// Round-trips a large dictionary whose affixes have a rule for each of many classes, and whose
// entries give stems. Prints how long it takes.
import affixes { Dictionary, Form }

const base_count = 200_000
const class_count = 200
const case_count = 12

// The classes share their endings, as real ones do. Every other case is built on a stem.
fn rules() -> Text {
  var text = "", cases = List<Text>()
  for number in 0..case_count {
    cases.push("case_{number}")
    text.add("suffix case_{number}; with clitic{if number % 2 == 0 { "; on weak" } else { "" }}\n")
    for class in 0..class_count { text.add("-a +e{(class + number) % 20} for type_{class}\n") }
  }

  text.add("suffix clitic\n+ko\nclass noun: {cases.join(" ")} clitic\n")
  for class in 0..class_count { text.add("class type_{class}: noun\n") }
  text
}

fn main() -> u8 {
  var word_list = ""
  for number in 0..base_count {
    word_list.add("w{number}a: type_{number % class_count}; stem weak = v{number}a\n")
  }

  start = Clock.monotonic()
  dictionary = Dictionary.parse(rules(), word_list)
  loaded = Clock.monotonic()

  var forms = List<Form>()
  for number in 0..base_count by 401 { forms.append(dictionary.generate("w{number}a")) }
  generated = Clock.monotonic()

  lost = forms.count(form => dictionary.analyze(form.word) != [form])
  Console.print("loaded {base_count} entries in {loaded - start}")
  Console.print("generated {forms.size} forms in {generated - loaded}")
  Console.print("analyzed them in {Clock.monotonic() - generated}, and lost {lost}")

  // An entry has each case or none, with or without the clitic.
  entry_count = base_count.ceil_div(401)
  is_complete = forms.size == entry_count * (case_count + 1) * 2
  on_stems = forms.count(form => form.word.starts_with("v"))
  if is_complete and on_stems == entry_count * case_count and lost == 0 { 0 } else { 1 }
}

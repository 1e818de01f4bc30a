// Round-trips a dictionary that's as large as a real language's, and prints how long it takes.
import affixes { Dictionary }

const base_count = 200_000
const paradigm_count = 50
const endings_per_paradigm = 10
const letters = "abcdefghijklmnopqrstuvwxyz"

fn spelled(number: Int) -> Text {
  var text = ""
  for digit in number.to_radix(26).bytes {
    text.push_char(Char(letters[digit.to_digit(26) else 0]))
  }

  text
}

// The paradigms share their endings, as real ones do, so most of the peeled stems lead nowhere.
fn rules() -> Text {
  var text = ""
  for paradigm in 0..paradigm_count {
    var names = List<Text>()
    for number in 0..endings_per_paradigm {
      name = "ending_{paradigm}_{number}"
      ending = spelled((paradigm * 7 + number * 31) % 200)
      text.add("suffix {name}; with clitic un\n-y +i{ending} after [^aeiou]\n")
      text.add("-e +{ending}\n+e{ending} after [sxz]\n+{ending}\n")
      names.push(name)
    }

    text.add("class paradigm_{paradigm}: {names.join(" ")} clitic un\n")
  }

  text + "suffix clitic; with un\n+ko\nprefix un\n+un\n"
}

fn base(number: Int) -> Text { spelled(number * 7919 + 100_000) }

fn word_list() -> Text {
  var text = ""
  for number in 0..base_count {
    paradigm = number % paradigm_count
    text.add("{base(number)}: paradigm_{paradigm}")
    if number % 7 == 0 { text.add("; ending_{paradigm}_0 = {base(number)}ought") }
    text.add("\n")
  }

  text
}

fn main() -> u8 {
  (rules_text, words_text) = (rules(), word_list())
  start = Clock.monotonic()
  dictionary = Dictionary.parse(rules_text, words_text)
  loaded = Clock.monotonic()

  var forms = List<affixes.Form>()
  for number in 0..base_count by 401 { forms.append(dictionary.generate(base(number))) }
  generated = Clock.monotonic()

  lost = forms.count(form => not dictionary.analyze(form.word).has(form))
  analyzed = Clock.monotonic()
  long_word_analyses = dictionary.analyze("un".repeat(500_000) + "ko")

  Console.print("loaded {base_count} entries in {loaded - start}")
  Console.print("generated {forms.size} forms in {generated - loaded}")
  Console.print("analyzed them in {analyzed - generated}, and lost {lost}")
  Console.print("analyzed a word of a million letters in {Clock.monotonic() - analyzed}")

  // An entry has each ending or none, with or without the clitic, and with or without the prefix.
  expected = base_count.ceil_div(401) * (endings_per_paradigm + 1) * 4
  if forms.size == expected and lost == 0 and long_word_analyses.is_empty() { 0 } else { 1 }
}

// Loads a large word list whose entries name affixes that need others, and prints how long it
// takes.
import affixes { Dictionary, Entry, Invalid }

const base_count = 200_000
const stem_count = 500

// Every ending needs one of a large class of stems.
fn rules() -> Text {
  stems: List<Text> = List.filled_by(stem_count, number => "stem_{number}")
  stems.map(name => "suffix {name}\n+a\n").join("")
    + "class stem: {stems.join(" ")}\n"
    + "suffix je; needs stem\n+i\nsuffix tu; needs stem\n+s\nsuffix il; needs stem\n+t\n"
}

fn main() -> u8 {
  var word_list = ""
  for number in 0..base_count {
    word_list.add("w{number}: stem_{number % stem_count} je tu il\n")
  }

  start = Clock.monotonic()
  var dictionary = Dictionary.parse(rules(), word_list)
  Console.print("loaded {base_count} entries in {Clock.monotonic() - start}")

  dictionary.add(Entry { word: "last", classes: ["je", "tu", "il"] }) catch Invalid(invalid) {
    is_refused = invalid.problem == :affix_never_used("je")
    return if is_refused and dictionary.base_words("w199999as") == ["w199999"] { 0 } else { 1 }
  }

  1
}

// Checks that tables of forms load quickly with one form to a line, and prints how long they take.
import affixes { Dictionary }

const circumfix = "suffix pp; needs ge\n+t\nprefix ge; needs pp\n+ge\n"

fn loads_a_large_table() -> Bool {
  var rules = "", word_list = ""
  for case in 0..250 { rules.add("suffix c{case}\n+e{case}\n") }
  for word in 0..800 {
    word_list.add("w{word}: pp ge; pp = g{word}\n")
    for case in 0..250 {
      word_list.add("w{word}: c{case}; c{case} = v{word}x{case}\n")
    }
  }

  start = Clock.monotonic()
  dictionary = Dictionary.parse(rules + circumfix, word_list)
  time = Clock.monotonic() - start
  Console.print("loaded 200,800 lines in {time}")

  time < 10s
    and dictionary.generate("w7").size == 252
    and dictionary.analyze("v7x9").map(form => form.base) == ["w7"]
    and dictionary.analyze("geg7").map(form => form.base) == ["w7"]
    and dictionary.analyze("w7e9").is_empty()
}

// Each case has such an affix, and a line with these names and this clause. N stands for its
// number.
table Layout   | affix: Str                  | names: Str | clause: Str {
  plain        | "suffix cN"                 | "cN"       | "cN = vN"
  whole_class  | "suffix cN"                 | "cases"    | "cN = vN"
  stems        | "suffix cN; on sN"          | "cN"       | "stem sN = vN"
  combining    | "suffix cN; with pp ge"     | "cN"       | "cN = vN"
  one_need     | "suffix cN; needs p7"       | "cN p7"    | "cN = vN"
  own_needs    | "suffix cN; needs pN"       | "cN pN"    | "cN = vN"
  own_partners | "suffix cN; with prefixes"  | "cN pN"    | "cN = vN"
  any_need     | "suffix cN; needs prefixes" | "cN pN"    | "cN = vN"
  near_clashes | "prefix cN; with pp"        | "cN"       | "cN = vN"
}

const case_count = 1_000
const word_count = 4

fn for_each_case(pattern: Str) -> List<Text> {
  List.filled_by(case_count, case => pattern.replace("N", "{case}"))
}

fn timed_load(rules: Str, lines: [Text]) -> (Dictionary, Duration) {
  var word_list = ""
  for word in 0..word_count {
    for line in lines { word_list.add("w{word}: {line}\n") }
  }

  start = Clock.monotonic()
  dictionary = Dictionary.parse(rules, word_list)
  (dictionary, Clock.monotonic() - start)
}

// However its affixes depend on each other, a table shouldn't be much slower for being split up.
fn keeps_pace(layout: Layout) -> Bool {
  rules = for_each_case("{layout.affix}\n+e\nprefix pN\n+p\n").join("")
    + "{circumfix}class cases: {for_each_case("cN").join(" ")}\n"
    + "class prefixes: {for_each_case("pN").join(" ")}"

  names = ["pp ge"] + for_each_case(layout.names)
  clauses = ["pp = g"] + for_each_case(layout.clause)
  lines: List<Text> = List.filled_by(names.size, at => "{names[at]}; {clauses[at]}")
  (whole, whole_time) =
    timed_load(rules, ["{Set.of(names).keys().join(" ")}; {clauses.join("; ")}"])
  (split, split_time) = timed_load(rules, lines)
  Console.print("{layout}: {whole_time} with one word to a line, and {split_time} with one form")

  words = ["v7", "v7e", "pv7"]
  found = words.flat_map(word => split.analyze(word))
  split_time < whole_time * 10 + 1s
    and not found.is_empty()
    and found == words.flat_map(word => whole.analyze(word))
}

fn main() -> u8 {
  results = Layout.all.map(layout => keeps_pace(layout)) + [loads_a_large_table()]
  if results.has(false) { 1 } else { 0 }
}

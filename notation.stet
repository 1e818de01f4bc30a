// Reads the text formats for rules and word lists, which README.md describes.
import unicode
import ./condition { Condition }
import ./grammar { Grammar, InvalidRule }
import ./problem { Invalid, Problem }
import ./records { Affix, Class, Entry, Irregular, NamedStem, Rule, Side }

pub table Source | title: Str {
  rules          | "the rules"
  word_list      | "the word list"
}

// Lines are numbered from 1.
pub data BadLine { source: Source, line_number: Int, problem: Problem }

BadLine is Shown {
  fn text(self) -> Text { "line {@line_number} of {@source.title}: {@problem}" }
}

// Returns the lines that say something, with their numbers and without their comments.
pub fn numbered_lines(text: Str) -> List<(Int, Str)> {
  spec all = text.lines().flat_map(split_at_other_endings)

  claim every at, line in all {
    content_of(line) == "" or result.has((at + 1, content_of(line)))
  }

  claim every line in result {
    1 <= line.0 <= all.size and line.1 == content_of(all[line.0 - 1]) and line.1 != ""
  }

  claim every at in 1..result.size { result[at - 1].0 < result[at].0 }

  var lines = List<(Int, Str)>()
  for at, line in text.lines().flat_map(split_at_other_endings) {
    content = content_of(line)
    if not content.is_empty() { lines.push((at + 1, content)) }
  }

  lines
}

// `lines` only knows LF and CR LF. If these were taken for spaces, a comment would hide the lines
// below it.
fn split_at_other_endings(line: Str) -> List<Str> {
  unicode.split_where(line, letter => letter is '\r' | '\u{85}' | '\u{2028}' | '\u{2029}')
}

// Where files have been joined, any line may begin with a byte order mark.
fn content_of(line: Str) -> Str {
  unicode.trim(without_comment(unicode.trim_where(line, letter => letter == '\u{feff}')))
}

// A # only starts a comment at the start of a word, so "C#" can be listed.
fn without_comment(line: Str) -> Str {
  claim result == line or (line.starts_with(result) and line[result.size] == '#')

  for at, byte in line.bytes {
    if byte != '#' { continue }
    var before = line[..at]
    if (before.next_back() else ' ').is_space() { return line[..at] }
  }

  line
}

pub type Definitions {
  pub readonly affixes: List<Affix> = [],
  pub readonly classes: List<Class> = [],
  // The numbers of the lines that say something, and the position there of each name's definition.
  line_numbers: List<Int>,
  defined_at: Map<Text, Size> = Map(),
  is_in_affix: Bool = false,
}
  claim every _, at in @defined_at { at < @line_numbers.size }

pub fn parse_grammar(text: Str) -> Grammar fails BadLine {
  claim if succeeds {
    parse_definitions(text) returns given
      and result.is_made_from(given.affixes, given.classes)
      and result.has_own_names()
      and result.uses_every_affix()
  }

  definitions = parse_definitions(text)
  Grammar(definitions.affixes, definitions.classes) catch error {
    fail match error {
      Invalid(invalid) => definitions.bad_line(invalid, 0)
      InvalidRule(refusal) => definitions.bad_line(refusal.invalid, refusal.rule_number)
    }
  }
}

// Puts a refusal in terms of lines, where the grammar only knows names and the numbers of rules.
fn Definitions.bad_line(self, invalid: Invalid, rule_number: Int) -> BadLine {
  problem: Problem = match invalid.problem {
    :rule_hidden(_, above) => :hidden_by_line(@line_of(invalid.subject, above))
    else => invalid.problem
  }

  BadLine { source: :rules, line_number: @line_of(invalid.subject, rule_number), problem }
}

// An affix's rules follow its definition and are numbered from 1, so 0 gives the definition's line.
fn Definitions.line_of(self, name: Str, rule_number: Int) -> Int {
  at = @defined_at.get(name) else panic("a refusal is about a defined name")
  @line_numbers[at..].get(rule_number) else panic("each rule has a line")
}

pub fn parse_definitions(text: Str) -> Definitions fails BadLine {
  // There's an affix, a rule or a class for each line.
  claim if succeeds { result.count() == numbered_lines(text).size }

  lines = numbered_lines(text)
  var definitions = Definitions { line_numbers: lines.map(line => line.0) }
  for at, (line_number, line) in lines {
    defined = definitions.add_line(line) catch problem {
      fail BadLine { source: :rules, line_number, problem }
    }

    // The grammar's refusals are traced to their lines by name, so each name has to have just one.
    if defined is some(name) and definitions.defined_at.put(name, at) is not none {
      fail BadLine { source: :rules, line_number, problem: :name_defined_twice(name) }
    }
  }

  definitions
}

spec fn Definitions.count(self) -> Int {
  @affixes.size + @affixes.sum(affix => affix.rules.size) + @classes.size
}

// Returns the name that the line defines, or none if it's a rule.
fn Definitions.add_line(edit self, line: Str) -> Text? fails Problem {
  claim if succeeds { @count() == (old self).count() + 1 }

  if line.starts_with("-") or line.starts_with("+") {
    if not @is_in_affix { fail :expected("a prefix or suffix line above this rule") }
    edit affix = @affixes.last() else panic("an affix has been opened")
    affix.rules.push(parse_rule(line, affix.side))
    return none
  }

  @is_in_affix = unicode.words(line).first() != "class"
  if @is_in_affix {
    affix = parse_affix(line)
    @affixes.push(affix)
    affix.name
  } else {
    class = parse_class(line)
    @classes.push(class)
    class.name
  }
}

// Reads a line such as "prefix un; with superlative; needs able" or "suffix sg1; on stressed".
fn parse_affix(line: Str) -> Affix fails Problem {
  claim if succeeds { result.rules.is_empty() }

  (head, clauses) = split_clauses(line)
  var affix = match unicode.words(head) {
    ["prefix", name] => Affix { name, side: :prefix, rules: [] }
    ["suffix", name] => Affix { name, side: :suffix, rules: [] }
    else => fail :expected("prefix NAME, suffix NAME, class NAME: or a rule")
  }

  for clause in clauses {
    words = owned_words(clause)
    match words {
      ["with", _, ..] => affix.combines_with.extend(words[1..])
      ["needs", _, ..] => affix.needs.extend(words[1..])
      ["on", _, ..] => affix.stems.extend(words[1..])
      else => fail :expected("with NAMES, needs NAMES or on NAMES after the semicolon")
    }
  }

  // An `on` may name a stem that no entry gives, so nothing later would notice these slips.
  for name in affix.stems {
    if name.has(',') {
      fail :expected("spaces between the names after on, and no comma")
    }

    if name is "with" | "needs" {
      fail :expected("a semicolon before \"{name}\", which can't name a stem")
    }
  }

  affix
}

// Reads a line such as "-y +ies after [^aeiou]" or "+ped after p for doubling".
fn parse_rule(line: Str, side: Side) -> Rule fails Problem {
  words = unicode.words(line)
  var rule = Rule {}, rest = words[..]
  if rest.first()?.strip_prefix("-") is some(strip) {
    rule.strip = strip
    rest = rest[1..]
  }

  if rest.first()?.strip_prefix("+") is some(add) {
    rule.add = add
    rest = rest[1..]
  }

  keyword = match side {
    :prefix => "before"
    :suffix => "after"
  }

  if rest is [word, pattern, ..] and word == keyword {
    rule.condition = pattern
    rest = rest[2..]
  }

  match rest {
    [] => {}
    ["for"] => fail :expected("one or more classes after for")
    ["for", ..] => rule.classes = rest[1..].map(name => "{name}")
    else => fail :expected("-STRIP +ADD {keyword} CONDITION")
  }

  refuse_slips(rule, words)
  rule
}

// Fails if a rule could be read from these words, but can't be what their author meant.
fn refuse_slips(rule: Rule, words: [Str]) fails Problem {
  // Otherwise "-[oe]" would never fit, and "+[ie]" would put its brackets in words.
  if [rule.strip, rule.add].any(part => part.has('[') or part.has(']')) {
    fail :expected("no [ or ] in a strip or an addition, since sets belong in the condition")
  }

  // Otherwise "+s;" and "+s,+es" would put their punctuation in words.
  if rule.add.has('+') or [rule.strip, rule.add].any(part => part.has(',') or part.has(';')) {
    fail :expected("one rule on a line, with no comma or semicolon")
  }

  // Otherwise "-y+ies" would be a rule that never fits.
  if rule.strip.has('+') { fail :expected("a space between -STRIP and +ADD") }

  // In a word list a lone - says that there's no form, but here it would make one.
  if words.first() == "-" and words.get(1)?.starts_with("+") != true {
    fail :expected("letters after the -, or a lone + to change nothing")
  }

  // The grammar would refuse this too, but couldn't say which line it's on.
  _ = Condition.parse(rule.condition)
}

// Reads a line such as "class noun: plural possessive".
fn parse_class(line: Str) -> Class fails Problem {
  (head, members) = line.cut(':')
  if unicode.words(head) is [_, name] and members is some(names) {
    return Class { name, members: owned_words(names) }
  }

  fail :expected("class NAME: NAMES")
}

// Reads a line such as "lie (recline): verb; past = lay; participle = lain".
pub fn parse_entry(line: Str) -> Entry fails Problem {
  (head, clauses) = split_clauses(line)
  (title, classes) = head.cut(':')
  (word, sense) = parse_title(unicode.trim(title))

  // Otherwise "cat noun", with its colon forgotten, would be listed as a word.
  if classes is none and unicode.words(word).size > 1 { fail :expected("a colon after the word") }

  var entry = Entry { word, sense, classes: owned_words(classes else "") }
  for clause in clauses { add_clause(edit entry, clause) }
  entry
}

fn parse_title(title: Str) -> (Str, Str) fails Problem {
  (word, rest) = title.cut('(')
  if word.has(')') { fail :expected("WORD (SENSE)") }
  bracketed = rest else return (word, "")
  sense = bracketed.strip_suffix(")") else fail :expected("WORD (SENSE)")
  if not is_balanced(sense) { fail :expected("WORD (SENSE)") }
  (unicode.trim(word), unicode.trim(sense))
}

// Whether each bracket is closed, and only after it has been opened.
fn is_balanced(text: Str) -> Bool {
  var depth = 0
  for byte in text.bytes {
    if byte == '(' { depth += 1 }
    if byte == ')' { depth -= 1 }
    if depth < 0 { return false }
  }

  depth == 0
}

// Reads a clause such as "past = dreamt", "un+comparative = worse" or "stem stressed = piensar".
fn add_clause(edit entry: Entry, clause: Str) fails Problem {
  [names, spellings] =
    clause.split('=').list() else fail :expected("AFFIX = FORMS after each semicolon")

  forms = parse_forms(spellings)
  if stem_name(names) is some(name) {
    entry.stems.push(NamedStem { name, spellings: forms })
  } else {
    entry.irregulars.push(Irregular { affixes: trimmed_parts(names, '+'), forms })
  }
}

// An affix may be named "stem" too, so "stem" and "stem +plural" begin irregular forms.
fn stem_name(head: Str) -> Str? {
  words = unicode.words(head)
  if words is ["stem", name] and not name.starts_with("+") { name } else { none }
}

// Reads the spellings of an irregular form or a stem, such as "dreamt, dreamed" or "-".
fn parse_forms(spellings: Str) -> List<Text> fails Problem {
  // Otherwise the note in "plural = brethren (archaic)" would be part of the word.
  if spellings.has('(') or spellings.has(')') { fail :expected("forms with no brackets") }

  forms = trimmed_parts(spellings, ',')

  // Word processors turn a lone - into an en dash, an em dash or a minus sign.
  if forms.any(form => form is "\u{2013}" | "\u{2014}" | "\u{2212}") {
    fail :expected("a form, and not a dash: write a lone - to say that there's none")
  }

  if forms.size > 1 and forms.has("-") { fail :expected("either forms or a lone -") }

  // Otherwise a list that's joined on with no line break would make the form "bestkind: un".
  if forms.any(form => unicode.words(form).any(word => word.ends_with(":"))) {
    fail :expected(
      "no colon at the end of a form or before a space: if an entry begins there, "
        + "put a line break before it"
    )
  }

  forms.filter(form => form != "-")
}

fn split_clauses(line: Str) -> (Str, List<Str>) {
  (head, rest) = line.cut(';')
  (head, (rest else "").split(';').filter(clause => not clause.is_blank()))
}

fn owned_words(text: Str) -> List<Text> { unicode.words(text).map(word => "{word}") }

fn trimmed_parts(text: Str, separator: Ascii) -> List<Text> {
  text.split(separator).map(part => "{unicode.trim(part)}")
}

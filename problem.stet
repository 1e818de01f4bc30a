// What can be wrong with the rules or the word list.

pub type Problem =
  | expected(Text)
  | name_defined_twice(Text)
  | unknown_name(Text)
  | not_an_affix(Text)
  | not_a_class(Text)
  | affix_repeated(Text)
  | bad_condition(Text)
  | marked_letter_in_set(Text)
  | need_never_met
  | needs_never_combine
  | no_rules
  // Holds the numbers of a rule and of the one that hides it, counting from 1 in their affix.
  | rule_hidden(Int, Int)
  // The same mistake in a text, with the line of the rule that hides this one.
  | hidden_by_line(Int)
  | empty_word
  | affix_never_used(Text)
  | stem_given_twice(Text)
  | stem_never_asked_for(Text)
  | stem_contradicted(Text)
  // The rest are about an irregular form, and hold its affixes.
  | irregular_not_allowed(List<Text>)
  | not_combinable(List<Text>)
  | irregular_never_used(List<Text>)
  // With no affixes, it repeats the base word, which is the form that has none.
  | form_given_twice(List<Text>)
  | form_contradicted(List<Text>)
  | irregulars_clash(List<Text>)

Problem is Shown {
  fn text(self) -> Text {
    match self {
      :expected(shape) => "expected {shape}"
      :name_defined_twice(name) => "\"{name}\" is already the name of an affix or a class"
      :unknown_name(name) => "no affix or class is named \"{name}\""
      :not_an_affix(name) => "no affix is named \"{name}\""
      :not_a_class(name) => "no class is named \"{name}\""
      :affix_repeated(name) => "a word can only have \"{name}\" once"
      :bad_condition(pattern) => "the condition \"{pattern}\" isn't made of letters, . and [sets]"
      :marked_letter_in_set(pattern) =>
        "the condition \"{pattern}\" has a letter with a combining mark in a set, which would "
          + "count as two: write one rule for each marked letter, or put the marks first if "
          + "they're meant as letters"
      :need_never_met => "what it needs has to include another affix"
      :needs_never_combine => "no word could have it, since its needs and theirs don't all combine"
      :no_rules => "an affix needs at least one rule"
      :rule_hidden(hidden, above) =>
        "rule {hidden} can never be used, since rule {above} fits every word that it fits"
      :hidden_by_line(above) =>
        "this rule can never be used, since the one on line {above} fits every word that it fits"
      :empty_word => "a word can't be empty"
      :affix_never_used(name) =>
        "no form of this entry could have \"{name}\", since an affix that it needs, "
          + "directly or through another, isn't allowed or doesn't combine"
      :stem_given_twice(name) => "the stem \"{name}\" is given twice"
      :stem_never_asked_for(name) => "no affix that this entry allows asks for the stem \"{name}\""
      :stem_contradicted(name) =>
        "the word is already listed, and the two disagree on whether the stem \"{name}\" exists"
      :irregular_not_allowed(names) => "the entry's classes don't allow {names.join("+")}"
      :not_combinable(names) => "the rules don't let {names.join("+")} combine"
      :irregular_never_used(names) =>
        "the form for {names.join("+")} could never be used, since an affix that it needs "
          + "isn't allowed, or is attached first and isn't named"
      :form_given_twice([]) => "an irregular form needs at least one affix"
      :form_given_twice(names) => "the forms for {names.join("+")} are given twice"
      :form_contradicted(names) =>
        "the word is already listed, and the two disagree on whether a form for "
          + "{names.join("+")} exists"
      :irregulars_clash(names) =>
        "two irregular forms meet in {names.join("+")}, so give its form too"
    }
  }
}

// A refusal, with the affix, class or base word that it's about.
pub data Invalid { subject: Text, problem: Problem }

Invalid is Shown {
  fn text(self) -> Text {
    if @subject.is_empty() { "{@problem}" } else { "{@subject}: {@problem}" }
  }
}

// What can be wrong with the rules or the word list.

pub type Problem =
  | name_defined_twice(Text)
  | unknown_name(Text)
  | not_an_affix(Text)
  | bad_condition(Text)
  | empty_word
  | entry_listed_twice

Problem is Shown {
  fn text(self) -> Text {
    match self {
      :name_defined_twice(name) => "\"{name}\" is already the name of an affix or a class"
      :unknown_name(name) => "no affix or class is named \"{name}\""
      :not_an_affix(name) => "no affix is named \"{name}\""
      :bad_condition(pattern) => "the condition \"{pattern}\" isn't made of letters, . and [sets]"
      :empty_word => "a word can't be empty"
      :entry_listed_twice => "the word is already listed, so give this entry a sense of its own"
    }
  }
}

// A refusal, with the affix, class or base word that it's about.
pub data Invalid { subject: Text, problem: Problem }

Invalid is Shown {
  fn text(self) -> Text {
    if @subject.is_empty() { "{@problem}" } else { "{@subject}: {@problem}" }
  }
}

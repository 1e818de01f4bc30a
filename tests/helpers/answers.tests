// Compares a dictionary's answers for a made-up language with the model's, or with another's.
import affixes { Dictionary, Form }
import ./languages { bases, class_names, pieces }
import ./model { Language, model_forms, sound_entries, subsets, with_affixes, without_classes }

// The dictionary has to have the language's sound entries, and no others.
pub fn expect_agreement(dictionary: Dictionary, given: Language) {
  language = without_classes(Language { ..given, entries: sound_entries(given) })
  entries = language.entries

  // The words to analyze include those that would be forms if nothing were forbidden.
  var forms = List<Form>(), words = Set.of(pieces)
  for chosen in subsets(language.affixes) {
    made = entries.flat_map(entry => model_forms(entry, chosen))
    forms.extend(made)
    for base in bases {
      expect in_any_order(dictionary.inflect(base, chosen.reversed().map(affix => affix.name)))
        == in_any_order(made.filter(form => form.base == base))

      words.extend(
        [with_affixes(base, chosen, []), with_affixes(base, chosen, class_names)].filter_map(
          word => word
        )
      )
    }
  }

  for base in bases {
    generated = dictionary.generate(base)
    expect in_any_order(generated) == in_any_order(forms.filter(form => form.base == base))
    if generated.first() is some(first) { expect first.word == base and first.affixes.is_empty() }
  }

  words.extend(forms.map(form => form.word))
  for word in words {
    analyses = dictionary.analyze(word)
    expected = forms.filter(form => form.word == word)
    expect in_any_order(analyses) == in_any_order(expected)
    expect analyses.map(form => form.affixes.size).is_sorted()
    expect dictionary.base_words(word) == Set.of(analyses.map(form => form.base)).keys()
  }
}

fn in_any_order(forms: [Form]) -> List<Text> {
  forms.map(form => "{form} {form.is_irregular}").sorted()
}

// Every generated form and its analyses, in the order that they're returned.
pub fn answers(dictionary: Dictionary) -> List<Form> {
  bases
    .flat_map(base => dictionary.generate(base))
    .flat_map(form => [form] + dictionary.analyze(form.word))
}

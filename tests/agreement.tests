// Compares the package with the model, on made-up languages.
import affixes { Dictionary, Invalid }
import random
import ./helpers/answers { expect_agreement }
import ./helpers/languages {
  inflecting_language, made_up_language, mended, needy_language, with_twins,
}
import ./helpers/model {
  has_sound_irregulars, has_sound_stems, sound_entries, unusable_affixes, unusable_names,
}
import ./helpers/writer { entry_line, laid_out, rules_lines }

test "rules are refused just when they have an affix that no word could have" (seed: u32) {
  language = each(made_up_language(seed), needy_language(seed))
  unusable = unusable_affixes(language)
  _ = Dictionary(language.affixes, language.classes) catch Invalid(invalid) {
    expect unusable.first() == invalid.subject
    return
  }

  expect unusable.is_empty()
}

test "a dictionary that's built from records agrees with the model" (seed: u32) {
  language = with_twins(
    mended(each(made_up_language(seed), needy_language(seed), inflecting_language(seed)))
  )
  var dictionary = Dictionary(language.affixes, language.classes)
  sound = sound_entries(language)
  for entry in language.entries {
    if sound.has(entry) {
      dictionary.add(entry)
    } else if has_sound_irregulars(entry, language) and has_sound_stems(entry, language) {
      name = unusable_names(entry, language)[0]
      expect dictionary.add(entry) fails Invalid { problem: :affix_never_used(name), .. }
    } else {
      expect dictionary.add(entry) fails Invalid { .. }
    }
  }

  expect_agreement(dictionary, language)
}

test "a dictionary that's read from the two texts agrees with the model" (seed: u32, layout: u32) {
  language = with_twins(mended(each(made_up_language(seed), inflecting_language(seed))))
  var rng = random.new(layout)
  rules = laid_out(edit rng, rules_lines(edit rng, language))
  word_list = laid_out(edit rng, sound_entries(language).map(entry => entry_line(edit rng, entry)))
  expect_agreement(Dictionary.parse(rules, word_list), language)
}

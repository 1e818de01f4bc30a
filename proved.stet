// The package's laws. This file is only here for its proofs, and users can't import it.
import ./affixes { Dictionary }

pub proof fn every_form_analyzes_back(dictionary: Dictionary, base: Str) {
  claim every form in dictionary.generate(base) {
    form.base == base and if dictionary.analyze(form.word) returns analyses { analyses.has(form) }
  }
}

pub proof fn every_analysis_regenerates(dictionary: Dictionary, word: Str) {
  claim every form in dictionary.analyze(word) {
    form.word == word and if dictionary.generate(form.base) returns forms { forms.has(form) }
  }
}

// Maps inflected words to their dictionary forms and back.

pub module

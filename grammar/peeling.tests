import random
import ../records { Rule }

// Tries each affix on every peeling so far, from the outermost affix inwards.
fn plain_peelings(grammar: Grammar, word: Str) -> List<Peeling> {
  var found: List<Peeling> = [Peeling { remainder: word, ids: [] }]
  for inner in reverse 0..grammar.spellings.size {
    for peeling in copy found {
      ids = [inner] + peeling.ids
      if not grammar.is_combination(ids) { continue }
      for remainder in grammar.spellings[inner].detach(peeling.remainder) {
        found.push(Peeling { remainder, ids })
      }
    }
  }

  found
}

const pieces: List<Text> = ["", "a", "b", "ab"]

// A word's analyses come in this order, where they have as many affixes as each other.
test "a word is peeled in the same ways and order as if every affix were tried on everything" (
  seed: u64,
) {
  var rng = random.new(seed)
  names: List<Text> = List.filled_by(rng.below(9), id => "{id}")
  affixes = names.map(name => {
    add = pieces[rng.below(pieces.size)]
    Affix {
      name,
      side: if rng.below(3) == 0 { :prefix } else { :suffix },
      rules: [Rule { strip: "a", add }, Rule { add }],
      combines_with: names.filter(_ => rng.below(3) == 0),
    }
  })

  grammar = Grammar(affixes)
  word = List.filled_by(5, _ => pieces[rng.below(pieces.size)]).join("")
  expect grammar.peel(word) == plain_peelings(grammar, word)
}

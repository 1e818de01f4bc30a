# Reviews

## 2027-01-07, at fa48ca7
Two bugs, both of speed. No panic, and no answer that the spec, README.md or NOTES.md rules out. Lines are shown with ` / ` between them, and times are for an optimized build.

**Tried**
- 20,000 made-up languages against a separate brute-force model, with needs, classes, stems, irregular forms, senses, repeated lines and letters outside ASCII. All 475,000 calls of `analyze`, `generate` and `inflect` agreed, and so did the lines of 5,900 refusals.
- The README's example from another project, and `add` after `parse`, with a record that's refused.
- Empty parts, odd spaces, dashes, `#`, byte order marks, lists joined end to end, and a word of 5 MB.
- Many rules in one affix, many forms in one entry, large classes listed twice, 100,000 entries that share a form, and chains of needs.

### Bugs
**1. One `analyze` takes 10 to 15 s if an affix has many rules that add the same ending.**
- Input: the 30,000 rules of test/many_rules.stet, which README.md gives as a size that loads in 0.1 s, and the word list `is / was / his / this / as`. Analyze each of those words.
- Right: each is found as itself, in milliseconds at most, since a reading aid looks up every word of a page. With the same rules, "the" takes 0.1 ms, and README.md warns of no such cost.
- Seen: the answers are right, but the five words take a minute in all. "cats", which isn't listed, takes 14 s. It takes 1.2 s with the first 10,000 rules, and 23 ms with the first 2,000, where README.md gives 60 µs for its own 2,000.

**2. A table of forms takes a minute to load with one form to a line, and a second or two with one word to a line.**
- Input: the rules `suffix cI / +eI` for I from 0 to 249, and then the circumfix `suffix pp; needs ge / +t / prefix ge; needs pp / +ge`. For J from 0 to 799, the word list has `wJ: pp ge; pp = gJ`, and then `wJ: cI; cI = vJxI` for each I. That's about 200,000 lines, laid out as an exported table of inflections is.
- Right: it loads in seconds. A word may be listed any number of times, and the same entries load in 1.3 s if each is on one line. README.md says that a join takes longer as the entry grows, but gives 1 s for 200,000 such lines with 50 forms to a word.
- Seen: 59 s. Without the circumfix and its one line for each word, it takes 7 s. With no circumfix, but 250 words of 800 forms, it takes 74 s, against 2.3 s with one word to a line.

### For the owner to decide
Each of these falls in a gap that README.md or NOTES.md names, so none is counted as a bug. Each was tried, and could hurt a user. All but the last load without a warning.

1. **Joining a glossary can lose the general list's words.** With `brother: noun / brother; plural = brethren`, there's no "brothers", though the ticket says that nothing is lost by joining. This is the open question in NOTES.md. A class does it too: with `-us +i for second` above `+ for fourth`, `manus: second / manus: fourth` has only "mani" for that affix.
2. **Two lists that are "simply joined" are garbled if the first has no final newline.** A Stet `"""` string has none. In the README's example, `word_list + "kind: un"` makes the superlative of "good" into "bestkind: un", and "kind" isn't listed. A byte order mark at the seam becomes part of the word. Should a form with a `:`, or a mark inside a line, be refused?
3. **A slip after `on` can go unnoticed even when an entry gives the right stem.** With `suffix sg1; on stresed / -ar +o / suffix sg2; on stressed / -ar +as`, the entry `pensar: sg1 sg2; stem stressed = piensar` has "penso" and no "pienso". `on first, stressed` likewise gives "tieno" for "tengo", if another affix asks for `first`. `on voiced with possessive`, which lacks its `;`, loses "wives'".
4. **Other dashes are taken for words.** `advice: plural; plural = --` makes "--" the plural. So do a hyphen (U+2010), a no-break hyphen (U+2011), a full-width one (U+FF0D), and the dictionary shorthand `plural = -en`.
5. **A `#` can drop a word or its classes.** `#hashtag: noun` lists nothing, and `number #1: noun` lists "number" with no plural.
6. **An affix that adds nothing lets a replaced form back in.** `child: nominative plural; plural = children` has "childs". An earlier ticket settled this, and README.md warns of it.
7. **Some small sets of rules are slow.** 22 affixes that all combine take `generate` 4 s, even if none fits the word. And take ten classes of ten affixes, where each class needs the next and all combine, except that the eighth lacks its `with` for the tenth. That slip takes 36 s to report, or 4 s with nine classes, and is reported at line 1.

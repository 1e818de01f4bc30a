# Reviews

## 2027-01-07, at fa48ca7
Two bugs, both of speed. No panic, and no answer that the spec, README.md or NOTES.md rules out. Lines are shown with ` / ` between them, and times are for an optimized build.

**Tried**
- 20,000 made-up languages against a separate brute-force model, with needs, classes, stems, irregular forms, senses, repeated lines and letters outside ASCII. All 475,000 calls of `analyze`, `generate` and `inflect` agreed, and so did the lines of 5,900 refusals.
- The README's example from another project, and `add` after `parse`, with a record that's refused.
- Empty parts, odd spaces, dashes, `#`, byte order marks, lists joined end to end, and a word of 5 MB.
- Many rules in one affix, many forms in one entry, large classes listed twice, 100,000 entries that share a form, and chains of needs.

### Bugs
**1. One `analyze` takes 10 to 15 s if an affix has many rules that add the same ending.**
- Input: the 30,000 rules of test/many_rules.stet, which README.md gives as a size that loads in 0.1 s, and the word list `is / was / his / this / as`. Analyze each of those words.
- Right: each is found as itself, in milliseconds at most, since a reading aid looks up every word of a page. With the same rules, "the" takes 0.1 ms, and README.md warns of no such cost.
- Seen: the answers are right, but the five words take a minute in all. "cats", which isn't listed, takes 14 s. It takes 1.2 s with the first 10,000 rules, and 23 ms with the first 2,000, where README.md gives 60 µs for its own 2,000.

**2. A table of forms takes a minute to load with one form to a line, and a second or two with one word to a line.**
- Input: the rules `suffix cI / +eI` for I from 0 to 249, and then the circumfix `suffix pp; needs ge / +t / prefix ge; needs pp / +ge`. For J from 0 to 799, the word list has `wJ: pp ge; pp = gJ`, and then `wJ: cI; cI = vJxI` for each I. That's about 200,000 lines, laid out as an exported table of inflections is.
- Right: it loads in seconds. A word may be listed any number of times, and the same entries load in 1.3 s if each is on one line. README.md says that a join takes longer as the entry grows, but gives 1 s for 200,000 such lines with 50 forms to a word.
- Seen: 59 s. Without the circumfix and its one line for each word, it takes 7 s. With no circumfix, but 250 words of 800 forms, it takes 74 s, against 2.3 s with one word to a line.

### For the owner to decide
Each of these falls in a gap that README.md or NOTES.md names, so none is counted as a bug. Each was tried, and could hurt a user. All but the last load without a warning.

1. **Joining a glossary can lose the general list's words.** With `brother: noun / brother; plural = brethren`, there's no "brothers", though the ticket says that nothing is lost by joining. This is the open question in NOTES.md. A class does it too: with `-us +i for second` above `+ for fourth`, `manus: second / manus: fourth` has only "mani" for that affix.
2. **Two lists that are "simply joined" are garbled if the first has no final newline.** A Stet `"""` string has none. In the README's example, `word_list + "kind: un"` makes the superlative of "good" into "bestkind: un", and "kind" isn't listed. A byte order mark at the seam becomes part of the word. Should a form with a `:`, or a mark inside a line, be refused?
3. **A slip after `on` can go unnoticed even when an entry gives the right stem.** With `suffix sg1; on stresed / -ar +o / suffix sg2; on stressed / -ar +as`, the entry `pensar: sg1 sg2; stem stressed = piensar` has "penso" and no "pienso". `on first, stressed` likewise gives "tieno" for "tengo", if another affix asks for `first`. `on voiced with possessive`, which lacks its `;`, loses "wives'".
4. **Other dashes are taken for words.** `advice: plural; plural = --` makes "--" the plural. So do a hyphen (U+2010), a no-break hyphen (U+2011), a full-width one (U+FF0D), and the dictionary shorthand `plural = -en`.
5. **A `#` can drop a word or its classes.** `#hashtag: noun` lists nothing, and `number #1: noun` lists "number" with no plural.
6. **An affix that adds nothing lets a replaced form back in.** `child: nominative plural; plural = children` has "childs". An earlier ticket settled this, and README.md warns of it.
7. **Some small sets of rules are slow.** 22 affixes that all combine take `generate` 4 s, even if none fits the word. And take ten classes of ten affixes, where each class needs the next and all combine, except that the eighth lacks its `with` for the tenth. That slip takes 36 s to report, or 4 s with nine classes, and is reported at line 1.

## 2027-01-07, at 14a5bf4
A second review of the same code, which looks where the first didn't. One more bug, also of speed. No panic, and no answer that the spec, README.md or NOTES.md rules out. The code hasn't changed, so the two bugs and seven gaps above are still open.

**Tried**
- 100,000 copies of the demo's two texts, with up to four slips in each, on this version and on the one before the last ticket (ba0153e). The 33,320 that loaded before give the same answers in the same order, and a refusal only moved or went away if it was for a word listed twice. Every form analyzes back, and no list changes its answers when it's joined to itself.
- The two versions' speed. A million entries load as fast as before. 200,000 that all share one irregular form take up to twice as long, about 5 s.
- From another project: a dictionary that's a constant, a copy of one, 1,000 tasks that look up words in one, and records with what the texts can't hold.
- Hindi, Yoruba, Russian, Arabic, Chinese and Korean text, direction marks, and the habits of printed dictionaries and other formats.
- Thousands of affixes or classes, sets of 10,000 letters, a chain of 300 needs, and whole tables of irregular forms with both prefixes and suffixes.

### Bugs
**1. Looking up a page of 300 words takes nearly three minutes if many inflection classes each have their own affixes, though no two of them combine.**
- Input: a large language, with affixes for each class as in test/large.stet. For I from 0 to 2,999 and J from 0 to 29, the rules have `suffix pI_J` with one rule. That's `+` if J is 0, and otherwise `+eK`, where K is (I + J) mod 40. Then `class pI:` names those 30, and the word list has `wI: pI`. There's no `with` or `needs`. Analyze `wIeK` for I from 0 to 299, where K is (I + 1) mod 40.
- Right: each has one analysis, and the page takes about a second. README.md says that an analysis tries every affix, which here takes 3 ms, and that an affix which adds nothing only costs more "for those that it combines with". Its advice, to let fewer affixes combine, is already followed. The same forms, written as 30 affixes whose rules have `for`, take 0.2 s for the page, after 5 s to load.
- Seen: the answers are right, but the page takes 169 s, or over half a second a word. "the", which isn't listed, takes 0.3 s. A word such as "w7e8" takes 0.13 ms with 30 classes, 4 ms with 300 and 54 ms with 1,000. If every affix adds something, it still takes 0.2 s with 3,000.

### For the owner to decide
None of these is counted as a bug, since an owner could fairly have wanted each. But each was tried, loads without a warning, and could hurt a user.

1. **A letter with a combining mark is two letters in a set, so the rule fits the wrong words.** With `+A after [ड़ढ़] / +B`, both "झुंड" and "मेज़" take `A`, though neither ends in one of those two Hindi letters. `[а́о́]` likewise fits "кни́га" and "кенгуру́". The `unicode.nfc` that README.md suggests is no help, since it leaves these letters in two parts. Neither README.md nor NOTES.md says that a letter is a code point. Should they, or should a mark in a set be refused?
2. **An invisible direction mark is part of a word, and hides a `#` or a `-`.** Arabic and Hebrew texts often have them. With U+200F just before the `#`, `child: noun; plural = children # old` takes the comment for part of the plural, and "children" isn't found. Before a lone `-`, it makes that a form. Before the colon of `cat: noun`, it loses "cat".
3. **Other scripts' punctuation is part of a word.** `cat：noun`, with the full-width colon that a Chinese or Japanese keyboard types, lists the one word "cat：noun", and gets past the check for a forgotten colon. `plural = cacti، cactuses`, with an Arabic comma or with `、`, gives one form, so "cacti" isn't found.
4. **A vertical tab or a form feed doesn't end a line.** Word processors use them for line and page breaks. With a vertical tab for each break, `# nouns / cat: noun / dog: noun` is one comment, and lists nothing.
5. **An optional ending is read as a sense.** `toward(s)` lists "toward" with the sense "s", and "towards" isn't found.
6. **An affix that only strips can cost far more than the doubling that README.md gives.** Six affixes that all combine, each with 15 rules such as `-a`, `-us` and `-um`, make one analysis of "the" take 4 s and 2.7 GB. With just `+` in each, it takes 0.03 ms.

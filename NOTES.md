# Notes

## Open questions about the spec
None.

## Rules that must always hold
1. Every form that's generated for a word analyzes back to that word.
2. Every analysis regenerates the word that it came from.
3. No valid analysis is left out, and none is given twice.
4. A word never gets an affix that its entry doesn't allow.
5. Two affixes never share a word unless the rules say that they combine.
6. An irregular form, a stem or a `-` suppresses the regular form that it replaces, whichever of the word's lines gives it.
7. A mistake in the rules or the word list is reported, and never skipped.
8. A rule is refused as hidden only if no word could ever use it.
9. Every affix that a loaded entry names by its own name is among some that the entry can take together.
10. A rule with `for` never spells a word of an entry that has none of its classes.
11. A word that takes a stem is built on that stem alone, and a stem is never a form just because it's listed.
12. The lines or records that have the same word and sense make one entry, in the first one's place. It has all of their classes, affixes, irregular forms and stems, and no others.
13. A line is checked with the earlier lines for its entry, and never relies on a later one or on another entry's.
14. Repeating a line that has loaded changes no answer.
15. A record that's refused leaves the dictionary as it was.

## Other rules that a user would notice
- A mistake, in rule 7, is what the formats don't allow or what contradicts itself. A slip that leaves a sound line isn't reported, such as `-s` for `+s`, or a comma that's missing between two forms.
- An affix that has only irregular forms still needs a rule, in the records too. It can be given one of its forms, as in `-go +went`, though that also makes "tanwent" if "tango" allows the affix.
- A rule may strip the whole word, but doesn't fit if nothing would be left after its addition.
- No word is empty, so a rule whose only condition is `.` hides a plain `+s` below it. A rule whose set has no letter at all counts as hidden by any rule above it that applies to all of its entries.
- If several rules hide one, the message names the first. For records, it numbers an affix's rules from 1.
- The word just behind `after` or `before` is always the condition, so `+s after for` looks for the letters "for".
- Outside a set, a condition refuses the operators of a regular expression, such as `$`, `*` and `|`, and also `,` and `;`. Inside one, it refuses `[` and a backslash.
- A rule that's a lone `-` is refused, since in a word list that means "no such form".
- An entry that gives an irregular form for an affix that its classes don't allow is refused.
- If an entry names several affixes that it can never have, the message gives the first that it lists. A mistake in its irregular forms or its stems is reported before that.
- An irregular form is only a word by itself if its affixes have what they need. Otherwise it's only built on, as "gangen" is in "gegangen". If it can't be either, the entry is refused.
- Two irregular forms don't clash if what their affixes need keeps them out of the same word. If they can meet, the entry needs a form (or `-`) for just the affixes of both, even if it has one for a longer word.
- `is_irregular` is true of every spelling that an irregular form lists, even one that the rules would also make.
- Several `on` clauses make one list, in the order that they're written.
- A stem whose spelling is `-` counts as found, so neither a later name in the `on` nor the word's other side gets a turn.
- A stem loads if any affix that the entry allows asks for it, even if no word ends up taking it.
- A clause of an entry gives a stem if it has `stem`, a space and one name before its `=`. With a `+` next, as in `stem +plural = z`, it's an irregular form for an affix that's named `stem`.
- Two lines give a form for the same affixes in whatever order they name them, so `past+un` joins `un+past`.
- A line that only allows more affixes is refused if that lets two earlier irregular forms meet, unless it gives their form too.
- An entry has its first line's place among a word's analyses too, even for a form that a later line gave it.
- Empty brackets are no sense, so `saw ()` joins `saw`.
- Two forms with different affixes or senses are both returned, even if they're spelled alike.
- `inflect` refuses a name that isn't an affix's, including a class's, and a name that's given twice. For affixes that the word doesn't take, it returns an empty list.
- A sense may have brackets inside it, if they're balanced.
- In both texts, any Unicode space separates the parts of a line, including a no-break space. Inside a base word, a sense, a stem or an irregular form, it's kept as it was typed.
- A line may end with LF, CR LF, a lone CR, or Unicode's next line, line separator or paragraph separator. A byte order mark at either end of a line is ignored, so files can be joined.
- In a word list, an entry of several words needs its colon, so that a forgotten colon is reported.
- The text formats can't hold an affix with a space, `+`, `,`, `;`, `[` or `]` in it, a word with `;`, `(` or `)`, a base word with `:`, a sense with `:` or `;`, a stem's name that has a space, `,`, `;` or `=`, begins with `+` or is `with` or `needs`, or a stem or an irregular form that has `,` or `=`, has a colon last or before a space, or is just a hyphen or a dash. A `#` after a space always begins a comment, so `number #1: noun` lists just "number". The records can hold all of these.

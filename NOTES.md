# Notes

## Rules that must always hold
1. Every generated form analyzes back to its base word, and every analysis regenerates the word that it came from. No valid analysis is left out, and none is given twice.
2. A word only has affixes that its entry allows, and that the rules let combine with each other.
3. A rule with `for` never spells a word of an entry that has none of its classes.
4. An irregular form, a stem or a `-` suppresses the regular form that it replaces, whichever of the word's lines gives it. A word that takes a stem is built on that stem alone, and a stem is never a form just because it's listed.
5. The lines or records that have the same word and sense make one entry, in the first one's place. It has all of their classes, affixes, irregular forms and stems, and no others, so repeating a line that has loaded changes no answer.
6. A line is checked with the earlier lines for its entry, and never relies on a later one or on another entry's.
7. A mistake in the rules or the word list is reported, and never skipped, and a record that's refused leaves the dictionary as it was. A mistake is what the formats don't allow, or what contradicts itself.
8. A rule is refused as hidden only if no word could ever use it.
9. Every affix that a loaded entry names by its own name is among some that the entry can take together.

## Other rules that a user would notice
### Affix rules
- An affix that has only irregular forms can be given one of them as its rule, as in `-go +went`, though that also makes "tanwent" if "tango" allows the affix.
- No word is empty. So a rule may strip the whole word only if it adds something, and a rule whose only condition is `.` hides a plain `+s` below it.
- A rule whose set has no letter at all counts as hidden by any rule above it that applies to all of its entries.
- The word just behind `after` or `before` is always the condition, so `+s after for` looks for the letters "for".
- Outside a set, a condition refuses the operators of a regular expression, such as `$`, `*` and `|`, and also `,` and `;`. Inside one, it refuses `[` and a backslash.
- A rule that's a lone `-` is refused, since in a word list that means "no such form".

### Irregular forms and stems
- An irregular form is only a word by itself if its affixes have what they need. Otherwise it's only built on, as "gangen" is in "gegangen". If it can't be either, or the entry's classes don't allow its affixes, the entry is refused.
- Two irregular forms don't clash if what their affixes need keeps them out of the same word. The line that lets them meet, even just by allowing more affixes, is refused unless the entry then has a form (or `-`) for just the affixes of both. One for a longer word isn't enough.
- An irregular form's affixes may be named in any order, so one line's `past+un` joins another's `un+past`.
- A stem whose spelling is `-` counts as found, so a later name in the `on` gets no turn.
- A stem loads if any affix that the entry allows asks for it, even if no word ends up taking it.

### Answers
- Two forms with different affixes or senses are both returned, even if they're spelled alike.
- An entry has its first line's place among a word's analyses, even for a form that a later line gave it.
- `is_irregular` is true of every spelling that an irregular form lists, even one that the rules would also make.
- `inflect` refuses a class's name, as it does any other that isn't an affix's. For affixes that the word doesn't take, it returns an empty list.

### Which mistake is reported
- If several rules hide one, the message names the first. For records, it numbers an affix's rules from 1.
- If an entry names several affixes that it can never have, the message gives the first that it lists. A mistake in its irregular forms or its stems is reported before that.

### Reading the two texts
- A slip that leaves a sound line isn't reported, such as `-s` for `+s`, or a comma that's missing between two forms.
- A line may end with LF, CR LF, a lone CR, or Unicode's next line, line separator or paragraph separator. A byte order mark at either end of a line is ignored, so files can be joined.
- Any Unicode space separates the parts of a line, including a no-break space. Inside a base word, a sense, a stem or an irregular form, it's kept as it was typed.
- An entry of several words needs its colon, so that a forgotten colon is reported.
- A sense may have brackets inside it, if they're balanced. Empty brackets are no sense, so `saw ()` joins `saw`.
- A clause of an entry gives a stem if it has `stem`, a space and one name before its `=`. With a `+` next, as in `stem +plural = z`, it's an irregular form for an affix that's named `stem`.

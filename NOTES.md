# Notes

## Open questions
None.

## Rules that must always hold
1. Every chord that I wrote, erased or not, and every word of my final text appears once in the alignment, in order.
2. A chord that I erased never reaches the translation, and erasing takes back nothing else.
3. I get just the errors that the report promised, and that's fewer than before. That goes for one entry that I paste into my first dictionary, in either format. It also goes for all of them, if I save what `--entries` prints and put it first in my stack, where it loads with no warning of its own.
4. I see every place that a suggested entry would damage, and every passage where an entry that it replaces was right.
5. My files are never changed.
6. An untranslated chord that stands for one word is one error, whichever keys are in it.
7. A suggested entry spells each word as my final text does. The only difference allowed is a small first letter, on a word that has no other capital. Joins are markup, and no part of the spelling.
8. If the mark that my chords stand for always touches the word before it, or always the word after it, it still does with the entry suggested for that mark alone. Dashes are excepted.
9. A suggested entry never takes away a line break that my chords wrote.
10. How my word processor spells a dash never changes the report.
11. My stack translates exactly as one dictionary would that had each outline's entry from the earliest file that has it.
12. The same entries give the same alignment and errors in JSON and in RTF/CRE.

## Other rules
These are the ones that neither SPEC.md nor README.md gives.

### Dictionaries
- If two entries in one file have the same keys, the last wins, and the other isn't a hidden entry. Entries whose outlines aren't steno are skipped, with one warning for each file that has any.
- `{#Return}`, `\par`, `\line`, and a line feed or carriage return in an entry are line breaks. Like `{#Tab}`, `\tab`, `\~` and a tab, they separate words even between joins. In RTF/CRE, a capital that's due goes to the word after them.
- Other commands, such as `{MODE:CAPS}` and `{*?}`, write nothing, and get a warning if the session uses them. So does `\cxdstroke` unless it's all that its entry has, and so do `\cxp`, `\cxfing` and `\cxconf` unless they start a group.
- In RTF/CRE, a `\cxds` between two texts makes the second a suffix. A space that's written beside a join is kept. Text that looks like Plover's markup, such as `=undo`, is only text.
- A malformed escape is refused even in the header or in a group that means nothing. So is a brace after the one that closes the file, as when an entry is pasted after it.

### Translating
- An eraser with nothing left to erase does nothing.
- An entry never takes part of an earlier one. A chord with no entry may have -Z, -D, -S or -G folded in as a suffix. Otherwise it writes its digits or its raw steno.
- The translation starts with a capital if the final text does.
- Suffixes are spelled by the usual rules. `{<}` puts the whole next word in capitals, with its prefixes and suffixes, folded or not, and whatever else is joined into it. A space or a dash ends the word, and so does a mark that's joined on after it.

### Counting words
- `--` is one word, and hyphens and apostrophes belong to their word. The hyphen of raw steno such as `-T` makes no dash with one before it.
- Capitals count. Curly quotes and the encoding of accents make no difference.
- Raw steno is one word together with any affix. So is any word of the final text that has one of the session's chords in it, as "KA*Rs" has, even a chord that has an entry.

### The alignment
- A hidden entry explains a correction only if, were it in force, it would write just those final words at that place, capitals included, with nothing joined into them. So a hidden eraser, or any entry that writes no word or mark, explains nothing. The chords of a correction that it explains get a row of their own.
- A slip or a division is looked for across at most five translated words or phrases. A division spans at most 8 chords, and a slip 24. If both would explain a correction, it's a division.
- A drill's tries are each set beside their own words. If some tries are right and the others are a missing entry with fewer or more words, the wrong ones may be shared out unevenly between the right ones.
- A mark beside a wrong word is a correction of its own, unless that word's entry wrote it.
- A cell of the table wraps at 26 columns. A longer word is never cut, and the cells after it start on the next line, under their own headings.

### Choosing and showing suggestions
- A place is fixed if it has fewer errors with the entry. It's damaged if it has more, or loses a word that it had right. Where an entry is used several times in a row, each use is judged against the final words that the table has beside it.
- A suggestion has to fix two places, and may take in a neighboring word, as "their own" does. Suggestions are ordered by places fixed less twice the places damaged, and one that adds nothing to the others is left out. Only the first three fixed places are quoted.
- A longer entry that has a brief's chord is only suggested if it helps on top of the brief's entry. So is a phrase that has a speaker's chord, or that of a "Q." or "A.", and leaves more errors than the speaker's entry.
- An old entry is called "never right" only if each of its rows has no other entry, and the final words there don't keep its letters.
- `--entries` keeps every suggestion, whatever it replaces or damages. On standard error, each has its number from the report, and a `Replace` is shown even if the old entry was never right.

### Marks in an entry
- An entry whose stop comes before a word in small letters cancels the capital, as in `{.}{}com`, or `{\cxp. }\cxfl com` in RTF/CRE.
- Among corrections that touch, chords stand for a mark if writing it there removes an error, or else if the table has them beside it. Where they could as well be for another such mark, as between two quotes with words missing, the place has a say in the joins only if no place is surer.
- For a mark's joins, the spaces beside a dash are those of the final text, so the quote in `was--"` touches. A lone apostrophe is a quote, a lone hyphen is a dash, and `<` and `>` aren't brackets.

### What an undefined chord stands for
- A brief's dropped words may be before it, after it or both, and their capitals don't matter. Once they're plainly dropped in one use, with no extra chord beside it, another use counts too if a wrong word beside it has those words to spare. A chord that's near none of the words gets the longest phrase that it has at least twice, and in more than half of its uses.
- Stops and brackets go into the entry for several chords too, if one of them is undefined. Brackets need no stop inside them, and stay out if another chord wrote one. A stop inside brackets is always plain text. A stop or bracket that has an undefined or wrong chord beside it at every use is taken for that chord's.

### Line breaks in an entry
- A suggestion keeps the tabs and joins beside a line break too, and a `{-|}` straight after it, unless the next word has no capital. After a break that passes no capital on, as `{^\n^}` doesn't, the first word keeps the final text's capital.
- Where words were changed or dropped beside a line break, the final text's own lines say which side of it they're on. Failing that, the break stays beside the words that its row has, and doesn't part a mark from a word that it touches.
- An entry isn't suggested if it would take a chord from another that writes a line break, anywhere in the session. If two only do that together, the later one is left out.

### Speakers
- A speaker's name doesn't reach back past a full stop or a "Q." that has its own chord, nor into capitals that were translated rightly in the middle of a sentence, as in "the U.S. THE COURT:". A chord before it that writes only punctuation or a new line stays out of its entry.
- A speaker's chords aren't always told apart from a wrong word right beside them. That place then offers no speaker's entry, though it counts as a repeat. But if the same undefined chords keep following them, one of those may be taken for the end of the name.
- A chord writes the wrong speaker if it writes just "Q.", "A." or words that end with a colon, and the final text has another speaker there. If its entry has more, such as the mark that ends the speech before, the replacement keeps that too. It keeps the old entry's capital even for a name such as "MR. McDONALD:".

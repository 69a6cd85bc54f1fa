# Notes

## Open questions
- SPEC.md names no file formats or steno theory. The program follows Plover's: English steno order, a JSON dictionary, and `*` to erase. A dictionary in RTF/CRE has to be converted first.
- SPEC.md doesn't say what an error is. Here it's a word or punctuation mark that has to be added, removed or replaced to turn the translation into the final text, by the shortest way.
- SPEC.md doesn't say how often a problem has to repeat. Here a suggestion has to fix two places.

## Rules that must always hold
1. Every chord that I wrote, erased or not, and every word of my final text appears once in the alignment, in order.
2. A chord that I erased never reaches the translation, and erasing takes back nothing else.
3. If I add a suggested entry and translate the session again, I get fewer errors.
4. I'm never told to replace an entry without seeing every passage where it was right.
5. I see every place that a suggested entry would damage.
6. My files are never changed.

# Reviews

## 2027-01-09, at 6612aa1

Tried, with the built program:
- About 30,000 generated sessions. None panicked. In the 4,500 that were checked for it, each pasted entry and each saved `--entries` dictionary gave the errors that were promised, and the saved one had no warning of its own. In 5,000, JSON and RTF/CRE agreed, and so did the spellings of a dash, and a stack with one dictionary.
- Empty and cut-short files, links, pipes, a dictionary given twice, `--entries` piped back in, a full disk, and a closed standard error.
- 12,000 words of English with 140,000 entries. Passages of up to 1,000 words left out of the chords or of the text, either file given twice over, and drills of 1,000 tries.

Below, `HE`, `SHE`, `SAU`, `SAT`, `WAS`, `HREFT`, `SPH`, `SKWROEPBS` and `TP-PL` are "he", "she", "saw", "sat", "was", "left", "Smith", "Jones" and `{.}`.

### Bugs, worst first

1. **An abbreviation is suggested without its last full stop.**
   - Input: `PHR SPH SAT TP-PL PHR SKWROEPBS HREFT TP-PL`, with `PHR` undefined, against "Mr. Smith sat. Mr. Jones left."
   - Right: an entry that writes "Mr.". Every place has the stop, no other chord wrote it, and that entry takes the errors from 4 to 0.
   - Seen: `Add "PHR": "Mr"`, from 4 to 2, and `--entries` saves that. Once it's loaded, the same session says to replace it with `"Mr{.}"`. In the middle of a sentence, "U.S." gives `"U.S"` and "p.m." gives `"p.m"`. One chord for "(Discussion off the record.)" gives `"Discussion off the record"`, and where "sat." came before it both times, also `"SAT/TP-PL": "sat. ("`.

2. **With the text left off the command line, a run can take more than 15 minutes.**
   - Input: `stenodiff chords.txt job.json main.json`, so that main.json, with 140,000 entries (4 MB), is taken for the text. The chords were an hour of English with its commas and full stops, and job.json had one entry.
   - Right: a refusal, or an answer in about the time that README.md gives for the wrong text ("over a minute").
   - Seen: four busy cores and no output, until I stopped it at 15 minutes. For a smaller case, use example/dictionary.json as the dictionary and such a file as the text. Ten copies of example/chords.txt (430 chords) take 63 s, and a hundred hadn't finished after 150 s. With the example's dictionary as the text too, `--entries` prints `"TP-PL": "\", \""` and exits with 0.

3. **"simple" with `{^ly}` is spelled "simplely", and the stenographer gets the error.**
   - Input: `HE S*EUPL HREU SAT TP-PL SHE S*EUPL HREU HREFT TP-PL`, with `"S*EUPL": "simple"` and `"HREU": "{^ly}"`, against "He simply sat. She simply left."
   - Right: no errors. NOTES.md says that suffixes are spelled by the usual rules, and that a spelling in the final text wins. As I recall, Plover has this rule, but it wasn't here to try.
   - Seen: 2 errors, both "missing entry", and `Add "S*EUPL/HREU": "simply"`. "true" likewise gives "truely", and "full" gives "fullly".

### Known gaps that could hurt, for the owner to decide

- **Entries can do damage together that's shown nowhere** (README.md's Limits, against rule 5). It matters more now that `--entries` loads them all. Have `THR` "there", `TPREPBD` "friend", `TPH` "in", `TO` "to" and `TPREPBD/TPH` "friend in". Write "their friend" twice with `THR`, "there" twice, "into" twice as `TPH TO`, and then "He let their friend in to sit". `"THR/TPREPBD": "their friend"` and `"TPH/TO": "into"` each say "damages 0", and `--entries` leaves standard error empty. With both loaded, the "in to" that was right becomes "into".
- **A real slip is missed if the final text spells the suffix the other way** (NOTES.md). `HE WAS HOP -G TP-PL`, with "hop" and `{^ing}`, against "He was hoping." shows "hoping" and 0 errors. Against another text the same chords write "hopping". "planed" and "striped" go the same way.
- **RTF's named apostrophe is lost with no warning** (README.md: other control words write nothing). `don\rquote t` writes "dont", so each use of a good entry is a "missing entry".
- **Some word processor characters count as errors.** Against "X‑ray" with a non-breaking hyphen (U+2011), the entry "X-ray" is 3 errors each time, in a row whose two sides look the same. A soft hyphen is 1, and "…" against "..." is 3. The suggestions then carry those characters.
- **"JUROR 3:" and "MR. McDONALD:"** (README.md's Limits) still get a suggestion, but with no colon and no capital after it.
- **Long repeats are misaligned with no warning.** README.md says so of drills: 300 tries of one wrong division show 257 of them, 4 "dropped" and 1 "extra". A faultless session of 3,000 words whose chords are given twice also gets a "wrong division".
- **A text in capitals is slow.** An hour that takes 1 s took 110 s with its text in capitals, as a caption file's is.

## 2027-01-09, at 726b052

The code is as in the review above, so this one looked elsewhere. Tried, with the built program:
- What a court writer's dictionary has: briefs for phrases, chords that only start a line or give a capital, a speaker left from the last job, an entry for the eraser, possessives, numbers and single quotes. These were small cases, and two were also planted in a made-up hour of questions and answers.
- 8,000 generated sessions with such entries and with odd text, some under a stack or an RTF/CRE file. None panicked, and each gave the same report from a stroke log. In the 2,114 with suggestions, the saved `--entries` dictionary gave the promised errors, with no warning of its own.
- A stroke log that has earlier sessions too, a text far longer than its chords, a text with line numbers, files of the wrong kind, and odd command lines.

Below, the entries are as above, with `KAR` "car", `KORT` "court", `TPH` "in", `-T` "the", `THR` "there", `WHO` "who", `TO` "to", `KWRE` "yes", `SED` "said", `TPHO` "no", `H-F` `{?}`, `-S` `{^s}`, `A*ES` `{^'s}`, `KPA` `{}{-|}`, `R-R` `{^~|\n^}`, `STKPWHR` `{^\n^}Q{.}` and `-FRPBLGTS` `{^\n^}A{.}`. Other chords are undefined.

### Bugs, worst first

1. **A brief for a phrase is suggested as just its first word,** if it's a key or two from that word's chord, as briefs often are.
   - Input: `HE SAT TPH-T KAR TP-PL SHE WAS TPH-T KORT TP-PL` against "He sat in the car. She was in the court."
   - Right: `"TPH-T": "in the"`. Every place has both words, and it takes the errors from 4 to 0. A chord that's far from `TPH` does get "in the".
   - Seen: "finger slip" and "dropped" each time, and `Add "TPH-T": "in"`, from 4 to 2. `--entries` saves that with no warning, so from then on the brief leaves out a word. `TOT` for "to the" and `KWRER` for "yes, sir" go the same way. In the made-up hour, seven of eight such briefs got just their first word, even one that stood for "of the" all 137 times, and dozens of entries such as "copy of the" were suggested to patch them.

2. **A suggested entry swallows the chord that starts a new line, and writes no new line.**
   - Input: `HE SAT TP-PL R-R SKEU HREFT TP-PL R-R SKEU SAT TP-PL` against the three lines "He sat.", "Kowalski left." and "Kowalski sat."
   - Right: `"SKEU": "Kowalski"`, which leaves 0 errors and keeps the lines. An entry that takes in a line break should write it, or else be shown to do damage (rule 5).
   - Seen: `Add "R-R/SKEU": "Kowalski"`, "damages 0". With it, the three paragraphs are one, and the name is still undefined anywhere else.
   - Likewise, `STKPWHR WHO SAT H-F -FRPBLGTS THR KAR TP-PL STKPWHR WHO WAS THR H-F -FRPBLGTS THR KORT TP-PL` against "Q. Who sat?", "A. Their car.", "Q. Who was there?" and "A. Their court." gives `"-FRPBLGTS/THR": "A. Their"`, which runs the answer into the question's line. `--entries` saves both entries, and leaves standard error empty.

3. **A speaker's entry that's left from the last job isn't mended.**
   - Input: `STPHAO HE SAT TP-PL STPHAO SHE HREFT TP-PL`, with `"STPHAO": "MR. SMITH:{-|}"`, against "MR. JONES: He sat. MR. JONES: She left."
   - Right: `Replace "STPHAO": "MR. JONES:{-|}"`, from 2 errors to 0. SPEC.md promises entries for repeated problems, and that's the entry offered if the chord is undefined.
   - Seen: "No entries to suggest", even where a hidden entry is the right one. In the made-up hour, 101 speeches got 21 entries such as "MR. JONES: This" and "MR. JONES: You", and none for the speaker. If the speeches start with "I" and "Smith", it says `Replace "STPHAO": "MR. JONES:"`, "damages 0", which loses the capital for later speeches.

4. **A missing name gets no suggestion if its places differ by a suffix, or by a chord that writes no word.**
   - Input: `SKEU SAT TP-PL HE SAU SKEU A*ES KAR TP-PL` against "Kowalski sat. He saw Kowalski's car."
   - Right: `"SKEU": "Kowalski"`, which fixes two places, and takes the errors from 2 to 0.
   - Seen: "No entries to suggest". It's the same with `R-R SKEU` in one place and `KPA SKEU` in the other.

5. **A hidden entry is called a missing entry after a chord that writes no word.**
   - Input: `HE SAT TP-PL R-R THR SAT TP-PL R-R THR HREFT TP-PL`, with `"THR": "Thayer"` in a job dictionary on top, against "He sat. There sat. There left."
   - Right: "hidden entry" with the main file's name, as it is without `R-R`. README.md puts that cause first, and NOTES.md gives its chords a row of their own.
   - Seen: `R-R THR` is "missing entry" both times, with `Add "R-R/THR": "There"`. `KPA` does the same.

6. **If the eraser has an entry, `*S` is read as the eraser with a suffix folded in, and changes the word before it.**
   - Input: `HE SAU -T KAR *S TP-PL`, with `"*": "=undo"` or `{\*\cxs *}\cxdstroke`, against "He saw the cars."
   - Right: raw steno and a finger slip, as without that entry, which only says what `*` does anyway.
   - Seen: "cars", 0 errors, and the warning `ignored a command in the entry for "*"`. Where `*S` twice stands for "as", the entry makes it 4 errors in place of 2 (rule 7), and `"*S": "as"` is no longer suggested.

7. **A stroke log that has earlier sessions takes minutes.**
   - Input: a log of 78,112 strokes (five hours), 140,000 entries, and the 899 words of just its last 1,147 strokes.
   - Right: a report or a refusal in seconds. README.md says that Plover's log works, and doesn't say to cut it. Those 1,147 strokes alone take 0.2 s.
   - Seen: 4 minutes and 1.9 GB, with no warning. With one hour's chords it's 38 s.

### Known gaps that could hurt, for the owner to decide

- **A replacement drops the old entry's new line** (README.md: a speaker's entry starts no new line). With "Q:" in the text, `{^\n^}Q{.}` is replaced by `Q:{-|}`, "damages 0". Where the proofreader added the question marks, `{^\n^}A{.}` is replaced by `{?}A{.}`.
- **A single quote is part of its word** (NOTES.md). If the proofreader twice adds the quotes of "said ‘no.’", the right chord is a "missing entry", and `"SED/TPHO": "said 'no"` is suggested.
- **A transcript's line numbers are words** (README.md: the text is plain text). An hour with its lines numbered 1 to 25 gets 55 suggestions in place of 17, such as `Replace "STKPWHR": "1 Q{.}"`.
- **The wrong kind of file can pass with no warning.** An RTF document with no entries loads as an empty dictionary, and a text in UTF-16 with no byte order mark is read a letter to a word. Both give suggestions and exit 0.
- **A word elsewhere in the text can spoil a suffix** (NOTES.md: a spelling that's in the final text wins). If the text has "Bing" anywhere, "be" with `{^ing}` writes "bing", and "being" is a "missing entry".

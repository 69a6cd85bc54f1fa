# Reviews

## 2027-01-09, at 6612aa1

Tried, with the built program:
- About 30,000 generated sessions. None panicked. In the 4,500 that were checked for it, each pasted entry and each saved `--entries` dictionary gave the errors that were promised, and the saved one had no warning of its own. In 5,000, JSON and RTF/CRE agreed, and so did the spellings of a dash, and a stack with one dictionary.
- Empty and cut-short files, links, pipes, a dictionary given twice, `--entries` piped back in, a full disk, and a closed standard error.
- 12,000 words of English with 140,000 entries. Passages of up to 1,000 words left out of the chords or of the text, either file given twice over, and drills of 1,000 tries.

Below, `HE`, `SHE`, `SAU`, `SAT`, `WAS`, `HREFT`, `SPH`, `SKWROEPBS` and `TP-PL` are "he", "she", "saw", "sat", "was", "left", "Smith", "Jones" and `{.}`.

### Bugs, worst first

1. **An abbreviation is suggested without its last full stop.**
   - Input: `PHR SPH SAT TP-PL PHR SKWROEPBS HREFT TP-PL`, with `PHR` undefined, against "Mr. Smith sat. Mr. Jones left."
   - Right: an entry that writes "Mr.". Every place has the stop, no other chord wrote it, and that entry takes the errors from 4 to 0.
   - Seen: `Add "PHR": "Mr"`, from 4 to 2, and `--entries` saves that. Once it's loaded, the same session says to replace it with `"Mr{.}"`. In the middle of a sentence, "U.S." gives `"U.S"` and "p.m." gives `"p.m"`. One chord for "(Discussion off the record.)" gives `"Discussion off the record"`, and where "sat." came before it both times, also `"SAT/TP-PL": "sat. ("`.

2. **With the text left off the command line, a run can take more than 15 minutes.**
   - Input: `stenodiff chords.txt job.json main.json`, so that main.json, with 140,000 entries (4 MB), is taken for the text. The chords were an hour of English with its commas and full stops, and job.json had one entry.
   - Right: a refusal, or an answer in about the time that README.md gives for the wrong text ("over a minute").
   - Seen: four busy cores and no output, until I stopped it at 15 minutes. For a smaller case, use example/dictionary.json as the dictionary and such a file as the text. Ten copies of example/chords.txt (430 chords) take 63 s, and a hundred hadn't finished after 150 s. With the example's dictionary as the text too, `--entries` prints `"TP-PL": "\", \""` and exits with 0.

3. **"simple" with `{^ly}` is spelled "simplely", and the stenographer gets the error.**
   - Input: `HE S*EUPL HREU SAT TP-PL SHE S*EUPL HREU HREFT TP-PL`, with `"S*EUPL": "simple"` and `"HREU": "{^ly}"`, against "He simply sat. She simply left."
   - Right: no errors. NOTES.md says that suffixes are spelled by the usual rules, and that a spelling in the final text wins. As I recall, Plover has this rule, but it wasn't here to try.
   - Seen: 2 errors, both "missing entry", and `Add "S*EUPL/HREU": "simply"`. "true" likewise gives "truely", and "full" gives "fullly".

### Known gaps that could hurt, for the owner to decide

- **Entries can do damage together that's shown nowhere** (README.md's Limits, against rule 5). It matters more now that `--entries` loads them all. Have `THR` "there", `TPREPBD` "friend", `TPH` "in", `TO` "to" and `TPREPBD/TPH` "friend in". Write "their friend" twice with `THR`, "there" twice, "into" twice as `TPH TO`, and then "He let their friend in to sit". `"THR/TPREPBD": "their friend"` and `"TPH/TO": "into"` each say "damages 0", and `--entries` leaves standard error empty. With both loaded, the "in to" that was right becomes "into".
- **A real slip is missed if the final text spells the suffix the other way** (NOTES.md). `HE WAS HOP -G TP-PL`, with "hop" and `{^ing}`, against "He was hoping." shows "hoping" and 0 errors. Against another text the same chords write "hopping". "planed" and "striped" go the same way.
- **RTF's named apostrophe is lost with no warning** (README.md: other control words write nothing). `don\rquote t` writes "dont", so each use of a good entry is a "missing entry".
- **Some word processor characters count as errors.** Against "X‑ray" with a non-breaking hyphen (U+2011), the entry "X-ray" is 3 errors each time, in a row whose two sides look the same. A soft hyphen is 1, and "…" against "..." is 3. The suggestions then carry those characters.
- **"JUROR 3:" and "MR. McDONALD:"** (README.md's Limits) still get a suggestion, but with no colon and no capital after it.
- **Long repeats are misaligned with no warning.** README.md says so of drills: 300 tries of one wrong division show 257 of them, 4 "dropped" and 1 "extra". A faultless session of 3,000 words whose chords are given twice also gets a "wrong division".
- **A text in capitals is slow.** An hour that takes 1 s took 110 s with its text in capitals, as a caption file's is.

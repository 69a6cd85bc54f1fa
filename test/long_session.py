#!/usr/bin/env python3
"""Runs the built program on a made-up hour of dictation, with a full-size dictionary.

The mistakes are planted, so their causes are known. To try another size, pass a number of words.
"""
import collections
import itertools
import json
import os
import random
import re
import subprocess
import sys
import time

KEYS = "STKPWHRAO*EUFRPBLGTSDZ"
STAR = KEYS.index("*")
WORD_COUNT = int(sys.argv[1]) if len(sys.argv) > 1 else 12_000
rng = random.Random(1)


def spell(chord):
    has_middle = any(7 <= key < 12 for key in chord)
    left = "".join(KEYS[key] for key in sorted(chord) if key < 12)
    right = "".join(KEYS[key] for key in sorted(chord) if key >= 12)
    return left + ("-" if right and not has_middle else "") + right


def outline_text(outline):
    return "/".join(map(spell, outline))


def new_chord():
    left = rng.sample(range(7), rng.randint(1, 3))
    vowels = rng.sample([7, 8, 10, 11], rng.randint(1, 2))
    return frozenset(left + vowels + rng.sample(range(12, 22), rng.randint(1, 3)))


def new_word():
    return "".join(rng.choices("abcdefghijklmnopqrstuvwxyz", k=rng.randint(5, 9)))


def make_dictionary():
    entries = {}
    while len(entries) < 40_000:
        entries[(new_chord(),)] = new_word()
    chords = [outline[0] for outline in entries]
    while len(entries) < 140_000:
        entries[tuple(rng.choices(chords, k=rng.randint(2, 4)))] = new_word()
    return entries


def dictate(entries):
    """Returns the chords, the final words, and each planted cause by its first chord's number."""
    outlines = list(entries)
    spoken = outlines[:3000] + outlines[-3000:]
    weights = list(itertools.accumulate(1 / rank for rank in range(1, len(spoken) + 1)))
    names = [((new_chord() | {STAR}, new_chord() | {STAR}), new_word().title()) for _ in range(60)]
    phrases = [outline for outline in outlines[40_000:40_200] if len(outline) == 2]
    chords, words, planted = [], [], {}
    while len(words) < WORD_COUNT:
        outline = rng.choices(spoken, cum_weights=weights)[0]
        said, cause, luck = [entries[outline]], None, rng.random()
        if luck < 0.03 and words:
            outline, cause = (outline[0] ^ {rng.randrange(22)},) + outline[1:], "finger slip"
        elif luck < 0.045 and words:
            outline, name = rng.choice(names)
            said, cause = [name], "missing entry"
        elif luck < 0.05 and words:
            outline, cause = rng.choice(phrases), "wrong division"
            said = [entries[(chord,)] for chord in outline]
        elif luck < 0.07:
            chords += [spell(new_chord()), "*"]
        if cause:
            planted[len(chords) + 1] = cause
        chords += map(spell, outline)
        words += said
    return chords, words, planted


def run(dictionary):
    with open("dictionary.json", "w") as file:
        json.dump(dictionary, file)
    return run_stack("dictionary.json")


def run_stack(*names):
    command = [os.environ["PROGRAM"], "chords.txt", *names, "text.txt"]
    return subprocess.run(command, check=True, capture_output=True, text=True).stdout


def save_entries(name, report, *names):
    """Saves what --entries prints. Standard error has to show all that it replaces or damages."""
    command = [os.environ["PROGRAM"], "--entries", "chords.txt", *names, "text.txt"]
    with open(name, "w") as file:
        shown = subprocess.run(command, check=True, stdout=file, stderr=subprocess.PIPE, text=True)
    risky = [part for part in report.split("\n\n") if ". Replace " in part or "Damages:" in part]
    assert shown.stderr.rstrip("\n").split("\n\n")[1:] == risky


def write_rtf(name, dictionary, pasted=""):
    with open(name, "w") as file:
        file.write("{\\rtf1\\ansi{\\*\\cxrev100}\\cxdict\r\n")
        for outline, word in dictionary.items():
            file.write(f"{{\\*\\cxs {outline}}}{word}\r\n")
        file.write(pasted + "}\r\n")


def table_rows(output):
    header, *lines = output.split("\n\n")[0].splitlines()
    titles = ["No.", "Chords", "Translation", "Final text", "Correction"]
    starts = [header.index(title) for title in titles]
    return [[line[a:b].strip() for a, b in zip(starts, starts[1:] + [None])] for line in lines]


def error_count(output):
    return int(re.search(r"^(\d+) errors? in ", output, re.M)[1])


entries = make_dictionary()
chords, words, planted = dictate(entries)
dictionary = {outline_text(outline): word for outline, word in entries.items()}
for name, items in [("chords.txt", chords), ("text.txt", words)]:
    with open(name, "w") as file:
        file.write("\n".join(items))

started = time.monotonic()
output = run(dictionary)
print(f"{len(words)} words and {error_count(output)} errors: {time.monotonic() - started:.1f} s")

rows = table_rows(output)
assert [chord.strip("[]") for row in rows for chord in row[1].split()] == chords
assert [word for row in rows for word in row[3].split()] == words

# Two unexplained corrections that touch can't always be told apart, so a few may be missed.
found = {int(row[0]): row[4].split(":")[0] for row in rows if row[0]}
for cause, count in collections.Counter(planted.values()).items():
    named = sum(found.get(at) == cause for at in planted if planted[at] == cause)
    print(f"{cause}: {named} of {count}")
    assert named >= 0.95 * count

suggested = re.findall(r"^\d+\. (?:Add|Replace) (.*)\n.* to (\d+)\.$", output, re.M)
print(f"{len(suggested)} suggestions")
assert len(suggested) >= 40
assert all(int(promised) < error_count(output) for _, promised in suggested)

save_entries("new.json", output, "dictionary.json")
with open("new.json") as file:
    assert file.read() == "{\n" + ",\n".join(entry for entry, _ in suggested) + "\n}\n"

last_entry, promised = suggested[-1]
assert error_count(run(dictionary | json.loads("{" + last_entry + "}"))) == int(promised)

everything = json.loads("{" + ",".join(entry for entry, _ in suggested) + "}")
promised = re.search(r"With all of them, errors go from \d+ to (\d+)", output)[1]
assert error_count(run(dictionary | everything)) == int(promised) < error_count(output)

# The whole log against its last words is refused at once, and so is a dictionary taken for the text.
with open("last.txt", "w") as file:
    file.write(" ".join(words[-len(words) // 13:]))
for name in ["last.txt", "dictionary.json"]:
    command = [os.environ["PROGRAM"], "chords.txt", "dictionary.json", name]
    refused = subprocess.run(command, capture_output=True, text=True, timeout=20)
    assert (refused.returncode, refused.stdout) == (1, "") and "same session" in refused.stderr

# The same entries in RTF/CRE give the same table and summary.
write_rtf("main.rtf", dictionary)
assert run_stack("main.rtf").split("\n\n")[:2] == output.split("\n\n")[:2]

# Leftover job entries spoil some ordinary words, and the suggestions mend them.
job = {outline: new_word().title() for outline in list(dictionary)[100:130]}
write_rtf("job.rtf", job)
output = run_stack("job.rtf", "main.rtf")
spoiled = [row for row in table_rows(output) if row[1] in job and row[3] == dictionary[row[1]]]
named = sum(row[4] == "hidden entry: main.rtf" for row in spoiled)
print(f"hidden entry: {named} of {len(spoiled)}")
assert named == len(spoiled) > 100

save_entries("new.rtf", output, "job.rtf", "main.rtf")
with_saved = run_stack("new.rtf", "job.rtf", "main.rtf")

write_rtf("job.rtf", job, "".join(re.findall(r"^\d+\. (?:Add|Replace) (.*)$", output, re.M)))
promised = re.search(r"With all of them, errors go from \d+ to (\d+)", output)[1]
assert error_count(run_stack("job.rtf", "main.rtf")) == int(promised) < error_count(output)
assert error_count(with_saved) == int(promised)

#!/usr/bin/env python3
"""Runs --entries on a made-up hour of questions and answers, where mistakes often touch."""
import json
import os
import random
import subprocess

rng = random.Random(1)
LEFT, RIGHT = "ST SP SK TR PR KR KH SH PW TK".split(), "FB RP FG BT LG RL FD GT PT BD".split()
WORDS = {
    left + vowel + right: "".join(rng.choices("abcdefghijklmnopqrstuvwxyz", k=7))
    for left in LEFT for vowel in ["A", "O", "AOE", "AEU", "OU"] for right in RIGHT
}
ENTRIES = WORDS | {
    "TPH": "in", "TO": "to", "-T": "the", "KWRE": "yes", "TP-PL": "{.}", "R-R": "{^~|\n^}",
    "STKPWHR": "{^\n^}Q{.}", "-FRPBLGTS": "{^\n^}A{.}", "STPHAO": "{^\n^}MR. SMITH:{-|}",
}
LABELS = [("STKPWHR", "Q. "), ("-FRPBLGTS", "A. "), ("STPHAO", "MR. JONES: "), ("R-R", "")]
UNDEFINED = {
    "TPH-T": "in the", "TOT": "to the", "KWRER": "yes, sir", "PHR": "Mr.", "AOUS": "U.S.",
    "SKEU": "Kowalski",
}
NOTE = "(Discussion off the record.)"

chords, lines = [], []
while len(chords) < 12_000:
    chord, label = rng.choice(LABELS)
    said = [
        rng.choice(list((UNDEFINED if rng.random() < 0.05 else WORDS).items()))
        for _ in range(rng.randint(2, 14))
    ] + [rng.choice(list(WORDS.items()))]
    speech = " ".join(words for _, words in said)
    chords += [chord] + [keys for keys, _ in said] + ["TP-PL"]
    lines.append(f"{label}{speech[0].upper()}{speech[1:]}.")
    if rng.random() < 0.02:
        chords += ["R-R", "TKOFRD"]
        lines.append(NOTE)

files = {"chords": " ".join(chords), "main": json.dumps(ENTRIES), "text": "\n".join(lines)}
for name, text in files.items():
    with open(name, "w") as file:
        file.write(text)

command = [os.environ["PROGRAM"], "--entries", "chords", "main", "text"]
suggested = json.loads(subprocess.run(command, check=True, capture_output=True).stdout)
assert suggested == UNDEFINED | {"TKOFRD": NOTE, "STPHAO": "{^\n^}MR. JONES:{-|}"}, suggested

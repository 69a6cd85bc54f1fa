#!/bin/sh
# Tests the output and exit codes of the built program, $PROGRAM. It runs in an empty folder.
set -eu

# Runs a command, saves what it prints in the files out and err, and checks its exit code.
expect_exit() {
  expected_code=$1
  shift
  code=0
  "$@" > out 2> err || code=$?
  if [ "$code" != "$expected_code" ]; then
    echo "$*: expected exit code $expected_code, but got $code: $(cat err)"
    exit 1
  fi
}

expect_text() {
  grep -qF -- "$2" "$1" || { echo "expected '$2' in $1, but got: $(cat "$1")"; exit 1; }
}

echo 'KAPT SAT TO *' > chords
echo '{"KAT": "cat", "SAT": "sat", "TO": "to"}' > dictionary
echo 'cat sat' > text
expect_exit 0 "$PROGRAM" chords dictionary text
expect_text out 'finger slip: meant KAT'
expect_text out '1 error in 1 correction'

expect_exit 1 "$PROGRAM" text dictionary chords
expect_text err "isn't a steno chord"

expect_exit 2 "$PROGRAM" chords dictionary missing
expect_text err 'no such file or folder'

expect_exit 0 "$PROGRAM" --help
expect_text out usage

# Checks that README.md shows all of a file, as an indented block.
expect_in_readme() {
  shown=$(sed 's/^./    &/' "$1")
  case $(cat "$(dirname "$0")/../README.md") in
    *"$shown"*) ;;
    *) echo "README.md doesn't show: $(cat "$1")"; exit 1 ;;
  esac
}

# README.md's example.
example=$(dirname "$0")/../example
expect_exit 0 "$PROGRAM" "$example/chords.txt" "$example/dictionary.json" "$example/text.txt"
expect_text out '2. Add "THR/KHRAOEUPBT": "their client"'
expect_text out 'With all of them, errors go from 13 to 3.'
expect_in_readme out

# A run that suggests entries leaves its files as they were, and makes no others.
mkdir session
cp "$example"/* session
(cd session && "$PROGRAM" chords.txt dictionary.json text.txt) > out
expect_text out 'Suggested entries'
diff -r "$example" session

# README.md's example of --entries.
expect_exit 0 "$PROGRAM" --entries session/chords.txt session/dictionary.json session/text.txt
expect_in_readme out
mv out new.json
expect_exit 0 "$PROGRAM" session/chords.txt new.json session/dictionary.json session/text.txt
expect_text out '3 errors in'

# No entry is replaced if its passages can't be shown.
echo 'SAT TO SAT KAT SAT' > chords
echo 'sit to sit cat sit' > text
expect_exit 0 "$PROGRAM" --entries chords dictionary text
expect_text out '"SAT": "sit"'
expect_text err 'Replace "SAT": "sit"'
if [ -w /dev/full ]; then
  expect_exit 3 sh -c '"$0" --entries chords dictionary text 2> /dev/full' "$PROGRAM"
  [ ! -s out ] || { echo "expected no dictionary, but got: $(cat out)"; exit 1; }
fi

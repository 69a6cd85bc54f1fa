import server/scenarios { CommandResult }
import ./draft { Draft, Setup }
import ./main { run_session }
import ./markup { Joins }
import ./samples
import ./words

test "a suggestion is printed in the forms that are read" {
  (definition, expected) = each(
    ("of the", "of the"),
    (`THE COURT:{-|}`, `THE COURT:\cxfc`),
    (`{?}A{.}`, `{\cxp? }A{\cxp. }`),
    (`{,}sir`, `{\cxp, }sir`),
    (`{.}`, `{\cxp. }`),
    (`{.}{}com`, `{\cxp. }\cxfl com`),
    (`{^%}`, `\cxds %`),
    (`{^.^}`, `\cxds .\cxds`),
    (`{~|"^}`, `"\cxds`),
    (`{^~|\}}`, `\cxds \}`),
    (`#{^}`, `#\cxds`),
    (`{^}\`, `\cxds \\`),
    (`{}=undo`, "=undo"),
    ("\{^\n^}A\{.}", `\par A{\cxp. }`),
    (`{?}{#Return}{#Tab}{-|}`, `{\cxp? }\par\tab\cxfc`),
    ("ox\r\n\r\t1 ox", `ox\par\par\tab 1 ox`),
    ("René ﬁ😀", `Ren\u233? \u-1279?\u-10179?\u-8704?`),
  )
  expect entry_text(chords.parse_file("KA* -T"), definition) == "\{\\*\\cxs KA*/-T}{expected}"
}

// Translates the entry between two words.
fn written_by(definition: Str) -> Text {
  written = chords.parse_file("S T S")
  personal = samples.one_file(`{"S": "ox"}`).with_entry(written[1..2], definition)
  words.join(Draft(written, personal, Setup {}).words)
}

fn expect_same_once_pasted(definition: Str) {
  expect written_by(as_pasted(chords.parse_file("T"), definition)) == written_by(definition)
}

test "an entry for some words writes the same once it's pasted, whatever marks are in them" {
  pieces = ["", "ox", "Ox", " ", ".", ",", "?", "-", "=", "^", "&", "1", `\`, `{`, `}`, "é", "cxds"]
  (first, ends_sentence) = (each(pieces), each(false, true))
  for second in pieces {
    for third in pieces {
      for fourth in ["", ".", " ox"] {
        phrase = words.split("{first}{second}{third}{fourth}")
        expect_same_once_pasted(markup.definition_for(phrase, ends_sentence))
      }
    }
  }
}

test "an entry for any text writes the same once it's pasted" (text: Text, ends_sentence: Bool) {
  expect_same_once_pasted(markup.definition_for(words.split(text), ends_sentence))
}

test "every mark that there is keeps its spelling and its joins once it's pasted" {
  (before, after) = each((true, false), (false, true), (true, true))
  for code in 0..0x20000 {
    c = Char.of(u32(code)) else continue
    [mark] = words.split("{c}") else continue
    if not mark.is_mark() or words.is_dash(mark.text) { continue }
    expect_same_once_pasted(
      markup.definition_with_joins(mark, Joins { before, after }) else continue
    )
  }
}

test "speakers and accents are suggested in RTF/CRE" with scenarios {
  pressed =
    `STPHAO HE SAT THR TP-PL U SAU RE TPHAEU THR TP-PL -FRPBLGT U SAT THR TP-PL STPHAO U SAT `
      + `THR TP-PL HE SAU RE TPHAEU THR TP-PL -FRPBLGT HE WAS TP-PL`
  job = samples.rtf_file([`{\*\cxs TP-PL}{\cxp. }`])
  usual = `{"HE": "he", "U": "you", "SAT": "sat", "SAU": "saw", "WAS": "was", "THR": "there"}`
  text = """
    THE COURT: He sat there. You saw René there.
    A. You sat there.
    THE COURT: You sat there. He saw René there.
    A. He was.
    """
  stdout = """
    No.  Chords     Translation  Final text  Correction
    1    STPHAO     STPHAO       THE COURT   missing entry
                                 :           dropped
    2    HE         he           He          capitals
    3    SAT        sat          sat
    4    THR        there        there
    5    TP-PL      .            .
    6    U          You          You
    7    SAU        saw          saw
    8    RE TPHAEU  RE TPHAEU    René        missing entry
    10   THR        there        there
    11   TP-PL      .            .
    12   -FRPBLGT   -FRPBLGT     A           missing entry
                                 .           dropped
    13   U          you          You         capitals
    14   SAT        sat          sat
    15   THR        there        there
    16   TP-PL      .            .
    17   STPHAO     STPHAO       THE COURT   missing entry
                                 :           dropped
    18   U          you          You         capitals
    19   SAT        sat          sat
    20   THR        there        there
    21   TP-PL      .            .
    22   HE         He           He
    23   SAU        saw          saw
    24   RE TPHAEU  RE TPHAEU    René        missing entry
    26   THR        there        there
    27   TP-PL      .            .
    28   -FRPBLGT   -FRPBLGT     A           missing entry
                                 .           dropped
    29   HE         he           He          capitals
    30   WAS        was          was
    31   TP-PL      .            .

    31 chords (0 erased or erasing), 35 final words
    18 errors in 14 corrections
      missing entry: 6
      capitals: 4
      dropped: 4

    Suggested entries

    1. Add \{\\*\\cxs STPHAO}THE COURT:\\cxfc
       Fixes 2 places and damages 0. Errors go from 18 to 10.
       Fixes:
         chord 1: [THE COURT: He] sat there. You  ("STPHAO he" becomes "THE COURT: He")
         chord 17: You sat there. [THE COURT: You] sat there. He  ("STPHAO you" becomes "THE COURT: You")

    2. Add \{\\*\\cxs -FRPBLGT}A\{\\cxp. }
       Fixes 2 places and damages 0. Errors go from 18 to 12.
       Fixes:
         chord 12: saw René there. [A. You] sat there. THE  ("-FRPBLGT you" becomes "A. You")
         chord 28: saw René there. [A. He] was.  ("-FRPBLGT he" becomes "A. He")

    3. Add \{\\*\\cxs RE/TPHAEU}Ren\\u233?
       Fixes 2 places and damages 0. Errors go from 18 to 14.
       Fixes:
         chord 8: there. You saw [René] there. A.  ("RE TPHAEU" becomes "René")
         chord 24: there. He saw [René] there. A.  ("RE TPHAEU" becomes "René")

    With all of them, errors go from 18 to 0.

    """
  expect run_session(pressed, [("job.rtf", job), ("main.json", usual)], text)
    == CommandResult { stdout }
}

test "in RTF/CRE, a suggested mark has only its joins" with scenarios {
  pressed = `HE PAEUD 5 PERS APBD U PAEUD 3 PERS THEPB TP-PL HE SED KW-GS TPHO KHROEZ APBD U SED `
    + `KW-GS KWRE KHROEZ THEPB TP-PL`
  usual = samples.rtf_file([
    `{\*\cxs HE}he`,
    `{\*\cxs U}you`,
    `{\*\cxs PAEUD}paid`,
    `{\*\cxs OR}or`,
    `{\*\cxs SED}said`,
    `{\*\cxs TPHO}no`,
    `{\*\cxs KWRE}yes`,
    `{\*\cxs APBD}and`,
    `{\*\cxs THEPB}then`,
    `{\*\cxs TP-PL}{\cxp. }`,
    `{\*\cxs KHROEZ}\cxds "`,
  ])
  text = `He paid 5% and you paid 3% then. He said "no" and you said "yes" then.`
  stdout = """
    No.  Chords  Translation  Final text  Correction
    1    HE      He           He
    2    PAEUD   paid         paid
    3    5       5            5
    4    PERS    PERS         %           missing entry
    5    APBD    and          and
    6    U       you          you
    7    PAEUD   paid         paid
    8    3       3            3
    9    PERS    PERS         %           missing entry
    10   THEPB   then         then
    11   TP-PL   .            .
    12   HE      He           He
    13   SED     said         said
    14   KW-GS   KW-GS        "           missing entry
    15   TPHO    no           no
    16   KHROEZ  "            "
    17   APBD    and          and
    18   U       you          you
    19   SED     said         said
    20   KW-GS   KW-GS        "           missing entry
    21   KWRE    yes          yes
    22   KHROEZ  "            "
    23   THEPB   then         then
    24   TP-PL   .            .

    24 chords (0 erased or erasing), 24 final words
    4 errors in 4 corrections
      missing entry: 4

    Suggested entries

    1. Add \{\\*\\cxs PERS}\\cxds %
       Fixes 2 places and damages 0. Errors go from 4 to 2.
       Fixes:
         chord 4: He paid 5 [%] and you paid 3  ("PERS" becomes "%")
         chord 9: and you paid 3 [%] then. He said  ("PERS" becomes "%")

    2. Add \{\\*\\cxs KW-GS}"\\cxds
       Fixes 2 places and damages 0. Errors go from 4 to 2.
       Fixes:
         chord 14: then. He said ["]no" and you  ("KW-GS" becomes "\\"")
         chord 20: " and you said ["]yes" then.  ("KW-GS" becomes "\\"")

    With all of them, errors go from 4 to 0.

    """
  expect run_session(pressed, [("main.rtf", usual)], text) == CommandResult { stdout }
}

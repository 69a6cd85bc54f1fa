{
"-T": "the",
"A": "a",
"KAT": "cat",
"HROG": "log",
"KAT/HROG": "catalog",
"SAT": "sat",
"TPH": "in",
"TO": "to",
"TPHAO": "into",
"OFT": "of the",
"THR": "there",
"THAEUR": "their",
"OEPB": "own",
"STOP": "stop",
"KOE": "co",
"WAUL": "wall",
"SKEU": "ski",
"KWRE": "yes",
"SEUR": "sir",
"-G": "{^ing}",
"-S": "{^s}",
"RE": "{re^}",
"TP-PL": "{.}",
"KW-BG": "{,}",
"KPA": "{-|}",
"KA*PD": "{*-|}",
"TK-LS": "{^}",
"A*": "{>}{&a}",
"PW*": "{>}{&b}",
"KW-GS": "{~|\"^}",
"KR-GS": "{^~|\"}",
"R-R": "{#Return}",
"STKPWHR": "{^\n^}Q.{-|}",
"KPA*L": "{<}",
"PHROLG": "{PLOVER:TOGGLE}"
}

{
"STKPWHR": "{^\n^}Q{.}",
"-FRPBLGTS": "{^\n^}A{.}",
"TP-PL": "{.}",
"H-F": "{?}",
"KW-BG": "{,}",
"TKEUD": "did",
"U": "you",
"SAOE": "see",
"PHR": "Mr.",
"KOE": "co",
"WAUL": "wall",
"SKEU": "ski",
"KWRE": "yes",
"HE": "he",
"WAUBG": "walk",
"-D": "{^ed}",
"TPH": "in",
"TO": "to",
"-T": "the",
"KORT": "court",
"W": "with",
"THR": "there",
"THAEUR": "their",
"HRAUR": "lawyer",
"WAS": "was",
"KAR": "car",
"PET": "pet",
"KAR/PET": "carpet",
"APBD": "and",
"SAT": "sat",
"TPHAO": "into",
"KHRAOEUPBT": "client"
}

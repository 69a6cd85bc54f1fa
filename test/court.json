{
"HE": "he",
"SAU": "saw",
"-T": "the",
"KORT": "court",
"SAT": "sat",
"WAS": "was",
"HREFT": "left",
"WHO": "who",
"THR": "there",
"KAR": "car",
"SHE": "she",
"EU": "I",
"SPH": "Smith",
"TPH": "in",
"KWRE": "yes",
"SED": "said",
"SKWROEPBS": "Jones",
"TP-PL": "{.}",
"H-F": "{?}",
"R-R": "{^~|\n^}",
"STKPWHR": "{^\n^}Q{.}",
"-FRPBLGTS": "{^\n^}A{.}",
"KW-BG": "{,}",
"-S": "{^s}"
}

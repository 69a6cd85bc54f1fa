STKPWHR TKEUD U SAOE PHR KOE WAUL SKEU H-F
-FRPBLGTS KWRE TP-PL HE WAUBGD TPH TO -T KAR * KOFRT W THR HRAUR TP-PL
STKPWHR WAS THR KHRAOEUPBT THR H-F
-FRPBLGTS THR KHRAOEUPBT APBD PHR KOE WAUL SKEU SAT TPH -T KOFRT TP-PL

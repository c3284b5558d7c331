аjД≈©≈ydа°П└+ь]Зn├▄▌QHThe OwlsGTromsц╦а°П└+ь]Зn├▄▓QHThe OwlsGTromsц╦а°П└+ь]Зn├▄▓QHThe OwlsGTromsц╦а°П└+ь]Зn├▄▓QHThe OwlsDOsloа°П└+ь]Зn├▄▓QFAuroraGTromsц╦а°П└+ь]Зn├▄⌠QЪЪЪЪЪЪЪHThe OwlsGTromsц╦а°П└+ь]Зn├▄√QHThe OwlsGTromsц╦а3z┐╡[▌╧Ы,■yd╢©jzdау9а┬#ау9а┬#а°П└+ь]Зn├▄╒QHThe OwlsGTromsц╦ау9а°П└+ь]Зn├▄rQFSigridFBergen
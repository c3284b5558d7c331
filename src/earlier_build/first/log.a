Ájä,”ydÁœð„+Ø]ún†ŒŽQHThe OwlsGTromsÃ¸Áœð„+Ø]ún†Œ’QHThe OwlsGTromsÃ¸Áœð„+Ø]ún†Œ’QHThe OwlsGTromsÃ¸Áœð„+Ø]ún†Œ’QHThe OwlsDOsloÁœð„+Ø]ún†Œ’QFAuroraGTromsÃ¸Áœð„+Ø]ún†Œ–QHThe OwlsGTromsÃ¸Áœð„+Ø]ún†Œ“QÿÿÿÿÿÿÿHThe OwlsGTromsÃ¸Á3zƒ²[Ž¹ù,”yd´¿jzdÁœð„+Ø]ún†Œ¡QHThe OwlsGTromsÃ¸Á3zƒ²[Ž¹ù,”yd—¿—ydÁœð„+Ø]ún†Œ¢QHThe OwlsGTromsÃ¸Áˆ#Ájä—¿—yd
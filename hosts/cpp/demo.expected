Episodes
  ASP25 direct  frames 0 to 30, touching in 26, cut off by the start
  ASP25 either  frames 0 to 30, touching in 26, cut off by the start
  ILE50 bridged frames 68 to 122, touching in 49
  ILE50 either  frames 68 to 122, touching in 49
  VAL82 direct  frames 160 to 199, touching in 36, cut off by the end
  VAL82 either  frames 160 to 199, touching in 36, cut off by the end
Totals
  ASP25 direct  26 of 200 frames
  ASP25 either  26 of 200 frames
  ILE50 bridged 49 of 200 frames
  ILE50 either  49 of 200 frames
  VAL82 direct  36 of 200 frames
  VAL82 either  36 of 200 frames

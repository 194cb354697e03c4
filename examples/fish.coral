# A fish-shaped dish, with a spotted head, a fine tail and a bare eye. Padding fattens its ridges.
outline curve 0,60 35,18 95,4 150,30 182,48 228,10 220,60 228,110 182,72 150,90 95,116 35,102
ridge 3
pad 0.3

maze everywhere
spots circle 0,60 62 ridge 2.5
maze polygon 180,0 240,0 240,120 180,120 ridge 2
bare circle 32,48 7

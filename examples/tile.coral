# A 150 mm tile: a maze, with a ring of spots around a bare center.
outline rectangle 0,0 150,150
ridge 3
speck 1.5

maze everywhere
spots circle 75,75 42 ridge 4
bare circle 75,75 14

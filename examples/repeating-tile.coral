# A 100 mm tile whose copies make one maze across a wall, with a patch of spots in each.
outline rectangle 0,0 100,100
join all
ridge 3

maze everywhere
spots circle 50,50 24

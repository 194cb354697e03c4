# The wall of a mug, laid flat. A maze runs all the way around, between a bare lip and a spotted foot.
outline rectangle 0,0 250,95
join sides
ridge 3.5

maze rectangle 0,10 250,95
spots rectangle 0,70 250,95 ridge 3

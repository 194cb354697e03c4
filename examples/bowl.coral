# The wall of a bowl, laid flat, with its straight edges joined. Bold ridges at the rim get finer,
# and end in spots at the foot.
outline fan 0,0 70 170 -60 60
join sides

maze everywhere ridge 4.5
maze circle 0,0 128 ridge 2.5
spots circle 0,0 96 ridge 2.5

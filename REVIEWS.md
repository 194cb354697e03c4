# Reviews

## 2027-01-07, at b22330f

Two bugs, both older than padding. I found none in padding or joining.

### Bug 1: zones that share an edge get holes cut in their ridges

    outline rectangle 0,0 100,100
    ridge 3
    maze polygon 0,0 100,0 100,100
    maze polygon 0,0 100,100 0,100

**Right answer:** one unbroken maze, as you get with `maze everywhere` on line 3. The triangles cover
the tile, so none of it is bare. NOTES.md says that "Ridges run on across the border between two
zones" and "Zones that meet get no white line, even over a bare zone".

**What it did:** it cut a white diamond, about 2 mm across, nearly through the ridge at 40.5,40.5.
That's 119 pixels, and the two stencils are otherwise the same. It exits with 0, and says only
"cleaned away 2 specks". The hole is also there with `bare everywhere` under the zones, and a smaller
one with `pad 0.5`.

- With `ridge 4`, that tile has no hole, but grows a lump of about twice the ridge's width on the
  diagonal, near the top left. With `maze everywhere` on line 3, it doesn't.
- On this plate, ridges are bitten or cut through in five places along the border, with "cleaned away
  54 specks". With `maze everywhere` on line 3, there are no specks, and 869 more black pixels.

      outline circle 0,0 75
      ridge 4
      maze fan 0,0 0 80 45 225
      spots fan 0,0 0 80 -135 45

- It happens along arcs too. This bowl gets a hole in a ridge near -83,-87 and a bite out of another
  near -39,-113. With `maze everywhere` on line 3, it gets neither.

      outline fan 0,0 70 170 -60 60
      ridge 3
      maze circle 0,0 120
      spots fan 0,0 120 170 -60 60

Of 20 square tiles split along that diagonal (60 to 150 mm, with ridges of 2 to 4 mm), 17 differed
from the same tile drawn with overlapping zones. So did 11 of 12 plates split at 45 degrees. The other
diagonal, and plates split at 0 or 90 degrees, never did.

### Bug 2 (small): a bare line of over a sixth of a ridge can still lose its frame

    outline rectangle 0,0 70,70
    ridge 3
    maze everywhere
    bare circle 35,35 20.75
    spots circle 35,35 20

**Right answer:** a frame all around the circle, and whole spots inside it. The line is 0.75 mm, or a
quarter of a ridge. NOTES.md says that a maze grows a frame around bare zones, and README.md that such
a line keeps two zones apart. Both make an exception only for a line that's under a sixth of a ridge.

**What it did:** the frame is in pieces, with long gaps, and several spots lie flattened against the
line. A 0.6 mm line is worse. A 1 mm line (`bare circle 35,35 21`) gets the whole frame.

### For the owner to decide

Each of these follows a rule in README.md or NOTES.md, but could spoil a piece with little warning.
All use `ridge 3`.

1. **Padding can close the grooves, and the report still shows a hit.** An 80 mm square of maze with
   `pad 1.5` is 93% black, and is reported as "padded to 6.00 mm, measured 6.02 mm". The only hint is
   "cleaned away 110 specks". Should the report say when grooves have closed?
2. **A groove can be far too thin to carve, and be no speck,** since specks go by area. That square
   keeps long grooves that taper to a pixel, 0.15 mm, though its speck size is 1.5 mm. It already has
   such hairlines with `pad 1.3`. Should there be a least width?
3. **Spots are cleaned away before they're padded.** An 80 by 60 mm tile of spots with `pad 1` has
   about 140, each about 5 mm across. Add `speck 3.5`, and one blob is left. It's saved, and reported
   as "measured 4.55 mm" with no miss, and "cleaned away 143 specks".
4. **A large zone can be "too small to measure".** That's said of `maze circle 35,35 20` in a 70 mm
   square of maze with `pad 1.5` and `speck 6`, where the grooves have closed.
5. **A zone can pass without its pattern.** `spots rectangle 0,33 70,37` in a 70 mm square of maze has
   a few spots among the maze's ridges, and is reported as "measured 2.98 mm".

### What else I tried

- 1,000 random designs, each with and without `pad`, of which 731 were saved. They had rectangles,
  fans of up to a full turn, polygons and curves, flat and joined, with ridges of 0.1 to 8 mm, thin bare
  lines and dots, and specks from 0 to seven ridges. None crashed, lost a black pixel to padding or had
  a speck on the flat stencil. On the flat ones with `speck 0`, no padding reached too far.
- The seams of padded tiles and fans, by eye. Twenty spellings and limits of `pad`, and extreme seeds.
- Pictures and drafts that are links, a design among the drafts or reached by a link or a pipe, the
  program's own pictures as a design, and six runs saving to one folder at once. Nothing was lost or
  mixed. A picture that's a symbolic link stops the save, with exit 3.
- Large designs: a joined 1.4 m tile with 80 mm ridges and `pad 40` (49 s), a curve through 5,000
  points (30 s), 784 bare dots (2 s), 100 nested zones (5 s), and widths twenty times apart (27 s).

# Reviews

## 2027-01-07, at b22330f

Two bugs, both older than padding. I found none in padding or joining.

### Bug 1: zones that share an edge get holes cut in their ridges

    outline rectangle 0,0 100,100
    ridge 3
    maze polygon 0,0 100,0 100,100
    maze polygon 0,0 100,100 0,100

**Right answer:** one unbroken maze, as you get with `maze everywhere` on line 3. The triangles cover
the tile, so none of it is bare. NOTES.md says that "Ridges run on across the border between two
zones" and "Zones that meet get no white line, even over a bare zone".

**What it did:** it cut a white diamond, about 2 mm across, nearly through the ridge at 40.5,40.5.
That's 119 pixels, and the two stencils are otherwise the same. It exits with 0, and says only
"cleaned away 2 specks". The hole is also there with `bare everywhere` under the zones, and a smaller
one with `pad 0.5`.

- With `ridge 4`, that tile has no hole, but grows a lump of about twice the ridge's width on the
  diagonal, near the top left. With `maze everywhere` on line 3, it doesn't.
- On this plate, ridges are bitten or cut through in five places along the border, with "cleaned away
  54 specks". With `maze everywhere` on line 3, there are no specks, and 869 more black pixels.

      outline circle 0,0 75
      ridge 4
      maze fan 0,0 0 80 45 225
      spots fan 0,0 0 80 -135 45

- It happens along arcs too. This bowl gets a hole in a ridge near -83,-87 and a bite out of another
  near -39,-113. With `maze everywhere` on line 3, it gets neither.

      outline fan 0,0 70 170 -60 60
      ridge 3
      maze circle 0,0 120
      spots fan 0,0 120 170 -60 60

Of 20 square tiles split along that diagonal (60 to 150 mm, with ridges of 2 to 4 mm), 17 differed
from the same tile drawn with overlapping zones. So did 11 of 12 plates split at 45 degrees. The other
diagonal, and plates split at 0 or 90 degrees, never did.

### Bug 2 (small): a bare line of over a sixth of a ridge can still lose its frame

    outline rectangle 0,0 70,70
    ridge 3
    maze everywhere
    bare circle 35,35 20.75
    spots circle 35,35 20

**Right answer:** a frame all around the circle, and whole spots inside it. The line is 0.75 mm, or a
quarter of a ridge. NOTES.md says that a maze grows a frame around bare zones, and README.md that such
a line keeps two zones apart. Both make an exception only for a line that's under a sixth of a ridge.

**What it did:** the frame is in pieces, with long gaps, and several spots lie flattened against the
line. A 0.6 mm line is worse. A 1 mm line (`bare circle 35,35 21`) gets the whole frame.

### For the owner to decide

Each of these follows a rule in README.md or NOTES.md, but could spoil a piece with little warning.
All use `ridge 3`.

1. **Padding can close the grooves, and the report still shows a hit.** An 80 mm square of maze with
   `pad 1.5` is 93% black, and is reported as "padded to 6.00 mm, measured 6.02 mm". The only hint is
   "cleaned away 110 specks". Should the report say when grooves have closed?
2. **A groove can be far too thin to carve, and be no speck,** since specks go by area. That square
   keeps long grooves that taper to a pixel, 0.15 mm, though its speck size is 1.5 mm. It already has
   such hairlines with `pad 1.3`. Should there be a least width?
3. **Spots are cleaned away before they're padded.** An 80 by 60 mm tile of spots with `pad 1` has
   about 140, each about 5 mm across. Add `speck 3.5`, and one blob is left. It's saved, and reported
   as "measured 4.55 mm" with no miss, and "cleaned away 143 specks".
4. **A large zone can be "too small to measure".** That's said of `maze circle 35,35 20` in a 70 mm
   square of maze with `pad 1.5` and `speck 6`, where the grooves have closed.
5. **A zone can pass without its pattern.** `spots rectangle 0,33 70,37` in a 70 mm square of maze has
   a few spots among the maze's ridges, and is reported as "measured 2.98 mm".

### What else I tried

- 1,000 random designs, each with and without `pad`, of which 731 were saved. They had rectangles,
  fans of up to a full turn, polygons and curves, flat and joined, with ridges of 0.1 to 8 mm, thin bare
  lines and dots, and specks from 0 to seven ridges. None crashed, lost a black pixel to padding or had
  a speck on the flat stencil. On the flat ones with `speck 0`, no padding reached too far.
- The seams of padded tiles and fans, by eye. Twenty spellings and limits of `pad`, and extreme seeds.
- Pictures and drafts that are links, a design among the drafts or reached by a link or a pipe, the
  program's own pictures as a design, and six runs saving to one folder at once. Nothing was lost or
  mixed. A picture that's a symbolic link stops the save, with exit 3.
- Large designs: a joined 1.4 m tile with 80 mm ridges and `pad 40` (49 s), a curve through 5,000
  points (30 s), 784 bare dots (2 s), 100 nested zones (5 s), and widths twenty times apart (27 s).

## 2027-01-07, second review, at de57bab

Two more bugs, both in how spots grow when there's more than one zone of them. No code has changed
since the review above, so its bugs 1 and 2 are still open.

### Bug 3: two sizes of spots grow a solid ridge between them

    outline circle 0,0 75
    spots everywhere ridge 4
    spots circle 0,0 45 ridge 2

**Right answer:** large spots around small ones, and nothing else, since no maze was asked for.
NOTES.md says that "Spots have no frame", and allows only that "A few spots are caught as they divide".

**What it did:** it drew a ridge about 3 mm wide nearly all the way around the inner circle, in two
pieces, of which the longer is over 200 mm. It exits with 0, and reports two hits, "measured 4.01 mm"
and "measured 1.98 mm". Seeds 1 to 6 all do it.

- It happens with the sizes swapped, and with 2 mm spots beside 6 or 8 mm ones. With 4 mm spots around
  3 mm ones, there's one ridge of about 25 mm. With 3 and 5 mm, there's none.
- A straight border does it too. This tile gets a bar down its middle, in pieces of 80 and 32 mm:

      outline rectangle 0,0 120,120
      spots everywhere ridge 2
      spots rectangle 60,0 120,120 ridge 4

- A bare line avoids it, as with `bare circle 0,0 46` before line 3 of the first design.

### Bug 4: spots that are drawn as narrow bands die out, and leave the piece partly or wholly blank

A coaster whose spots get finer toward the middle:

    outline circle 0,0 32
    spots circle 0,0 32 ridge 5
    spots circle 0,0 28 ridge 4.75
    spots circle 0,0 24 ridge 4.5
    spots circle 0,0 20 ridge 4.25
    spots circle 0,0 16 ridge 4
    spots circle 0,0 12 ridge 3.75
    spots circle 0,0 8 ridge 3.5
    spots circle 0,0 4 ridge 3.25

**Right answer:** spots all over. A thin band may miss its own width, but the bands make one open
surface, with nothing bare in it. NOTES.md says that "Ridges run on across the border between two
zones", and lets spots fail only in "a part that's no more than about two spots across".

**What it did:** the left half has no spots outside a solid ring in the middle, which looks like bug 3.
It's saved with exit 0. Three zones are called misses, but nothing says that half of the piece is empty.

The widths needn't differ. Take `outline circle 0,0 60` and `ridge 4`, and cover it with nested lines of
`spots circle 0,0 R`, with R going down from 60 in equal steps. Each of these asks for the same piece:

| Zones | Step | Spots grown with seeds 1, 2, 3 and 4 |
|-|-|-|
| 1 | | 201, 202, 200, 206 |
| 20 | 3 mm | 102, 24, 129, 124 |
| 30 | 2 mm | 19, none, none, none |
| 40 | 1.5 mm | none with any |

With 20 zones and seed 1, half of the plate is empty, and 19 of the 20 are reported as hits. Where none
grow, it exits with 1 and says "the stencil would be blank". Straight bands do it too: a 150 by 24 mm
strip of 5 mm spots has 33 as one zone. As six bands of 4 mm, it has none with seed 2, and 7 with seed 5.
Bands that were wider than a spot filled the piece, and so did bands of maze.

### For the owner to decide

1. **The stencil doesn't show the outline.** With spots, or a bare rim, nothing on `stencil.svg` says
   where the piece's edge is, so there's no line to cut along or to place it by. Should there be one?
2. **A sliver with no pixel can spoil another zone.** On `outline rectangle 0,0 60,60` with
   `maze everywhere ridge 6`, add `spots rectangle 59.99,0 90,60 ridge 1`. The 0.01 mm that shows isn't
   hidden, so the maze comes out at 4.31 mm, and takes 15 s. The miss is reported, but not its reason.
3. **A slip of 0.1 mm between two zones slices every ridge that crosses it.** On that outline, with
   `ridge 3`, try `maze rectangle 0,0 30.02,60` and `maze rectangle 30.12,0 60,60`. A white hairline runs
   from top to bottom, and both zones are hits. Should the report mention unmarked surface that thin?
4. **A maze can be plain rings or stripes, and pass.** `maze circle 60,60 35 ridge 8`, in a 120 mm square
   of 2 mm spots, is a bull's-eye. A 12 mm square of 3 mm maze with `join all` is straight bars.

### What else I tried

- Each pairing of mazes and spots at three and four times the width, rings of spots from 2 to 4 spots
  wide, and grids of 121 walled rooms. Only parts of about two spots across had gaps, as NOTES.md allows.
- The reported width of spots against their area on the stencil, from 0.3 to 15 mm, with and without
  padding. They agree within about 1%.
- Joined fans and tiles with widths three times apart, the smallest joins allowed, a nearly straight fan,
  and a bare line on a seam, all by eye. Full-turn fans, and a ring with no hole. One SVG in a browser.
- Twenty odd texts, such as CRLF, UTF-16, decimal commas, a design given twice and one 99 m from the
  origin. Each was read rightly or refused, except that a lone CR or U+2028 doesn't end a comment.
- Odd `--out` folders (empty, a file, a link, `..`, not UTF-8), and a full disk for the report.
- Time: a 1.19 m maze took 28 s, and a 300 mm plate with 13 widths from 2 to 8 mm took 54 s.

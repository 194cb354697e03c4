import vectors { vec2 }
import ./drawing { picture }
import ./joined { Outline, awkward }
import ./samples { joined_maze, sheet_of }

fn zones_at(allowed: Grid<Bool>) -> Grid<Place> {
  allowed.map(is_allowed => if is_allowed { Place.zone(0) } else { Place.bare })
}

fn cleaned(rows: Str, smallest_patch: Size) -> Stencil {
  cut(picture(rows), picture(rows).map(_ => Place.zone(0)), smallest_patch)
}

test "crumbs are erased and pinholes are filled, but a patch of just the chosen size stays" {
  stencil = cleaned("###...# #.#.... ###..##", 2)
  expect stencil.ridges == picture("###.... ###.... ###..##")
  expect stencil.specks == 2
}

test "a bare spot that's too small is widened, and never filled" {
  all_but_the_middle = picture("##### ##### ##.## ##### #####")
  stencil = cut(Grid.filled(5, 5, true), zones_at(all_but_the_middle), 5)
  expect stencil.ridges == picture("##### ##.## #...# ##.## #####")
}

// Finds the size of the smallest patch slowly, by passing the least label between neighbors.
fn least_patch(pixels: Grid<Bool>) -> Size {
  var labels = List.filled_by(pixels.cells.size, i => i), has_changed = true
  while has_changed {
    has_changed = false
    for a in 0..labels.size {
      for b in 0..labels.size {
        apart =
          (a % pixels.width - b % pixels.width).abs() + (a / pixels.width - b / pixels.width).abs()
        if apart == 1 and pixels.cells[a] == pixels.cells[b] and labels[b] < labels[a] {
          (labels[a], has_changed) = (labels[b], true)
        }
      }
    }
  }

  labels.map(label => labels.count(each => each == label)).min() else panic("there are pixels")
}

type PatchSize = Int where 0 <= it <= 42

test "any picture ends with no specks and keeps to its zones, and a clean one is left alone" (
  grown: [Bool; 42],
  bare: List<u8>,
  smallest_patch: PatchSize,
) {
  allowed = Grid.filled_by(7, 6, (x, y) => not bare.has(u8(y * 7 + x)))
  clipped = Grid.filled_by(7, 6, (x, y) => grown[y * 7 + x] and allowed.at(x, y))
  stencil = cut(Grid { width: 7, height: 6, cells: grown }, zones_at(allowed), smallest_patch)
  expect least_patch(stencil.ridges) >= smallest_patch
  for i, is_ridge in stencil.ridges.cells { expect allowed.cells[i] or not is_ridge }
  if least_patch(clipped) >= smallest_patch { expect stencil.ridges == clipped }
}

// A cylinder whose first and last columns are the gap, or else a tile, whose whole border is.
fn joined_piece(allowed: Grid<Bool>, is_tile: Bool) -> (Grid<Place>, Bridges) {
  (width, height) = (allowed.width, allowed.height)
  places = Grid.filled_by(width, height, (x, y) => {
    is_inside = 0 < x < width - 1 and 0 < y < height - 1
    if is_inside { zones_at(allowed).at(x, y) } else { Place.outside }
  })

  gap = Grid.filled_by(width, height, (x, y) => {
    places.at(x, y) is :outside and (is_tile or 0 < y < height - 1)
  })

  var bridges = Bridges { is_gap: gap.cells }
  for y in 1..height - 1 { bridges.link(y * width + 1, y * width + width - 2) }
  if is_tile {
    for x in 1..width - 1 { bridges.link(width + x, (height - 2) * width + x) }
  }

  (places, bridges)
}

fn joined_cut(
  grown: Grid<Bool>,
  allowed: Grid<Bool>,
  is_tile: Bool,
  smallest_patch: Size,
) -> Stencil {
  (places, bridges) = joined_piece(allowed, is_tile)
  cut(grown, places, smallest_patch, bridges)
}

fn cleaned_mug(rows: Str, smallest_patch: Size) -> Stencil {
  joined_cut(picture(rows), picture(rows).map(_ => true), false, smallest_patch)
}

test "a speck that a seam cuts off a ridge is cleaned away and counted, and the rest stays" {
  stencil = cleaned_mug("....... .##..#. .##.... .......", 2)
  expect stencil.ridges == picture("....... .##.... .##.... .......") and stencil.specks == 1
}

test "a pinhole across a seam is sized with its parts together, and without the hairline" {
  rows = "....... .#####. ..##... .#####. ......."
  expect cleaned_mug(rows, 3).ridges == picture(rows)
  stencil = cleaned_mug(rows, 4)
  expect stencil.ridges == picture("....... .#####. .#####. .#####. .......")
  expect stencil.specks == 1
}

test "a bare spot at a seam is widened on both sides of it" {
  allowed = picture("....... .#####. .#####. ..####. .#####. .#####. .......")
  stencil = joined_cut(Grid.filled(7, 7, true), allowed, false, 5)
  expect stencil.ridges == picture("....... .#####. ..####. ...##.. ..####. .#####. .......")
  expect stencil.specks == 1
}

test "white that reaches a pot's rim is no pinhole, however little margin there is" {
  rows = "..... ..##. .###. .###. .###. ....."
  expect cleaned_mug(rows, 9).ridges == picture(rows)
}

// The patch of the joined piece that a pixel is in, found slowly. It's none if it's off a pot's
// end.
fn joined_patch_size(pixels: Grid<Bool>, is_tile: Bool, start: (Int, Int)) -> Size? {
  var patch: List<(Int, Int)> = [start], done = 0
  while done < patch.size {
    (x, y) = patch[done]
    for (dx, dy) in [(-1, 0), (1, 0), (0, -1), (0, 1)] {
      column = (x + dx - 1).floor_mod(pixels.width - 2) + 1
      row = if is_tile { (y + dy - 1).floor_mod(pixels.height - 2) + 1 } else { y + dy }
      if pixels.at(column, row) != pixels.at(x, y) { continue }
      if row == 0 or row == pixels.height - 1 { return none }

      _ = patch.push_unique((column, row))
    }

    done += 1
  }

  patch.size
}

type JoinedPatchSize = Int where 0 <= it <= 90

test "any joined picture ends with no specks, flat or joined, and keeps to its zones" (
  is_blank: [Bool; 90],
  bare: List<u8>,
  is_tile: Bool,
  size: JoinedPatchSize,
) {
  allowed = Grid.filled_by(10, 9, (x, y) => not bare.has(u8(y * 10 + x)))
  grown = Grid.filled_by(10, 9, (x, y) => not is_blank[y * 10 + x])
  for smallest_patch in [size, size / 8] {
    ridges = joined_cut(grown, allowed, is_tile, smallest_patch).ridges
    expect least_patch(ridges) >= smallest_patch
    for i, is_ridge in ridges.cells { expect allowed.cells[i] or not is_ridge }
    if not ridges.cells.has(true) { continue }

    for at in 0..56 {
      found = joined_patch_size(ridges, is_tile, (at % 8 + 1, at / 8 + 1))
      expect found is none or (found is some(pixels) and pixels >= smallest_patch)
    }
  }
}

// The outline is all black, but for a hole 3 mm across. That's 177 pixels, less the hairline's.
fn expect_hole_to_be_sized_whole(outline: Outline) {
  laid_out = joined_maze(outline)
  places = laid_out.places
  down = if outline is :tile(_, _) { [0.0, 1.0] } else { [0.5, 0.5] }
  centers =
    [0.0, 1.0].flat_map(around => down.map(share => (around, outline.point_at(around, share))))
  grown = Grid.filled_by(places.width, places.height, (x, y) => {
    point = laid_out.origin + vec2(F64(x) + 0.5, F64(y) + 0.5).scale(0.2)
    around = outline.shares(point).0
    centers.all(((side, center)) => (around - side).abs() > 0.5 or (point - center).length() > 1.5)
  })

  kept = cut(grown, places, 90, laid_out.joined?.bridges)
  filled = cut(grown, places, 177, laid_out.joined?.bridges)
  expect (kept.specks, filled.specks) == (0, 1)
  expect filled.ridges == places.map(place => place is :zone(_))
}

test "a hole across any seam is one hole, even at a tile's corner" (outline: Outline) {
  set_time_limit(120s)
  expect_hole_to_be_sized_whole(outline)
}

test "a hole is one hole across the seam of a fan whose ends touch" {
  set_time_limit(120s)
  expect_hole_to_be_sized_whole(awkward[each(0..awkward.size)])
}

test "the hole in a fan of a full turn is widened if it's a speck once the hairline is gone" {
  laid_out = sheet_of("outline fan 0,0 3 20 0 360\njoin sides\nmaze everywhere ridge 4")
  (grown, bridges) = (laid_out.places.map(_ => true), laid_out.joined?.bridges)

  // With its clearance, the hole has about 850 pixels.
  expect [800, 900].map(size => cut(grown, laid_out.places, size, bridges).specks) == [0, 1]
}

test "a scrap of groove that padding leaves is filled, and counted with the earlier specks" {
  unpadded = cleaned("####### #.#...# #######", 3)
  places = unpadded.ridges.map(_ => Place.zone(0))
  stencil = unpadded.recut(picture("####### ####.## #######"), places, 3)
  expect stencil.ridges == Grid.filled(7, 3, true)
  expect (unpadded.specks, stencil.specks) == (1, 2)
}

test "a bare spot that padding closes in on is widened along its groove, and not into a ridge" {
  places = zones_at(picture("####### ###.### #######"))
  unpadded = cut(picture("####### #.....# #######"), places, 3)
  expect unpadded.recut(Grid.filled(7, 3, true), places, 3).ridges
    == picture("####### ##...## #######")
}

test "a speck of padding beyond a bare line is erased" {
  places = zones_at(picture("##.### ##.###"))
  unpadded = cut(picture("##.... ##...."), places, 3)
  expect unpadded.recut(picture("####.. ####.."), places, 3).ridges == unpadded.ridges
}

test "whatever is added to a stencil, its ridges stay and it has no specks, flat or joined" (
  is_blank: [Bool; 90],
  left_white: List<u8>,
  bare: List<u8>,
  is_tile: Bool,
  size: JoinedPatchSize,
) {
  set_time_limit(120s)
  allowed = Grid.filled_by(10, 9, (x, y) => not bare.any(at => at % 90 == y * 10 + x))
  grown = Grid.filled_by(10, 9, (x, y) => not is_blank[y * 10 + x])
  (places, bridges) = joined_piece(allowed, is_tile)
  for smallest_patch in [size / 3, size / 12] {
    flat = cut(grown, zones_at(allowed), smallest_patch)
    joined = cut(grown, places, smallest_patch, bridges)
    flat_padded = flat.recut(with_more(flat, left_white), zones_at(allowed), smallest_patch)
    padded = joined.recut(with_more(joined, left_white), places, smallest_patch, bridges)
    for (before, after) in [(flat.ridges, flat_padded.ridges), (joined.ridges, padded.ridges)] {
      expect least_patch(after) >= smallest_patch
      for i, is_ridge in after.cells {
        expect if is_ridge { allowed.cells[i] } else { not before.cells[i] }
      }
    }

    if not padded.ridges.cells.has(true) { continue }

    for at in 0..56 {
      found = joined_patch_size(padded.ridges, is_tile, (at % 8 + 1, at / 8 + 1))
      expect found is none or (found is some(pixels) and pixels >= smallest_patch)
    }
  }
}

// Padding adds nothing to a blank stencil.
fn with_more(stencil: Stencil, left_white: [u8]) -> Grid<Bool> {
  ridges = stencil.ridges
  Grid.filled_by(10, 9, (x, y) => {
    ridges.at(x, y) or (ridges.cells.has(true) and not left_white.any(at => at % 90 == y * 10 + x))
  })
}

import math { tau }
import ./joined { Outline, awkward }
import ./samples { joined_maze, sheet_of }
import ./sheet

// A wave that carries on across every seam.
fn wave(shares: (F64, F64)) -> F64 { (tau * shares.0 + 1.0).sin() * (tau * shares.1 + 2.0).cos() }

fn shares_of_cells(outline: Outline, laid_out: sheet.Sheet, floor: Floor) -> List<(F64, F64)> {
  seams = floor.seams else panic("it grows at the seam")
  (width, page_size) = (floor.plan.width, laid_out.plan.cells.size)
  List.filled_by(floor.plan.cells.size, cell => {
    center = center_of(cell % width, cell % page_size / width).map(each => (each + 0.5) * 0.666)
    middle = (F64(cell / page_size) + 0.5) / F64(seams.pages.size)
    outline.shares(laid_out.origin + center, middle)
  })
}

fn expect_no_edge_at_the_seams(outline: Outline) {
  laid_out = joined_maze(outline)
  floor = laid_out.floor()
  (width, shares) = (floor.plan.width, shares_of_cells(outline, laid_out, floor))

  // A cell of the piece has no wall beside it, unless it's near an edge that isn't joined.
  fringe = Set.of(floor.fringe.map(stitch => stitch.cell))
  for cell, zone in floor.plan.cells {
    is_inland = outline is :tile(_, _) or 0.15 < shares[cell].1 < 0.85
    if zone is not none and not fringe.has(cell) and is_inland {
      floor.plan.each_near(cell, 1.5, near => { expect floor.plan.cells[near] is not none })
    }
  }

  // The fringe shows the other side, to far less than a cell.
  expect floor.fringe.size > 100
  for stitch in floor.fringe {
    if not (outline is :tile(_, _) or shares[stitch.cell].1 > 0.15) { continue }

    var blend = 0.0
    for y, down in stitch.down {
      for x, across in stitch.across {
        blend += F64(down * across) * wave(shares[stitch.corner + y * width + x])
      }
    }

    expect (blend - wave(shares[stitch.cell])).abs() < 0.002
  }
}

test "the dish has no edge at a seam, whatever the outline's size or angles" (outline: Outline) {
  set_time_limit(120s)
  expect_no_edge_at_the_seams(outline)
}

test "the dish has no edge at a seam, even if a fan's ends touch or cells are right on it" {
  expect_no_edge_at_the_seams(awkward[each(0..awkward.size)])
}

test "zones don't wrap around, and the fringe has whatever is on the other side" {
  floor = sheet_of("""
    outline rectangle 0,0 30,30
    join sides
    ridge 3
    maze rectangle -9,0 15,30
    spots rectangle 15,0 39,15
    """)
    .floor()

  // A cell is 0.5 mm, so the piece runs from column 6 to column 65.
  expect [5, 6, 65, 66].map(x => floor.plan.at(x, 20)) == [1, 0, 1, 0]
  expect [5, 6, 65, 66].map(x => floor.plan.at(x, 50)) == [none, 0, none, 0]
}

test "the seams don't count if no zone that shows comes near a joined edge" {
  text = each(
    "outline rectangle 0,0 30,30\njoin sides\nmaze rectangle 3,0 27,30",
    "outline rectangle 0,0 30,30\njoin all\nbare everywhere\nmaze circle 15,15 12",
    "outline fan 0,0 20 40 0 300\njoin sides\nmaze fan 0,0 0 50 9 291",
    "outline fan 0,0 20 40 0 360\njoin sides\nmaze everywhere\nbare fan 0,0 20 40 -9 9",
  )
  expect sheet_of("{text}\nridge 3").joined is none
}

test "a seed beside a seam covers just the cells that are near it on the joined piece" {
  outline = awkward[each(0..awkward.size)]
  laid_out = joined_maze(outline)
  floor = laid_out.floor()
  shares = shares_of_cells(outline, laid_out, floor)
  point = outline.point_at(0.04, if outline is :tile(_, _) { 0.96 } else { 0.6 }) - laid_out.origin
  (x, y) = square_at(point.map(each => each / 0.666 - 0.5))
  seed = y * floor.plan.width + x
  var covered = Set<Size>()
  floor.each_near(seed, 6.9, cell => { _ = covered.add(cell) })

  fringe = Set.of(floor.fringe.map(stitch => stitch.cell))
  for cell, zone in floor.plan.cells {
    if zone is none or fringe.has(cell) { continue }

    expect covered.has(cell) == (outline.distance(shares[seed], shares[cell]) <= 6.9 * 0.666)
  }
}

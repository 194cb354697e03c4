// Spreads ridges into the grooves beside them.
import ./grid { Grid }
import ./seams { Seams, center_of }
import ./shape { Point }

// Added to a squared radius, so that rounding can't leave out a pixel that's exactly that far away.
// With lengths in whole microns, one that's further is so by at least 25 times this.
const rounding = 1e-6

// Adds each pixel whose center is at most `radius` pixels from the center of a ridge's. If the
// piece has `seams`, that may be over one.
pub fn spread(ridges: Grid<Bool>, radius: F64, seams: Seams? = none) -> Grid<Bool> {
  claim result.width == ridges.width and result.height == ridges.height
  claim every i in 0..ridges.cells.size {
    if ridges.cells[i] { result.cells[i] }
  }

  var padded = copy ridges, discs = Discs.over(ridges, radius)
  each_edge_pixel(ridges, center => discs.add(center))
  discs.each_covered(at => { padded.cells[at] = true })
  if seams is some(joined) {
    for page in 0..joined.pages.size {
      each_reached_over_seam(ridges, radius, joined, page, at => { padded.cells[at] = true })
    }
  }

  padded
}

// Each page is done by itself, since what lies beyond one end of a wide fan is its other end.
fn each_reached_over_seam(
  ridges: Grid<Bool>,
  radius: F64,
  seams: Seams,
  page: Size,
  visit: fn(Size),
) {
  var discs = Discs.over(ridges, radius)
  each_edge_pixel(ridges, center => {
    for view in seams.views(seams.locate(center), radius)[1..] {
      if view.page == page { discs.add(view.point) }
    }
  })

  discs.each_covered(at => {
    if seams.locate(center_of(at % ridges.width, at / ridges.width)).page == page { visit(at) }
  })
}

// The part of a ridge that's nearest to any groove is on its edge.
fn each_edge_pixel(ridges: Grid<Bool>, visit: fn(Point)) {
  for y in 0..ridges.height {
    for x in 0..ridges.width {
      if ridges.at(x, y)
          and [(-1, 0), (1, 0), (0, -1), (0, 1)].any(
            ((dx, dy)) => ridges.get(x + dx, y + dy) == false
          ) {
        visit(center_of(x, y))
      }
    }
  }
}

// Discs of one size, which are kept as a run of pixels for each of their rows. So the work goes by
// a disc's height and not its area, which can be millions of pixels. `runs` has the length of the
// longest run that starts at each pixel.
data Discs { squared_radius: F64, runs: Grid<u32> }

fn Discs.over(picture: Grid<Bool>, radius: F64) -> Discs {
  Discs { squared_radius: radius * radius + rounding, runs: picture.map(_ => u32(0)) }
}

fn Discs.add(edit self, center: Point) {
  (top, bottom) = pixels_within(@squared_radius.sqrt(), center.y, @runs.height)
  for y in top..bottom {
    half_chord = (@squared_radius - (F64(y) - center.y).powi(2)).abs().sqrt()
    (left, right) = pixels_within(half_chord, center.x, @runs.width)
    if left < right {
      edit run = @runs.cells[y * @runs.width + left]
      run = max(run, u32(right - left))
    }
  }
}

// The start and the end of the pixels in a row or a column that are within `reach` of `middle`.
fn pixels_within(reach: F64, middle: F64, count: Size) -> (Int, Int) {
  (first, last) = ((middle - reach).ceil(), (middle + reach).floor())
  (first.to_int_clamped(0, count), (last + 1.0).to_int_clamped(0, count))
}

fn Discs.each_covered(self, visit: fn(Size)) {
  var end = 0
  for at, run in @runs.cells {
    end = max(end, at + run)
    if at < end { visit(at) }
  }
}

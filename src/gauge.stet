// Measures the ridges in a picture, in which true is a ridge. Trials and the finished stencil are
// measured in the same way.
import math { pi }
import ./grid { Grid }
import ./patches
import ./seams { Position, Seams, center_of, square_at }
import ./sheet { Place, outline_clearance }

pub type Pattern = maze | spots

// How far around a pixel to look, to tell which way its edge faces.
const facing_radius = 4

// The calipers close by this many pixels at a time.
const caliper_step = 0.5

// A spot that's about to divide is up to this many times the area of a round one.
const largest_spot = 2.5

// Returns the typical ridge width of each zone, in pixels, or none if a zone has no ridges.
//
// It works like calipers, which are laid straight across the ridge from each pixel on its edge. So
// a spot's width is its diameter. If the piece has `seams`, they're laid on the joined piece.
pub fn widths(
  ridges: Grid<Bool>,
  places: Grid<Place>,
  zones: Size,
  seams: Seams? = none,
) -> List<F64?> {
  require places.width == ridges.width, places.height == ridges.height

  // A zone's width comes from all of its own readings, and from no other zone's.
  claim result.size == zones
  claim every zone in 0..zones {
    identical(result[zone], width_of_zone(ridges, places, seams, zone))
  }

  var readings = List.filled(zones, List<F64>())
  for y in 0..ridges.height {
    for x in 0..ridges.width {
      invariant every zone in 0..zones {
        identical(readings[zone][..], readings_before(x, y, ridges, places, seams, zone))
      }

      if ridges.at(x, y) and places.at(x, y) is :zone(zone) {
        if reading_at(ridges, places, seams, x, y) is some(distance) {
          readings[zone].push(distance)
        }
      }
    }
  }

  readings.map(each => mean_of_middle_half(each))
}

// The width that comes from measuring one zone by itself. No real list is longer than 2^48.
pub spec fn width_of_zone(
  ridges: Grid<Bool>,
  places: Grid<Place>,
  seams: Seams?,
  zone: Int,
) -> F64? {
  readings = readings_before(0, ridges.height, ridges, places, seams, zone)
  if readings.size <= 1 << 48 { mean_of_middle_half(readings) } else { none }
}

// The readings that start in a zone, from the top left of the picture up to pixel (x, y).
spec fn readings_before(
  x: Int,
  y: Int,
  ridges: Grid<Bool>,
  places: Grid<Place>,
  seams: Seams?,
  zone: Int,
) -> [F64] {
  decreases (y, x)

  if x == 0 and 0 < y <= ridges.height {
    return readings_before(ridges.width, y - 1, ridges, places, seams, zone)
  }

  if not (0 < x <= ridges.width and 0 <= y < ridges.height) { return [] }

  earlier = readings_before(x - 1, y, ridges, places, seams, zone)
  is_in_zone = places.get(x - 1, y) is some(:zone(number)) and number == zone
  if not (is_in_zone and ridges.at(x - 1, y)) { return earlier }

  distance = reading_at(ridges, places, seams, x - 1, y) else return earlier
  earlier + [distance]
}

// Says whether most of the ridges' area is in spots, given how many pixels wide the ridges are.
pub fn pattern(ridges: Grid<Bool>, width: F64) -> Pattern {
  var in_spots = 0, in_mazes = 0
  patches.each_patch(ridges, none, patch => {
    if not ridges.cells[patch[0]] { return }

    is_spot = F64(patch.size) <= largest_spot * pi / 4.0 * width * width
    if is_spot { in_spots += patch.size } else { in_mazes += patch.size }
  })

  if in_spots > in_mazes { :spots } else { :maze }
}

// The reading that starts at one of a ridge's pixels, if any does.
fn reading_at(ridges: Grid<Bool>, places: Grid<Place>, seams: Seams?, x: Int, y: Int) -> F64? {
  joined = seams else return distance_across(x, y, (column, row) => ridges.get(column, row))
  start = joined.locate(center_of(x, y))
  clear_of_seams = joined.depth(start) - sheet.widest_clearance
  distance_across(x, y, (column, row) => {
    if F64((column - x).abs() + (row - y).abs()) < clear_of_seams { return ridges.get(column, row) }

    joined_pixel(ridges, places, joined, Position { ..start, point: center_of(column, row) })
  })
}

// Whether there's a ridge at a point, which may be over a seam. The hairline has the color beside
// it.
fn joined_pixel(ridges: Grid<Bool>, places: Grid<Place>, seams: Seams, at: Position) -> Bool? {
  landing = seams.carry(at)
  (x, y) = square_at(landing.point)
  if try places.get(x, y) is not :outside { return ridges.get(x, y) }

  (column, row) = seams.square_near(landing, outline_clearance)
  ridges.get(column, row)
}

// Returns none if the pixel isn't on its ridge's edge, or the ridge runs off the picture, or is so
// thin that it has no inward direction. `is_ridge` is none off the picture.
fn distance_across(x: Int, y: Int, is_ridge: fn(Int, Int) -> Bool?) -> F64? {
  is_on_edge =
    [(-1, 0), (1, 0), (0, -1), (0, 1)].any(((dx, dy)) => is_ridge(x + dx, y + dy) == false)
  if not is_on_edge { return none }

  var pull_x = 0, pull_y = 0
  for dy in -facing_radius..=facing_radius {
    for dx in -facing_radius..=facing_radius {
      weight = facing_radius * facing_radius + 1 - dx * dx - dy * dy
      if weight > 0 and try is_ridge(x + dx, y + dy) {
        pull_x += weight * dx
        pull_y += weight * dy
      }
    }
  }

  if pull_x == 0 and pull_y == 0 { return none }

  pull = F64(pull_x * pull_x + pull_y * pull_y).sqrt()
  (inward_x, inward_y) = (F64(pull_x) / pull, F64(pull_y) / pull)
  inward = try distance_out(x, y, inward_x, inward_y, is_ridge)
  outward = try distance_out(x, y, -inward_x, -inward_y, is_ridge)
  inward + outward
}

// How far it is from a pixel's center to the end of the ridge, in the direction (dx, dy).
fn distance_out(x: Int, y: Int, dx: F64, dy: F64, is_ridge: fn(Int, Int) -> Bool?) -> F64? {
  var distance = 0.0, cover = 1.0
  loop {
    ahead = distance + caliper_step
    cover_ahead = try cover_at(F64(x) + dx * ahead, F64(y) + dy * ahead, is_ridge)
    if cover_ahead < 0.5 {
      return distance + caliper_step * (cover - 0.5) / (cover - cover_ahead)
    }

    (distance, cover) = (ahead, cover_ahead)
  }
}

// Blends the four pixels around a point, so that a slanted edge reads as a line and not as stairs.
fn cover_at(x: F64, y: F64, is_ridge: fn(Int, Int) -> Bool?) -> F64? {
  (left, top) = (try x.floor().to_int(), try y.floor().to_int())
  var cover = 0.0
  for row in top..=top + 1 {
    for column in left..=left + 1 {
      if try is_ridge(column, row) {
        cover += (1.0 - (x - F64(column)).abs()) * (1.0 - (y - F64(row)).abs())
      }
    }
  }

  cover
}

// Readings at a tip run along the ridge, and those at a fork run up a branch. This ignores both.
fn mean_of_middle_half(readings: [F64]) -> F64? {
  if readings.is_empty() { return none }

  quarter = readings.size / 4
  middle = readings.sorted_by(reading => reading)[quarter..readings.size - quarter]
  math.sum(middle) / F64(middle.size)
}

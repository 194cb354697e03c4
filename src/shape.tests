import math { pi }
import ./drawing { picture }
import ./figure

const millimeters = Frame { origin: vec2(0.0, 0.0), pitch: 1.0 }

fn painted(shape: Shape, side: Size) -> Grid<Bool> {
  var grid = Grid.filled(side, side, false)
  for span in shape.spans(millimeters, side, side) {
    for square in span.start..span.end { grid.cells[square] = true }
  }

  grid
}

fn has_area(shape: Shape, area: F64) -> Bool {
  (F64(painted(shape, 200).cells.count(square => square)) / area - 1.0).abs() < 0.01
}

test "a rectangle takes either pair of corners, and may hang off the grid" {
  expect painted(rectangle(vec2(9.0, 1.0), vec2(2.0, 3.0)), 4) == picture(".... ..## ..## ....")
}

test "round shapes have their areas" {
  center = vec2(100.0, 100.0)
  expect has_area(circle(center, 80.0), pi * 6400.0)
  expect has_area(ring(center, 40.0, 80.0), pi * 4800.0)
  expect has_area(fan(center, 40.0, 80.0, -60.0, 60.0), pi * 1600.0)
}

test "a fan's angles run clockwise from straight up" {
  expect painted(fan(vec2(2.0, 2.0), 0.0, 9.0, 0.0, 90.0), 4) == picture("..## ..## .... ....")
}

test "a curve passes through its points, and bulges between them" {
  points = [vec2(50.0, 50.0), vec2(150.0, 50.0), vec2(150.0, 150.0), vec2(50.0, 150.0)]
  expect points.all(point => curve(points).loops[0].has(point))
  expect curve(points).bounds() == (vec2(37.5, 37.5), vec2(162.5, 162.5))
}

type Tenths = Int where -20 <= it <= 140

// Counts the edges that a ray to the right crosses.
fn is_inside(corners: [Point], point: Point) -> Bool {
  var crossed = 0
  for i, a in corners {
    b = corners[(i + 1) % corners.size]
    is_on_the_left = ((b - a).cross(point - a) > 0.0) == (b.y > a.y)
    if (a.y > point.y) != (b.y > point.y) and is_on_the_left { crossed += 1 }
  }

  crossed % 2 == 1
}

test "a square that's painted and isn't on the edge is wholly inside" (
  first: [(Tenths, Tenths); 3],
  more: List<(Tenths, Tenths)>,
) {
  corners = (copy first[..] + more).map(((x, y)) => vec2(F64(x) / 10.0, F64(y) / 10.0))
  var grid = painted(polygon(corners), 12)
  polygon(corners).paint_edge(millimeters, 0.5, edit grid, (edit square) => { square = false })
  for i, is_painted in grid.cells {
    if not is_painted { continue }

    for dx in [0.01, 0.5, 0.99] {
      for dy in [0.01, 0.5, 0.99] {
        expect is_inside(corners, vec2(F64(i % 12) + dx, F64(i / 12) + dy))
      }
    }
  }
}

// From a millimeter to ten meters for each of a figure's units.
type PowerOfTen = Int where 0 <= it <= 4

test "round shapes of any size are drawn within 0.002 mm of the true ones" (
  corners: figure.Corners,
  radius: figure.Length,
  power: PowerOfTen,
) {
  unit = F64(10).powi(power)
  points = corners.map(((x, y)) => vec2(F64(x), F64(y)).scale(unit))
  (drawn_curve, drawn_circle) = (curve(points), circle(points[0], F64(radius) * unit))
  for from in 0..points.size {
    for t in [0.01, 0.137, 0.49, 0.781, 0.99] {
      expect distance_to(drawn_curve, figure.on_curve(points, from, t)) <= 0.002

      ray = vec2((F64(from) + t).cos(), (F64(from) + t).sin())
      expect distance_to(drawn_circle, points[0] + ray.scale(F64(radius) * unit)) <= 0.002
    }
  }
}

fn distance_to(shape: Shape, point: Point) -> F64 {
  var nearest = F64.infinity()
  shape.each_edge(((a, b)) => { nearest = min(nearest, figure.distance_to_edge(a, b, point)) })
  nearest
}

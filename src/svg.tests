import vectors { vec2 }
import ./drawing { picture }
import ./shape { Frame }
import ./sheet { Place }
import ./stencil { cut }

test "the file has its true size, and only black and white" {
  expect stencil(picture("..... .###. ....."), 200) == """
    <svg xmlns='http://www.w3.org/2000/svg' width='1mm' height='0.6mm' viewBox='0 0 10 6'>
    <rect width='10' height='6' fill='white'/>
    <path fill='black' fill-rule='evenodd' d='
    M3 2l 4 0 1 1 -1 1 -4 0 -1 -1z
    '/>
    </svg>

    """
}

test "filling the loops gives the picture back" (cells: [Bool; 42]) {
  ridges = Grid { width: 7, height: 6, cells }
  var filled = Grid.filled(7, 6, false)
  each_loop(ridges, corners => {
    outline = shape.polygon(corners.map(((x, y)) => vec2(F64(x), F64(y))))
    for span in outline.spans(Frame { origin: vec2(0.0, 0.0), pitch: 2.0 }, 7, 6) {
      for square in span.start..span.end { filled.cells[square] = not filled.cells[square] }
    }
  })

  expect filled == ridges
}

// In pixels. It's negative for a loop around white.
fn area(corners: [Corner]) -> F64 {
  var doubled = 0
  for i, a in corners {
    b = corners[(i + 1) % corners.size]
    doubled += a.0 * b.1 - b.0 * a.1
  }

  F64(doubled) / 8.0
}

test "a patch loses just half a pixel of its area to the cut corners" {
  (rows, pixels) = each(("#", 1), ("## #.", 3), ("#.# ### .#.", 6))
  var total = 0.0
  each_loop(picture(rows), corners => { total += area(corners) })
  expect total == F64(pixels) - 0.5
}

type PatchSize = Int where 1 <= it <= 12

test "no loop of either color is smaller than the stencil's least patch, less half a pixel" (
  cells: [Bool; 64],
  smallest_patch: PatchSize,
) {
  // A real stencil has a white margin.
  places = Grid.filled_by(10, 10, (x, y) => {
    if 0 < x < 9 and 0 < y < 9 { Place.zone(0) } else { Place.outside }
  })

  grown = Grid.filled_by(10, 10, (x, y) => cells[y % 8 * 8 + x % 8])
  each_loop(cut(grown, places, smallest_patch).ridges, corners => {
    expect area(corners).abs() >= F64(smallest_patch) - 0.5
  })
}

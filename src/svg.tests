import vectors { vec2 }
import ./drawing { picture }
import ./shape { Frame }

test "the file has its true size, and only black and white" {
  expect stencil(picture("..... .###. ....."), 200) == """
    <svg xmlns='http://www.w3.org/2000/svg' width='1mm' height='0.6mm' viewBox='0 0 10 6'>
    <rect width='10' height='6' fill='white'/>
    <path fill='black' fill-rule='evenodd' d='
    M3 2l 4 0 1 1 -1 1 -4 0 -1 -1z
    '/>
    </svg>

    """
}

test "filling the loops gives the picture back" (cells: [Bool; 42]) {
  ridges = Grid { width: 7, height: 6, cells }
  var filled = Grid.filled(7, 6, false)
  each_loop(ridges, corners => {
    outline = shape.polygon(corners.map(((x, y)) => vec2(F64(x), F64(y))))
    for span in outline.spans(Frame { origin: vec2(0.0, 0.0), pitch: 2.0 }, 7, 6) {
      for square in span.start..span.end { filled.cells[square] = not filled.cells[square] }
    }
  })

  expect filled == ridges
}

test "a patch loses just half a pixel of its area to the cut corners" {
  (rows, pixels) = each(("#", 1), ("## #.", 3), ("#.# ### .#.", 6))
  var doubled_area = 0
  each_loop(picture(rows), corners => {
    for i, a in corners {
      b = corners[(i + 1) % corners.size]
      doubled_area += a.0 * b.1 - b.0 * a.1
    }
  })

  expect F64(doubled_area) / 8.0 == F64(pixels) - 0.5
}

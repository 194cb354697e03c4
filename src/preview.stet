// Shades the stencil as a carved and glazed slab, lit from the top left.
import vectors { vec3 }
import ./grid { Grid }
import ./ppm
import ./sheet { Place }

type Vec3 = vectors.Vec3<F64>

// Colors are amounts of red, green and blue light. The glaze pools in the grooves, and runs thin
// over the pale clay of the ridges.
const table_color = vec3(0.16, 0.14, 0.125)
const glaze_color = vec3(0.03, 0.25, 0.28)
const clay_color = vec3(0.92, 0.8, 0.6)

const toward_light = vec3(-0.48, -0.6, 0.64)
const glint_direction = vec3(-0.265, -0.331, 0.906)  // Halfway between the light and the eye.

// Returns a PPM picture. `ridge_pixels` is the width of the narrowest ridges, which sets how deep
// the carving is.
pub fn draw(ridges: Grid<Bool>, places: Grid<Place>, ridge_pixels: Size) -> List<u8> {
  slab = soften(places.map(place => place is not :outside), ridge_pixels / 10)
  shoulders = soften(ridges, ridge_pixels / 10)
  swell = soften(ridges, ridge_pixels / 4)
  (depth, shadow_length) = (0.3 * F64(ridge_pixels), ridge_pixels / 6)
  ppm.in_color(ridges.width, ridges.height, (x, y) => {
    slope =
      slope_at(slab, x, y) + slope_at(shoulders, x, y).scale(0.6) + slope_at(swell, x, y).scale(1.4)
    normal = (vec3(0.0, 0.0, 1.0) - slope.scale(depth)).normalize_or_zero()

    // A point is in shadow if the ground toward the light is higher.
    (from_x, from_y) = (x - shadow_length, y - shadow_length)
    rise = sample(slab, from_x, from_y)
      + sample(shoulders, from_x, from_y)
      - sample(slab, x, y)
      - sample(shoulders, x, y)
    sun = 1.0 - 0.75 * rise.clamp(0.0, 1.0)

    // Less of the room's light reaches the foot of a ridge.
    room = 0.36 * (1.0 - 1.3 * max(sample(swell, x, y) - sample(shoulders, x, y), 0.0))
    light = room + 0.8 * sun * max(normal.dot(toward_light), 0.0)
    if places.at(x, y) is :outside { return to_bytes(table_color.scale(light)) }

    color = glaze_color.mix(clay_color, ease((sample(shoulders, x, y) - 0.3) / 0.45))
    glint = 0.3 * sun * max(normal.dot(glint_direction), 0.0).powi(60)
    to_bytes(color.scale(light) + vec3(glint, glint, glint))
  })
}

fn ease(amount: F64) -> F64 {
  t = amount.clamp(0.0, 1.0)
  t * t * (3.0 - 2.0 * t)
}

// A square root is near enough to a screen's gamma. Highlights clip to white.
fn to_bytes(color: Vec3) -> [u8; 3] { [to_byte(color.x), to_byte(color.y), to_byte(color.z)] }

fn to_byte(light: F64) -> u8 { u8((256.0 * light.sqrt()).to_int_clamped(0, 255)) }

// Beyond the picture, the table is flat.
fn sample(heights: Grid<F32>, x: Int, y: Int) -> F64 { heights.get(x, y) else 0.0 }

fn slope_at(heights: Grid<F32>, x: Int, y: Int) -> Vec3 {
  across = sample(heights, x + 1, y) - sample(heights, x - 1, y)
  down = sample(heights, x, y + 1) - sample(heights, x, y - 1)
  vec3(across / 2.0, down / 2.0, 0.0)
}

// Returns heights from 0 to 1 with rounded edges. Three box blurs come close to a Gaussian one.
fn soften(picture: Grid<Bool>, radius: Size) -> Grid<F32> {
  var heights = picture.map(is_high => F32(Int(is_high)))
  for _ in 0..2 {
    for _ in 0..3 { blur_rows(edit heights, radius) }
    heights = Grid.filled_by(heights.height, heights.width, (x, y) => heights.at(y, x))
  }

  heights
}

fn blur_rows(edit heights: Grid<F32>, radius: Size) {
  heights.cells.parallel_chunks(heights.width, (_, edit row) => {
    var totals: List<F64> = [0.0]
    for x, height in row { totals.push(totals[x] + height) }
    for x in 0..row.size {
      total = totals[min(x + radius + 1, row.size)] - totals[max(x - radius, 0)]
      row[x] = F32(total / F64(2 * radius + 1))
    }
  })
}

// A zone that's split into parts, as it's laid out. test/parts.py compares the saved pictures.
import ./figure
import ./samples { ArcRadius, Tenths, lines_in_square }

type Share = Int where 1 <= it <= 99

// Each has an outer edge in the square from 0,0 to 20,20, and is cut `share` percent of the way
// along.
type Split =
  | circle_into_fans(radius: ArcRadius, sweep: figure.Sweep)
  | fan_by_angle(radius: ArcRadius, is_hollow: Bool)
  | fan_by_radius
  | triangle(overhang: Tenths)

// The angle of a cut through an arc whose top is at 10,10. Both parts show, since a hidden one
// mustn't change how the other is drawn.
fn cut_in_square(radius: ArcRadius, share: Share) -> F64 { 10.0 * F64(share - 50) / F64(radius) }

// Returns the whole shape, and its two parts.
fn Split.shapes(self, share: Share) -> [Text; 3] {
  match self {
    :circle_into_fans(radius, sweep) => {
      (center, cut) = ("10,{10 + radius}", cut_in_square(radius, share))
      (fan, other) = ("fan {center} 0 {radius}", cut + 90.3 + F64(sweep) / 2.0)
      ["circle {center} {radius}", "{fan} {cut} {other}", "{fan} {other - 360.0} {cut}"]
    }
    :fan_by_angle(radius, is_hollow) => {
      radii = if is_hollow { "{radius} {radius + 30}" } else { "{radius - 10} {radius}" }
      (fan, cut) = ("fan 10,{10 + radius} {radii}", cut_in_square(radius, share))
      ["{fan} -140 171", "{fan} -140 {cut}", "{fan} {cut} 171"]
    }
    :fan_by_radius => {
      cut = 1.0 + F64(share) / 4.0
      ["fan 0,0 1 40 80 135", "fan 0,0 1 {cut} 80 135", "fan 0,0 {cut} 40 80 135"]
    }
    :triangle(overhang) => {
      (low, high, cut) = (-F64(overhang) / 10.0, 20.0 + F64(overhang) / 10.0, F64(share) / 5.0)
      [
        "polygon {low},{low} {high},{low} {high},{high}",
        "polygon {low},{low} {high},{low} {cut},{cut}",
        "polygon {cut},{cut} {high},{low} {high},{high}",
      ]
    }
  }
}

test "a zone's parts cover just the pixels and cells that it does" (
  split: Split,
  share: Share,
  is_swapped: Bool,
) {
  set_time_limit(120s)
  [whole, start, end] = split.shapes(share)
  (first, second) = if is_swapped { (end, start) } else { (start, end) }
  tile = "outline rectangle 0,0 20,20\nridge 4\nmaze everywhere\n"
  is_same = lines_in_square("{tile}spots {whole}").map(line => line > 3)
    == lines_in_square("{tile}spots {first}\nspots {second}").map(line => line > 3)
  expect is_same
}

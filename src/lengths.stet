// Widths and sizes are whole thousandths of a millimeter, so that they compare exactly. Shapes and
// whatever a person reads or writes are in millimeters.

pub type Microns = Int where 0 <= it <= 1_000_000_000_000

const microns_per_millimeter = 1000.0

// Converts a length that's counted in units of `unit` microns, such as pixels.
pub fn microns(length: F64, unit: F64) -> Microns {
  (length * unit).round().to_int(0, 1_000_000_000_000) else panic("a ridge fits on its sheet")
}

pub fn from_millimeters(length: F64) -> Microns { microns(length, microns_per_millimeter) }

pub fn millimeters(length: Microns) -> F64 { F64(length) / microns_per_millimeter }

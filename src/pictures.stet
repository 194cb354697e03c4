// Saves the three pictures of a piece in a folder.
import io

pub const names = ["stencil.ppm", "stencil.svg", "preview.ppm"]

pub fn save(folder: Path, stencil_ppm: [u8], stencil_svg: [u8], preview_ppm: [u8]) {
  io.save("{folder}/stencil.ppm", stencil_ppm)
  io.save("{folder}/stencil.svg", stencil_svg)
  io.save("{folder}/preview.ppm", preview_ppm)
}

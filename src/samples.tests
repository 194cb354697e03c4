// The settings and sheets that several modules' tests start from. The program itself lays these
// out, so they're inputs, and nothing to compare it with.
import ./chemistry { Chemistry }
import ./design
import ./grid { Grid }
import ./joined { Outline }
import ./sheet { Sheet }

// Trials choose this for a maze whose ridges are six cells wide.
pub const maze = Chemistry {
  pattern: :maze,
  feed: 0.042,
  kill: 0.0615,
  spread: 0.64,
  wall_food: 1.0,
}

pub fn sheet_of(text: Str) -> Sheet { sheet.lay_out(design.parse(text)) }

// A maze all over a joined piece. Its ridges are 4 mm, so a pixel is 0.2 mm and a cell 0.666 mm.
pub fn joined_maze(outline: Outline) -> Sheet {
  sheet_of("{outline.lines()}maze everywhere ridge 4")
}

// Sizes for shapes that meet, or are split, in the square from 0,0 to 20,20.
pub type Tenths = Int where 0 <= it <= 100
pub type ArcRadius = Int where 12 <= it <= 400

// The line of the zone that each pixel and cell of that square is in, or 0 if nothing grows there.
// The outline starts at 0,0, and the narrowest ridge is 4 mm.
pub fn lines_in_square(text: Str) -> List<Int> {
  wanted = design.parse(text)
  laid_out = sheet.lay_out(wanted)
  line_of = wanted.wishes().map(((line, _)) => line)
  pixels = Grid.filled_by(98, 98, (x, y) => laid_out.places.at(x + 21, y + 21).zone_number())
  cells = Grid.filled_by(30, 30, (x, y) => laid_out.plan.at(x + 6, y + 6))
  (pixels.cells + cells.cells).map(zone => zone.map(number => line_of[number]) else 0)
}

// The settings and sheets that several modules' tests start from. The program itself lays these
// out, so they're inputs, and nothing to compare it with.
import ./chemistry { Chemistry }
import ./design
import ./joined { Outline }
import ./sheet { Sheet }

// Trials choose this for a maze whose ridges are six cells wide.
pub const maze = Chemistry {
  pattern: :maze,
  feed: 0.042,
  kill: 0.0615,
  spread: 0.64,
  wall_food: 1.0,
}

pub fn sheet_of(text: Str) -> Sheet { sheet.lay_out(design.parse(text)) }

// A maze all over a joined piece. Its ridges are 4 mm, so a pixel is 0.2 mm and a cell 0.666 mm.
pub fn joined_maze(outline: Outline) -> Sheet {
  sheet_of("{outline.lines()}maze everywhere ridge 4")
}

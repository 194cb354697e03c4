// Helpers that let tests write small pictures as text.
import ./grid { Grid }

// Reads rows such as "#. .#", in which # is true.
pub fn picture(rows: Str) -> Grid<Bool> {
  lines = rows.words().list()
  Grid.filled_by(lines[0].size, lines.size, (x, y) => lines[y][x] == '#')
}

// How much food and coral each cell of a dish has.
import ./floor { Stitch }
import ./grid { Grid }

// Each row of food is followed by the same row of coral, so that a band of rows is one slice.
pub data Amounts { width: Size, values: List<F32> }

// Coral below this is gone. Left to fade, it would reach subnormal floats, which are very slow.
const trace_of_coral: F32 = 1e-9

pub inline fn without_trace(coral: F32) -> F32 {
  if coral < trace_of_coral { 0.0 } else { coral }
}

// Every cell is full of food, and has no coral.
pub fn Amounts.unsown(width: Size, height: Size) -> Amounts {
  rows = List.filled(width, F32(1)) + List.filled(width, F32(0))
  var values = List<F32>()
  for _ in 0..height { values.extend(rows) }
  Amounts { width, values }
}

pub fn Amounts.height(self) -> Size { @values.size / (2 * @width) }

pub fn Amounts.coral_at(self, cell: Size) -> F32 { @values[@coral_index(cell)] }

pub fn Amounts.coral(self) -> Grid<F32> {
  Grid.filled_by(@width, @height(), (x, y) => @coral_at(y * @width + x))
}

pub fn Amounts.set_food(edit self, cell: Size, food: F32) { @values[@food_index(cell)] = food }

pub fn Amounts.set_coral(edit self, cell: Size, coral: F32) { @values[@coral_index(cell)] = coral }

fn Amounts.food_index(self, cell: Size) -> Int { cell + cell / @width * @width }

fn Amounts.coral_index(self, cell: Size) -> Int { @food_index(cell) + @width }

// Gives each cell of the fringe the amounts on the other side of its seam. A stitch near the seam
// reads the fringe too, which has taken the step like any other cell, and so isn't a step behind.
pub fn Amounts.sew(edit self, fringe: [Stitch]) {
  sewn = fringe.map(stitch => {
    corner = @food_index(stitch.corner)
    (@weighted_sum(stitch, corner), @weighted_sum(stitch, corner + @width))
  })

  for i, (food, coral) in sewn {
    at = @food_index(fringe[i].cell)
    @values[at] = food
    @values[at + @width] = without_trace(coral)
  }
}

// `corner` is the index of the food or the coral at the stitch's corner.
fn Amounts.weighted_sum(self, stitch: Stitch, corner: Int) -> F32 {
  var total: F32 = 0.0
  for y, weight in stitch.down {
    (row, across) = (@values[corner + 2 * y * @width..][..4], stitch.across)
    total += weight
      * (across[0] * row[0] + across[1] * row[1] + across[2] * row[2] + across[3] * row[3])
  }

  total
}

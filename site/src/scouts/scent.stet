// The scouts' sense of how far the cracker is from home. It's the length of a route through a
// coarse grid of poses, so it knows that the cracker has to be turned to fit a gap.
//
// Its distances must never change, since the answers of trails.stet depend on them.
import ../kitchens/plans
import ../rules/geometry { Pose, full_turn, pixel }
import ../rules/kitchen { Kitchen }

const spacing = 8 * pixel
const columns = plans.width * pixel / spacing + 2
const rows = plans.height * pixel / spacing + 2

// The cracker fills the same space after half a turn, so the slants only cover that much.
const slants = 12
const slant_angle = full_turn / 2 / slants

// The distance of a pose from which the grid has no route.
pub const lost = 1_000_000

pub data Cell { column: Int, row: Int, slant: Int }

pub type Scent { distances: List<Int> }

// The scent spreads out from the nest, one cell at a time.
pub fn Scent.new(kitchen: Kitchen) -> Scent {
  var distances = List.filled(columns * rows * slants, lost)
  var is_tried = List.filled(distances.size, false)
  var waiting = Deque<(Cell, Int)>()
  for cell in sources(kitchen) { waiting.push_back((cell, 0)) }
  while waiting.pop_front() is some((cell, distance)) {
    if not cell.is_on_grid() or is_tried[cell.index()] { continue }
    is_tried[cell.index()] = true
    if not kitchen.has_room_for(cell.pose()) { continue }
    distances[cell.index()] = distance
    for next in cell.neighbors() { waiting.push_back((next, distance + spacing)) }
  }

  Scent { distances }
}

// The middle of the nest. A home-made nest may be tucked in where the cracker can't get that far,
// and then any part of the hole will do.
fn sources(kitchen: Kitchen) -> List<Cell> {
  middle = cell_of(Pose.at(kitchen.nest.x, kitchen.nest.y))
  var cells = List.filled_by(slants, slant => Cell { ..middle, slant })
  if cells.any(it => kitchen.has_room_for(it.pose())) { return cells }

  reach = kitchen.nest.radius * pixel / spacing + 1
  for column in middle.column - reach..=middle.column + reach {
    for row in middle.row - reach..=middle.row + reach {
      for slant in 0..slants { cells.push(Cell { column, row, slant }) }
    }
  }

  cells.filter(it => kitchen.is_home(it.pose()))
}

// A pose that's against a wall may be nearest to a cell that has no room, so this tries all eight
// cells around it.
pub fn Scent.distance(self, pose: Pose) -> Int {
  first = cell_of(pose)
  var least = lost
  for corner in 0..8 {
    cell = Cell {
      column: first.column + corner % 2,
      row: first.row + corner / 2 % 2,
      slant: (first.slant + corner / 4) % slants,
    }

    if not cell.is_on_grid() { continue }
    offset = (cell.column * spacing - pose.x).abs() + (cell.row * spacing - pose.y).abs()
    least = min(least, @distances[cell.index()] + offset)
  }

  least
}

pub fn cell_of(pose: Pose) -> Cell {
  Cell { column: pose.x / spacing, row: pose.y / spacing, slant: pose.angle / slant_angle % slants }
}

fn Cell.is_on_grid(self) -> Bool { 0 <= @column < columns and 0 <= @row < rows }

fn Cell.index(self) -> Int { (@row * columns + @column) * slants + @slant }

fn Cell.pose(self) -> Pose {
  Pose { x: i32(@column * spacing), y: i32(@row * spacing), angle: @slant * slant_angle }
}

fn Cell.neighbors(self) -> List<Cell> {
  [
    Cell { ..self, column: @column + 1 },
    Cell { ..self, column: @column - 1 },
    Cell { ..self, row: @row + 1 },
    Cell { ..self, row: @row - 1 },
    Cell { ..self, slant: (@slant + 1) % slants },
    Cell { ..self, slant: (@slant + slants - 1) % slants },
  ]
}

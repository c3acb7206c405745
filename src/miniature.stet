// A split group and a few kept ones, with the fields that they can't tell apart merged into cells.
// The groups can stay whole together just if their cells can, and there are far fewer of those.
import ./layout { Run }

pub type Cell = u32

pub type Miniature {
  // For each cell, the position of one of its fields.
  pub readonly positions: List<u32>,

  pub readonly split_cells: List<Cell>,

  // Each kept group's cells are a slice of `all_cells`, from one index up to another.
  all_cells: List<Cell>,
  kept_bounds: List<(Cell, Cell)>,
}

// The ends of the kept runs cut the record into segments. Each segment has up to two cells, one for
// its fields in the split group and one for its others.
pub fn Miniature.new(position_count: Int, split: [Run], kept: [Run]) -> Miniature {
  var cuts: List<u32> = [0, u32(position_count)]
  for run in kept { cuts.extend([run.first, run.last + 1]) }
  cuts.sort()
  cuts.dedup()

  var positions = List<u32>(), split_cells = List<Cell>(), cells_before: List<Cell> = [0]
  for segment in 1..cuts.size {
    (inside, outside) = first_inside_and_outside(split, cuts[segment - 1])
    if inside is some(position) and position < cuts[segment] {
      split_cells.push(Cell(positions.size))
      positions.push(position)
    }

    if outside < cuts[segment] { positions.push(outside) }
    cells_before.push(Cell(positions.size))
  }

  kept_bounds = kept.map(
    run => (
      cells_before[cuts.partition_point(cut => cut < run.first)],
      cells_before[cuts.partition_point(cut => cut <= run.last)],
    )
  )
  all_cells = List.filled_by(positions.size, cell => Cell(cell))
  Miniature { positions, split_cells, all_cells, kept_bounds }
}

// Returns the first position from `start` on that's in one of the runs, and the first that isn't.
fn first_inside_and_outside(runs: [Run], start: u32) -> (u32?, u32) {
  run = runs.get(runs.partition_point(each_run => each_run.last < start)) else return (none, start)
  if run.first > start { (run.first, start) } else { (start, run.last + 1) }
}

pub fn Miniature.kept_cells(self, index: Int) -> [Cell] {
  (from, to) = @kept_bounds[index]
  @all_cells[from..to]
}

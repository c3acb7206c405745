// Finds the three fields and their ties that show why a conflicting set can't be whole. By Tucker's
// theorem they always exist, and are known as an asteroidal triple.
import ./conflict { Conflict, Link, Tie }
import ./layout { Layout, Run }
import ./miniature { Cell, Miniature }
import ./overlaps { Overlaps }
import ./record { FieldId, Rank }

// The groups of a conflicting set, which are numbered from 0, and their cells.
type Web {
  ranks: List<Rank>,
  cells_of: List<[Cell]>,

  // By cell.
  groups_of: List<List<Int>>,
  fields: List<FieldId>,
}

pub fn find_evidence(
  layout: Layout,
  overlaps: Overlaps,
  split: Rank,
  runs: [Run],
  rivals: [Rank],
) -> Conflict {
  miniature = Miniature(layout.order.size, runs, rivals.map(rival => overlaps.run(rival)))
  var cells_of = List.filled_by(rivals.size, index => miniature.kept_cells(index))
  cells_of.push(miniature.split_cells)

  var groups_of = List.filled(miniature.positions.size, List<Int>())
  for group, cells in cells_of {
    for cell in cells { groups_of[cell].push(group) }
  }

  fields = miniature.positions.map(position => layout.order[position])
  web = Web { ranks: rivals.list() + [split], cells_of, groups_of, fields }
  Conflict { split, rivals, ties: web.find_ties() }
}

// This can try every three cells, but it starts with those that are in the fewest groups. When the
// set has no group to spare, three of the first few will do, however large it is.
fn Web.find_ties(self) -> [Tie; 3] {
  var cells = List.filled_by(@fields.size, cell => Cell(cell))
  cells.retain(cell => not @groups_of[cell].is_empty())
  cells.sort_by(cell => (@groups_of[cell].size, @fields[cell]))

  for c in 2..cells.size {
    for b in 1..c {
      for a in 0..b {
        if @ties_of(cells[a], cells[b], cells[c]) is some(ties) { return ties }
      }
    }
  }

  panic("groups that have no order have an asteroidal triple")
}

fn Web.ties_of(self, a: Cell, b: Cell, c: Cell) -> [Tie; 3]? {
  [try @tie(a, b, avoided: c), try @tie(b, c, avoided: a), try @tie(c, a, avoided: b)]
}

// How a search reached a cell.
type Step { group: Int, next: Cell }

// Returns a shortest tie. It searches backward from `to`, so that the steps lead forward.
fn Web.tie(self, from: Cell, to: Cell, avoided: Cell) -> Tie? {
  var is_closed = List.filled(@ranks.size, false)
  for group in @groups_of[avoided] { is_closed[group] = true }

  var steps: List<Step?> = List.filled(@fields.size, none), queue: List<Cell> = [to], done = 0
  while steps[from] is none {
    next = try queue.get(done)
    done += 1
    for group in @groups_of[next] {
      if replace(edit is_closed[group], true) { continue }
      for cell in @cells_of[group] {
        if cell == to or steps[cell] is not none { continue }
        steps[cell] = Step { group, next }
        queue.push(cell)
      }
    }
  }

  var links = List<Link>(), reached = from
  while steps[reached] is some(step) {
    links.push(Link { group: @ranks[step.group], field: @fields[step.next] })
    reached = step.next
  }

  Tie { from: @fields[from], to: @fields[to], avoided: @fields[avoided], links }
}

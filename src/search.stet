// Decides which searches put a node's children in order, when, and on what share of the budget.
//
// A record has one budget of states. The nodes share it by their numbers of children, and a node
// divides its share among the offsets at which it could start, in up to `most_starts` equal parts.
// Then, for each start:
//
// 1. A chain has only two orders, so both are tried. That's always certain, and spends nothing.
// 2. A free node is packed by packing.stet, which makes a greedy order and improves on it. If the
//    result isn't certain, it does so again with its other strategy. Each gets the start's share.
// 3. If it still isn't certain, the node has just one start, and there's enough padding to save a
//    whole multiple of the alignment, gaps.stet fills the gaps. It gets a quarter as much.
import ./gaps { fill_gaps }
import ./packing { Packer, Packing, Part, shape_in_row }
import ./record { Alignment }
import ./tree { Kind, NodeId }

const states_per_record = 1 << 20

// Filling gaps gets one try for this many states. That's enough for 60 fields before a page.
const states_per_try = 4

// How many arrangements a node gets before it has to skip some starts. The most is enough for any
// alignment up to a cache line, and only records of thousands of fields get fewer.
const most_starts = 64
const fewest_starts = 8

// What each node of a record may spend.
pub type Budget { states_per_child: Int, exact_starts: Int }

pub fn Budget.new(field_count: Int) -> Budget {
  states_per_child = states_per_record / field_count
  Budget {
    states_per_child,
    exact_starts: (states_per_child / 2).clamp(fewest_starts, most_starts),
  }
}

// Returns the least distance to a node's next start, once it has this many arrangements.
pub fn Budget.start_step(self, arranged_count: Int, align: Alignment) -> Int {
  if arranged_count < @exact_starts { 1 } else { align / @exact_starts }
}

// The searches of one node. The parts are indexed by node, and a chain has no packer.
pub type Search {
  parts: [Part],
  children: [NodeId],
  packer: Packer?,
  has_one_start: Bool,
  states_per_start: Int,
}

pub fn Search.new(
  parts: [Part],
  kind: Kind,
  children: [NodeId],
  start_count: Int,
  budget: Budget,
) -> Search {
  Search {
    parts,
    children,
    packer: if kind is :free { some(Packer(parts, children)) } else { none },
    has_one_start: start_count == 1,
    states_per_start: budget.states_per_child * children.size / min(start_count, most_starts),
  }
}

pub fn Search.order_from(self, start: Int) -> Packing {
  packer = @packer else return Packing { order: @better_direction(start), is_best: true }
  var packing = packer.pack(start, @states_per_start)
  if not packing.is_best
      and @has_one_start
      and @with_gaps_filled(packing.order, start) is some(order) {
    packing.order = order
  }

  packing
}

fn Search.better_direction(self, start: Int) -> List<NodeId> {
  reversed = @children.reversed()
  if @end(reversed, start) < @end(@children, start) { reversed } else { @children.list() }
}

// Returns none unless it saves a whole multiple of the alignment, since sizes go up by those.
fn Search.with_gaps_filled(self, order: [NodeId], start: Int) -> List<NodeId>? {
  shape = shape_in_row(@parts, order, start)
  goal = shape.end(start).round_up(shape.align) - shape.align
  if start + order.sum(node => @parts[node].length) > goal { return none }

  filled = fill_gaps(@parts, order, start, @states_per_start / states_per_try)
  if @end(filled, start) <= goal { filled } else { none }
}

fn Search.end(self, order: [NodeId], start: Int) -> Int {
  shape_in_row(@parts, order, start).end(start)
}

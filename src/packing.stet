// Orders parts that may come in any order, so that the last one ends as soon as possible.
import ./record { Alignment }
import ./shape { Shape, empty_shape }

// A greedy step compares at most this many piles of each alignment.
const piles_compared = 32

// A search can use this many states, whatever its budget. It's enough for any six parts.
const min_states = 64

// Roughly how far each stretch starts after the last, for sharing out the budget.
const parts_per_stretch = 8

// One or more fields that stay together, and the shapes of the best ways to arrange them.
pub type Part { pub readonly shapes: List<Shape>, pub readonly length: Int }

pub fn Part.new(take shapes: List<Shape>) -> Part {
  length = shapes.map(shape => shape.length()).min() else panic("a part has a shape")
  Part { shapes, length }
}

pub fn Part.align(self) -> Alignment { @shapes[0].align }

// Returns the index of the shape that ends soonest.
pub fn Part.best_shape(self, start: Int) -> Int {
  @shapes.find_min_by(shape => shape.end(start)) else panic("a part has a shape")
}

pub fn Part.end(self, start: Int) -> Int { @shapes[@best_shape(start)].end(start) }

// The padding that it has from this start, beyond the least that it can have.
pub fn Part.waste(self, start: Int) -> Int { @end(start) - start - @length }

// Returns the shape of `parts[id]` for each id in turn, when each is arranged to suit where it
// falls.
pub fn shape_in_row(parts: [Part], ids: [u32], start: Int) -> Shape {
  var shape = empty_shape
  for id in ids {
    part = parts[id]
    shape = shape.then(part.shapes[part.best_shape(shape.end(start))])
  }

  shape
}

// Parts that can stand in for each other, since they differ only by multiples of every alignment.
type Pile { part: Part, ids: List<u32> }

pub type Packer {
  // By descending alignment.
  piles: List<Pile>,
  align: Alignment,
}

// Prepares to order `parts[id]` for each id.
pub fn Packer.new(parts: [Part], ids: [u32]) -> Packer {
  align = ids.map(id => parts[id].align()).max() else panic("there's a part to pack")
  var piles = List<Pile>()
  for shapes, alike in ids.group_by(id => without_multiples(parts[id].shapes, align)) {
    piles.push(Pile { part: Part(shapes), ids: alike })
  }

  piles.sort_by(pile => -pile.part.align())
  Packer { piles, align }
}

// Shortens all the shapes by the same multiple of `align`, which doesn't affect any padding.
fn without_multiples(shapes: [Shape], align: Alignment) -> List<Shape> {
  shortest = shapes.map(shape => shape.tail).min() else panic("a part has a shape")
  shapes.map(shape => Shape { ..shape, tail: shape.tail - (shortest - shortest % align) })
}

// The ids in order, and whether it's certain that no other order ends sooner.
pub data Packing { order: List<u32>, is_best: Bool }

// How a greedy step chooses a part. Neither way is always the better.
type Strategy =
  | least_padding    // This suits a record that has plenty of loosely aligned parts.
  | favor_strictest  // This makes those last, by not running past a place for a stricter part.

// Packs greedily in each way, and improves on each with a search of about `budget` states. A few
// parts, or many of a few kinds, get the best of all orders.
pub fn Packer.pack(self, start: Int, budget: Int) -> Packing {
  var sequence = List<Int>(), is_best = false
  for strategy in Strategy.all {
    var tried = @pack_greedily(start, strategy)
    is_best = @is_tight(tried, start) or @improve(edit tried, start, budget)
    if sequence.is_empty() or @end(tried, start) < @end(sequence, start) { sequence = tried }
    if is_best { break }
  }

  var used = List.filled(@piles.size, 0)
  order = sequence.map(pile => {
    used[pile] += 1
    @piles[pile].ids[used[pile] - 1]
  })

  Packing { order, is_best }
}

fn Packer.end(self, sequence: [Int], start: Int) -> Int {
  var end = start
  for pile in sequence { end = @piles[pile].part.end(end) }
  end
}

// Whether the only padding is what every order has: the least before the first part, and the least
// inside each.
fn Packer.is_tight(self, sequence: [Int], start: Int) -> Bool {
  var least_first_gap = Int.max_value(), length = 0
  for pile in sequence {
    part = @piles[pile].part
    least_first_gap = min(least_first_gap, part.waste(start))
    length += part.length
  }

  @end(sequence, start) == start + least_first_gap + length
}

// Returns the pile to draw from at each step.
fn Packer.pack_greedily(self, start: Int, strategy: Strategy) -> List<Int> {
  var left = @piles.map(pile => pile.ids.size)

  // Each shelf has the piles of one alignment that aren't used up.
  var shelves = List<List<Int>>()
  for index, pile in @piles {
    if index == 0 or pile.part.align() != @piles[index - 1].part.align() { shelves.push([]) }
    shelves[shelves.size - 1].push(index)
  }

  var sequence = List<Int>(), offset = start
  loop {
    next = match strategy {
      :least_padding => @next_with_least_padding(shelves, offset)
      :favor_strictest => @next_favoring_strictest(shelves, offset)
    }

    (shelf, at) = next else return sequence
    pile = shelves[shelf][at]
    sequence.push(pile)
    offset = @piles[pile].part.end(offset)
    left[pile] -= 1
    if left[pile] == 0 { _ = shelves[shelf].swap_remove(at) }
  }
}

// Returns a shelf and a place on it. It prefers the least padding, then the largest alignment,
// which saves the easier parts for filling gaps, and then the end that suits the most alignments.
fn Packer.next_with_least_padding(self, shelves: [List<Int>], offset: Int) -> (Int, Int)? {
  var best: (Int, Int)? = none, best_cost = (Int.max_value(), 0, 0)
  for shelf, piles in shelves {
    for at, pile in piles.first_items(piles_compared) {
      part = @piles[pile].part
      end = part.end(offset)
      cost = (end - offset - part.length, shelf, -(end | @align).trailing_zeros())
      if cost < best_cost { (best, best_cost) = (some((shelf, at)), cost) }
    }

    if best_cost.0 == 0 { break }
  }

  best
}

// Returns the part that most narrows the gap before one of the most strictly aligned parts, or that
// one itself if nothing would. A part may be longer than the gap that it narrows, since whole
// multiples of the alignment don't count.
fn Packer.next_favoring_strictest(self, shelves: [List<Int>], offset: Int) -> (Int, Int)? {
  top = try shelves.find_where(piles => not piles.is_empty())
  (_, top_at) = try @next_with_least_padding(shelves[top..=top], offset)
  waiting = @piles[shelves[top][top_at]].part

  var best = (top, top_at), best_cost = (waiting.waste(offset), 0)
  for shelf in top + 1..shelves.size {
    for at, pile in shelves[shelf].first_items(piles_compared) {
      part = @piles[pile].part
      waste = part.waste(offset)
      cost = (waste + waiting.waste(part.end(offset)), waste)
      if cost < best_cost { (best, best_cost) = ((shelf, at), cost) }
    }
  }

  best
}

// Some of a pile's parts. In a state of the search, the number of them that have been placed is a
// digit whose place value is `stride`.
type Draw { pile: Int, count: Int, stride: Int = 0 }

// Puts the whole sequence in its best order and returns true, if the budget allows. Otherwise it
// does that for one stretch after another.
fn Packer.improve(self, edit sequence: List<Int>, start: Int, budget: Int) -> Bool {
  whole_states = max(budget, min_states)
  is_small = first_draws(sequence, whole_states).sum(draw => draw.count) == sequence.size
  stretch_count = sequence.size.ceil_div(parts_per_stretch)
  max_states = if is_small { whole_states } else { max(budget / stretch_count, min_states) }

  var done = 0, offset = start
  loop {
    draws = first_draws(sequence[done..], max_states)
    end = done + draws.sum(draw => draw.count)
    if not @is_tight(sequence[done..end], offset) {
      sequence[done..end].copy_from(@best_order(draws, offset))
    }

    if end == sequence.size { return is_small }

    // Stretches overlap by half, so that a part can move from one to the next.
    middle = (done + end + 1) / 2
    offset = @end(sequence[done..middle], offset)
    done = middle
  }
}

// Counts the longest start of the sequence that can be searched with this many states.
fn first_draws(sequence: [Int], max_states: Int) -> List<Draw> {
  var draws = List<Draw>(), states = 1
  for pile in sequence {
    at = draws.find_where(draw => draw.pile == pile) else draws.size
    count = draws.get(at)?.count else 0
    states = states / (count + 1) * (count + 2)
    if states > max_states { break }
    if at == draws.size { draws.push(Draw { pile, count: 1 }) } else { draws[at].count += 1 }
  }

  var stride = 1
  for edit draw in draws {
    draw.stride = stride
    stride *= draw.count + 1
  }

  draws
}

// Finds the soonest end for every selection of the parts, from those for one part fewer.
fn Packer.best_order(self, draws: [Draw], start: Int) -> List<Int> {
  last_state = draws.sum(draw => draw.count * draw.stride)
  var ends = List.filled(last_state + 1, Int.max_value())
  var last_draws = List.filled(last_state + 1, u8(0))
  var placed = List.filled(draws.size, 0)
  ends[0] = start
  for state in 1..=last_state {
    count_up(edit placed, draws)
    for at, draw in draws {
      if placed[at] == 0 { continue }
      end = @piles[draw.pile].part.end(ends[state - draw.stride])
      if end < ends[state] { (ends[state], last_draws[state]) = (end, u8(at)) }
    }
  }

  var sequence = List<Int>(), state = last_state
  while state > 0 {
    draw = draws[last_draws[state]]
    sequence.push(draw.pile)
    state -= draw.stride
  }

  sequence.reverse()
  sequence
}

// Moves the digits on to the next state.
fn count_up(edit placed: [Int], draws: [Draw]) {
  var at = 0
  while placed[at] == draws[at].count {
    placed[at] = 0
    at += 1
  }

  placed[at] += 1
}

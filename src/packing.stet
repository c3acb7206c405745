// Orders parts that may come in any order, so that the last one ends as soon as possible.
import ./record { Alignment }
import ./shape { Shape }

// A greedy step compares at most this many piles of each alignment.
const piles_compared = 32

// One or more fields that stay together, and the shapes of the best ways to arrange them.
pub type Part { pub readonly shapes: List<Shape>, pub readonly length: Int }

pub fn Part.new(take shapes: List<Shape>) -> Part {
  length = shapes.map(shape => shape.length()).min() else panic("a part has a shape")
  Part { shapes, length }
}

pub fn Part.align(self) -> Alignment { @shapes[0].align }

// Returns the index of the shape that ends soonest.
pub fn Part.best_shape(self, start: Size) -> Int {
  @shapes.find_min_by(shape => shape.end(start)) else panic("a part has a shape")
}

pub fn Part.end(self, start: Size) -> Int { @shapes[@best_shape(start)].end(start) }

// Parts that can stand in for each other, since they differ only by multiples of every alignment.
type Pile { part: Part, ids: List<u32> }

pub type Packer {
  // By descending alignment.
  piles: List<Pile>,
  align: Alignment,
}

// Prepares to order `parts[id]` for each id.
pub fn Packer.new(parts: [Part], ids: [u32]) -> Packer {
  align = ids.map(id => parts[id].align()).max() else panic("there's a part to pack")
  var piles = List<Pile>()
  for shapes, alike in ids.group_by(id => without_multiples(parts[id].shapes, align)) {
    piles.push(Pile { part: Part(shapes), ids: alike })
  }

  piles.sort_by(pile => -pile.part.align())
  Packer { piles, align }
}

// Shortens all the shapes by the same multiple of `align`, which doesn't affect any padding.
fn without_multiples(shapes: [Shape], align: Alignment) -> List<Shape> {
  shortest = shapes.map(shape => shape.tail).min() else panic("a part has a shape")
  shapes.map(shape => Shape { ..shape, tail: shape.tail - (shortest - shortest % align) })
}

// Returns the ids in order.
pub fn Packer.pack(self, start: Size) -> List<u32> {
  var used = List.filled(@piles.size, 0)
  @pack_greedily(start).map(pile => {
    used[pile] += 1
    @piles[pile].ids[used[pile] - 1]
  })
}

// Returns the pile to draw from at each step.
fn Packer.pack_greedily(self, start: Size) -> List<Int> {
  var left = @piles.map(pile => pile.ids.size)

  // Each shelf has the piles of one alignment that aren't used up.
  var shelves = List<List<Int>>()
  for index, pile in @piles {
    if index == 0 or pile.part.align() != @piles[index - 1].part.align() { shelves.push([]) }
    shelves[shelves.size - 1].push(index)
  }

  var sequence = List<Int>(), offset: Size = start
  while @best_next(shelves, offset) is some((shelf, at)) {
    pile = shelves[shelf][at]
    sequence.push(pile)
    offset = @piles[pile].part.end(offset)
    left[pile] -= 1
    if left[pile] == 0 { _ = shelves[shelf].swap_remove(at) }
  }

  sequence
}

// Returns a shelf and a place on it. It prefers the least padding, then the largest alignment,
// which saves the easier parts for filling gaps, and then the end that suits the most alignments.
fn Packer.best_next(self, shelves: [List<Int>], offset: Size) -> (Int, Int)? {
  var best: (Int, Int)? = none, best_cost = (Int.max_value(), 0, 0)
  for shelf, piles in shelves {
    for at, pile in piles.first_items(piles_compared) {
      part = @piles[pile].part
      end = part.end(offset)
      cost = (end - offset - part.length, shelf, -(end | @align).trailing_zeros())
      if cost < best_cost { (best, best_cost) = (some((shelf, at)), cost) }
    }

    if best_cost.0 == 0 { break }
  }

  best
}

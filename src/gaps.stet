// Orders parts by descending alignment, and fills the gap before each with others that add up to
// it.
//
// A gap of a page may take a dozen particular parts to fill. A greedy step can't see that far, and
// they're seldom all in one of the stretches that a Packer searches.
import ./packing { Part }

// Returns the ids in order. Once about `budget` selections have been tried, gaps are left empty.
pub fn fill_gaps(parts: [Part], ids: [u32], start: Int, budget: Int) -> List<u32> {
  // Of parts that are equally aligned, those that leave no gap for the next go first.
  var waiting = ids.sorted_by(id => (-parts[id].align(), parts[id].length % parts[id].align() != 0))
  var order = List<u32>(), offset = start, tries_left = budget, next = 0
  while next < waiting.size {
    placed = order.size
    for at in best_fillers(parts, waiting[next..], offset, edit tries_left) {
      order.push(waiting.remove(next + at))
    }

    order.push(waiting[next])
    next += 1
    for id in order[placed..] { offset = parts[id].end(offset) }
  }

  order
}

// Some fillers in a row: those of an earlier selection, and then the one that's waiting at `last`.
// Selection 0 has none.
type Selection { earlier: Int, last: Int, end: Int, waste: Int }

// Chooses which of the waiting parts go before the first, and returns their places, descending.
//
// Scalars and arrays that add up to a gap fill it if they go by ascending alignment, so no other
// order is tried. Of selections that leave the same gap, only the least wasteful is kept.
fn best_fillers(parts: [Part], waiting: [u32], start: Int, edit tries_left: Int) -> List<Int> {
  target = parts[waiting[0]]
  var selections: List<Selection> = [Selection { earlier: 0, last: 0, end: start, waste: 0 }]
  var by_end = Map.of_pairs([(start % target.align(), 0)])
  var best = 0, least_waste = target.waste(start)
  for last, id in reverse waiting {
    filler = parts[id]
    if least_waste == 0 or filler.align() == target.align() or tries_left <= 0 { break }
    tries_left -= by_end.size
    for earlier in by_end.values() {
      offset = selections[earlier].end
      end = filler.end(offset)
      waste = selections[earlier].waste + filler.waste(offset)
      key = end % target.align()
      to_beat = if by_end.get(key) is some(rival) { selections[rival].waste } else { least_waste }
      if waste >= to_beat { continue }

      by_end[key] = selections.size
      total_waste = waste + target.waste(end)
      if total_waste < least_waste { (best, least_waste) = (selections.size, total_waste) }
      selections.push(Selection { earlier, last, end, waste })
    }
  }

  var places = List<Int>()
  while best != 0 {
    places.push(selections[best].last)
    best = selections[best].earlier
  }

  places.reversed()
}

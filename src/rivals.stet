// Finds a conflicting set for a split group: kept groups that rule it out, with none to spare.
import ./layout { Run }
import ./miniature { Miniature }
import ./orderings { Orderings }
import ./overlaps { Overlaps }
import ./record { Rank }

// Most conflicts are among the few groups that are nearest.
const first_search_size = 4

// A search that has had to double to this size may be lost in a crowd of nested groups.
const crowded_search_size = 16

// Returns the rivals by rank. The admitted groups have to rule out the one that has these runs.
// The blockers are positions that show where to look, and only affect how soon a set is found.
pub fn find_rivals(edit overlaps: Overlaps, split: [Run], blockers: [u32]) -> List<Rank> {
  overlaps.search_from(split)
  var search_size = first_search_size
  loop {
    overlaps.find(search_size)
    kept = overlaps.found.map(rank => overlaps.run(rank))
    if needed_groups(Miniature(overlaps.position_count, split, kept), kept.size) is some(needed) {
      return needed.map(index => overlaps.found[index]).sorted()
    }

    if kept.size < search_size {
      panic("a split group conflicts with those that overlaps lead to")
    }

    search_size *= 2
    if search_size == crowded_search_size { overlaps.search_from(with_blockers(split, blockers)) }
  }
}

// Gives each blocker a run of its own. A search takes turns among the stretches between the runs'
// edges, so a group that ends at a blocker no longer waits behind all those that end farther out.
fn with_blockers(split: [Run], blockers: [u32]) -> List<Run> {
  var runs = split.list() + blockers.map(position => Run { first: position, last: position })
  runs.sort_by(run => run.first)
  runs.dedup()
  runs
}

// Returns the indexes of kept groups that are all needed to rule out the split one, preferring
// earlier ones, or none if it isn't ruled out.
fn needed_groups(miniature: Miniature, kept_count: Int) -> List<Int>? {
  var trial = Trial { miniature, orderings: Orderings(miniature.positions.size) }
  if not trial.orderings.keep_together(miniature.split_cells) { panic("one group can stay whole") }

  checkpoint = trial.orderings.checkpoint()
  candidates = List.filled_by(kept_count, index => index)
  last = try candidates.find_where(index => not trial.keep_all([index]))
  trial.orderings.roll_back(checkpoint)

  trial.needed_besides([last], candidates[..last]) + [last]
}

// The orderings that keep the split group whole, along with the kept ones that are being tried.
type Trial { miniature: read Miniature, orderings: Orderings }

fn Trial.keep_all(edit self, indexes: [Int]) -> Bool {
  for index in indexes {
    if not @orderings.keep_together(@miniature.kept_cells(index)) { return false }
  }

  true
}

// Returns the candidates that it takes to leave no ordering, once `added` are kept too. All of them
// together have to be enough. This is Junker's QuickXplain, and since it rolls the tree back and
// doesn't rebuild it, each candidate is added about log n times.
fn Trial.needed_besides(edit self, added: [Int], candidates: [Int]) -> List<Int> {
  checkpoint = @orderings.checkpoint()
  var needed = List<Int>()
  if @keep_all(added) {
    if candidates.size <= 1 {
      needed.extend(candidates)
    } else {
      (early, late) = (candidates[..candidates.size / 2], candidates[candidates.size / 2..])
      needed = @needed_besides(early, late)
      needed.append(@needed_besides(needed, early))
    }
  }

  @orderings.roll_back(checkpoint)
  needed
}

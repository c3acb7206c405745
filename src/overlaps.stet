// Finds the kept groups that are connected to a split one by overlaps, nearest first. Two groups
// overlap if they share a field and neither contains the other. Only such groups can conflict.
//
// In the finished layout each kept group is one run of positions, so the work here doesn't depend
// on how many fields a group has.
import ./layout { Run }
import ./record { Rank }

// Looks for runs that start in `from..cut` and reach `cut`. On side 1, positions count from the
// end.
type Probe { side: Int, from: Int, cut: Int, role: Role }

// A long conflict is mostly a straight line of groups. Half of a search goes to following such
// lines by their longest steps, so that it needn't find all the groups along the way.
type Role =
  | edge  // Starts a line in each direction.
  | line  // Continues a line.
  | other

pub type Overlaps {
  pub readonly position_count: Int,

  // By rank. A split group has none.
  runs: List<Run?>,
  sides: [ReachIndex; 2],

  // Of several groups with the same fields, only the first is worth finding.
  admitted: Set<(u32, u32)> = Set(),

  // The current search. The groups that it has found are hidden from the indexes.
  line_probes: Deque<Probe> = Deque(),
  other_probes: Deque<Probe> = Deque(),
  pub readonly found: List<Rank> = [],
}

// No group can be found until it has been admitted.
pub fn Overlaps.new(position_count: Int, take runs: List<Run?>) -> Overlaps {
  mirrored = runs.map(run => run.map(kept => mirror(kept, position_count)))
  sides = [ReachIndex(position_count, runs), ReachIndex(position_count, mirrored)]
  Overlaps { position_count, runs, sides }
}

fn mirror(run: Run, position_count: Int) -> Run {
  Run { first: u32(position_count - 1 - run.last), last: u32(position_count - 1 - run.first) }
}

pub fn Overlaps.run(self, rank: Rank) -> Run { @runs[rank] else panic("the group was kept") }

pub fn Overlaps.admit(edit self, rank: Rank) {
  run = @run(rank)
  if @admitted.add((run.first, run.last)) { @set_visible(rank, true) }
}

fn Overlaps.set_visible(edit self, rank: Rank, is_visible: Bool) {
  for edit side in @sides { side.set_visible(rank, is_visible) }
}

// Starts a new search, from a group that has these runs. They have to ascend, and may touch.
pub fn Overlaps.search_from(edit self, runs: [Run]) {
  while @found.pop() is some(rank) { @set_visible(rank, true) }
  @line_probes.clear()
  @other_probes.clear()
  @add_probes(runs, [:edge, :edge])
}

// Goes on until it has found `count` groups in all, or there are no more. The probes take turns, so
// that a crowd of groups at one edge can't hold up the others.
pub fn Overlaps.find(edit self, count: Int) {
  while @found.size < count and @next_probe() is some(probe) {
    rank = @sides[probe.side].farthest(probe.from, probe.cut) else continue
    @set_visible(rank, false)
    @found.push(rank)
    @add_probe(Probe { ..probe, role: :other })

    var roles = [Role.other, :other]
    match probe.role {
      :edge => roles.fill(:line)
      :line => roles[probe.side] = :line
      :other => {}
    }

    @add_probes([@run(rank)], roles)
  }
}

fn Overlaps.next_probe(edit self) -> Probe? {
  if @found.size % 2 == 0 {
    @line_probes.pop_front() else @other_probes.pop_front()
  } else {
    @other_probes.pop_front() else @line_probes.pop_front()
  }
}

// A run overlaps a group just if it crosses one of the group's edges, and either starts after the
// group's first field or ends before its last. Each stretch between two edges has its own probes,
// for the runs that start or end there, so that the first groups to be found differ the most.
fn Overlaps.add_probes(edit self, runs: [Run], roles: [Role; 2]) {
  (first, last) = (Int(runs[0].first), Int(runs[runs.size - 1].last))
  var start = first
  for run in runs {
    for end in [Int(run.first), Int(run.last) + 1] {
      @add_probe(Probe { side: 0, from: max(start, first + 1), cut: end, role: roles[0] })
      from = @position_count - min(end, last)
      @add_probe(Probe { side: 1, from, cut: @position_count - start, role: roles[1] })
      start = end
    }
  }
}

fn Overlaps.add_probe(edit self, probe: Probe) {
  if probe.from >= probe.cut { return }
  if probe.role is :other { @other_probes.push_back(probe) } else { @line_probes.push_back(probe) }
}

// Finds the visible run that reaches farthest, of those that start in a range of positions.
type ReachIndex {
  // The runs have slots in order of their starts. This has the first slot at or after each
  // position.
  first_slots: List<u32>,

  // By rank. A key has the run's last position in its high half, and the rank in its low half.
  slots: List<u32>,
  keys: List<u64>,

  // A tournament, whose second half has each slot's key, or 0 if it's hidden. In the first half,
  // entry i is the greater of entries 2i and 2i + 1.
  winners: List<u64>,
}

fn ReachIndex.new(position_count: Int, runs: [Run?]) -> ReachIndex {
  var first_slots = List.filled(position_count + 1, u32(0))
  for run in runs {
    if run is some(kept) { first_slots[kept.first] += 1 }
  }

  // This is a counting sort. Each entry marks the end of its slots, and steps back as they're
  // filled.
  for position in 0..position_count { first_slots[position + 1] += first_slots[position] }
  var slots = List.filled(runs.size, u32(0)), keys = List.filled(runs.size, u64(0))
  for rank, run in runs {
    kept = run else continue
    first_slots[kept.first] -= 1
    slots[rank] = first_slots[kept.first]
    keys[rank] = (u64(kept.last) << 32) | u64(rank)
  }

  winners = List.filled(2 * Int(first_slots[position_count]), u64(0))
  ReachIndex { first_slots, slots, keys, winners }
}

fn ReachIndex.set_visible(edit self, rank: Rank, is_visible: Bool) {
  var at = @winners.size / 2 + @slots[rank], winner = if is_visible { @keys[rank] } else { 0 }
  while at > 0 and @winners[at] != winner {
    @winners[at] = winner
    winner = max(winner, @winners[at ^ 1])
    at /= 2
  }
}

// Returns none unless a run that starts in `from..cut` reaches `cut`.
fn ReachIndex.farthest(self, from: Int, cut: Int) -> Rank? {
  require cut > 0

  var low = @winners.size / 2 + @first_slots[from], high = @winners.size / 2 + @first_slots[cut]
  var winner = u64(0)
  while low < high {
    if low % 2 == 1 { winner = max(winner, @winners[low]) }
    if high % 2 == 1 { winner = max(winner, @winners[high - 1]) }
    (low, high) = ((low + 1) / 2, high / 2)
  }

  if Int(winner >> 32) >= cut { u32.wrap(winner) } else { none }
}

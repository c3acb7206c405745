// The orderings of some items that keep each of a series of sets together.
//
// This is Booth and Lueker's reduction of a PQ tree. Relative to the set, a node is full if all its
// leaves are members, empty if none is, and otherwise partial. The top is the lowest node that has
// every member. Working upward, each partial node below the top is turned into a chain with its
// empty children first and its full ones last, which is then spliced into its parent. Only nodes
// that have a member are visited, so the time doesn't depend on how many items there are.
import ./tree { Checkpoint, NodeId, Tree, no_node }

type Fill = empty | partial | full

// What's known about a node while one set is being added.
type Mark {
  fill: Fill = :empty,
  parent: NodeId = no_node,
  member_count: u32 = 0,

  // How many children have a member, and haven't been reduced yet.
  waiting: u32 = 0,

  // The full children, as a list that's linked through their own marks.
  full_count: u32 = 0,
  first_full: NodeId = no_node,
  next_full: NodeId = no_node,

  // A set has two ends, so it can't pass through more partial children than this.
  partials: [NodeId; 2] = [no_node, no_node],
}

fn Mark.partial_count(self) -> Int { @partials.count(node => node != no_node) }

pub type Orderings {
  pub readonly tree: Tree,

  // If the last set was refused at a chain, some items that stand in its members' way there.
  pub readonly blockers: List<NodeId> = [],

  // Between calls, every mark is blank and `marked` is empty.
  marks: List<Mark> = [],
  marked: List<NodeId> = [],
}

// Returns every ordering of the items from 0 up to `item_count`.
pub fn Orderings.new(item_count: Size) -> Orderings { Orderings { tree: Tree(item_count) } }

// Drops the orderings in which these items aren't consecutive. If that would leave none, it drops
// none and returns false. No item may be repeated.
pub fn Orderings.keep_together(edit self, members: [NodeId]) -> Bool {
  @blockers.clear()
  if members.size < 2 { return true }

  checkpoint = @checkpoint()
  @marks.grow_to(@tree.node_count(), Mark {})
  @mark_ancestors(members)
  stuck_at = @reduce(members)
  if stuck_at is some(node) and @tree.kind(node) is :chain { @note_blockers(node) }

  for node in @marked { @marks[node] = Mark {} }
  @marked.clear()
  if stuck_at is not none { @roll_back(checkpoint) }
  stuck_at is none
}

pub fn Orderings.checkpoint(self) -> Checkpoint { @tree.checkpoint() }
pub fn Orderings.roll_back(edit self, checkpoint: Checkpoint) { @tree.roll_back(checkpoint) }
pub fn Orderings.forget_history(edit self) { @tree.forget_history() }

// Climbs from all the members in step, until their paths have met.
fn Orderings.mark_ancestors(edit self, members: [NodeId]) {
  @marked.extend(members)
  var done = 0, paths_at_root = 0
  while @marked.size - done + paths_at_root > 1 {
    node = @marked[done]
    done += 1
    parent = @tree.parent(node)
    if parent == no_node {
      paths_at_root = 1
      continue
    }

    @marks[node].parent = parent
    if @marks[parent].waiting == 0 { @marked.push(parent) }
    @marks[parent].waiting += 1
  }
}

// Reduces each marked node after its children, as far as the top. Returns the node at which that
// proves impossible, if there is one.
fn Orderings.reduce(edit self, members: [NodeId]) -> NodeId? {
  for member in members {
    @marks[member].member_count = 1
    var node = member
    while @marks[node].waiting == 0 {
      mark = copy @marks[node]
      is_full = mark.full_count == @tree.child_count(node)
      if mark.member_count == members.size {
        return if is_full or @reduce_top(node, mark) { none } else { node }
      }

      if is_full {
        @note_full(node, mark.parent)
      } else {
        chain = @reduce_partial(node, mark) else return node
        if not @note_partial(chain, mark.parent) { return mark.parent }
      }

      node = mark.parent
      @marks[node].member_count += mark.member_count
      @marks[node].waiting -= 1
    }
  }

  panic("the last member leads to the top")
}

// Notes an item from each empty child of the chain that's next to a full or partial one.
fn Orderings.note_blockers(edit self, chain: NodeId) {
  var children = @marks[chain].partials.filter(child => child != no_node)
  var full = @marks[chain].first_full
  while full != no_node {
    children.push(full)
    full = @marks[full].next_full
  }

  for child in children {
    for neighbor in @tree.neighbors(child) {
      if neighbor != no_node and @marks[neighbor].fill is :empty {
        @blockers.push(@tree.leaf_below(neighbor))
      }
    }
  }
}

fn Orderings.note_full(edit self, node: NodeId, parent: NodeId) {
  @marks[node].fill = :full
  @marks[node].next_full = @marks[parent].first_full
  @marks[parent].first_full = node
  @marks[parent].full_count += 1
}

// Returns false if the parent already has two partial children.
fn Orderings.note_partial(edit self, node: NodeId, parent: NodeId) -> Bool {
  @marks.grow_to(@tree.node_count(), Mark {})
  @marks[node].fill = :partial
  @marked.push(node)

  slot = @marks[parent].partials.find(no_node) else return false
  @marks[parent].partials[slot] = node
  true
}

// Returns the chain that takes the node's place, or none if its members can't be brought to one
// end.
fn Orderings.reduce_partial(edit self, node: NodeId, mark: Mark) -> NodeId? {
  if mark.partial_count() > 1 { return none }
  if @tree.kind(node) is :free { return @split_free(node, mark) }

  var (inner, outer) = try @run_ends(mark)
  if not @can_end_chain(outer, inner) { (inner, outer) = (outer, inner) }
  if not @can_end_chain(outer, inner) { return none }

  if @tree.last_child(node) != outer.child { @tree.reverse_children(node) }
  @splice_if_partial(node, inner)
  node
}

// Whether the set can go on beyond the chain, through this end of the run.
fn Orderings.can_end_chain(self, end: RunEnd, other: RunEnd) -> Bool {
  end.beyond == no_node and (@marks[end.child].fill is :full or end.child == other.child)
}

fn Orderings.reduce_top(edit self, node: NodeId, mark: Mark) -> Bool {
  if @tree.kind(node) is :free {
    @gather_free(node, mark)
  } else {
    (one, other) = @run_ends(mark) else return false
    @splice_if_partial(node, one)
    @splice_if_partial(node, other)
  }

  true
}

// Replaces a free node with a chain of its empty children, its partial one and its full ones.
fn Orderings.split_free(edit self, node: NodeId, mark: Mark) -> NodeId {
  chain = @tree.add_node(:chain)
  @tree.substitute(node, chain)
  full = @remove_full(node, mark)
  partial = mark.partials[0]
  if partial != no_node { @tree.remove(node, partial) }

  empty = if @tree.child_count(node) > 1 { node } else { @tree.last_child(node) }
  for part in [empty, partial, full] {
    if part != no_node { @tree.append(chain, part) }
  }

  if partial != no_node { @tree.splice(chain, partial, before: empty) }
  chain
}

// Gathers the members under one child of a free top, with the full children between the partial
// ones.
fn Orderings.gather_free(edit self, node: NodeId, mark: Mark) {
  full = @remove_full(node, mark)
  [one, other] = mark.partials
  if one == no_node { return @tree.append(node, full) }

  @tree.remove(node, one)
  if other != no_node { @tree.remove(node, other) }
  chain = @tree.add_node(:chain)
  if @tree.child_count(node) == 0 {
    @tree.substitute(node, chain)
  } else {
    @tree.append(node, chain)
  }

  for part in [one, full, other] {
    if part != no_node { @tree.append(chain, part) }
  }

  @tree.splice(chain, one, before: no_node)
  if other != no_node { @tree.splice(chain, other, before: no_node) }
}

// Takes the full children out of a free node, and returns them as one node, if there are any.
fn Orderings.remove_full(edit self, node: NodeId, mark: Mark) -> NodeId {
  holder = if mark.full_count > 1 { @tree.add_node(:free) } else { mark.first_full }
  var child = mark.first_full
  while child != no_node {
    @tree.remove(node, child)
    if child != holder { @tree.append(holder, child) }
    child = @marks[child].next_full
  }

  holder
}

// The last child that has a member, in one direction along a chain, and its neighbor on that side.
type RunEnd { child: NodeId, beyond: NodeId }

// Returns none unless the children that have members are consecutive, and only the ends are
// partial.
fn Orderings.run_ends(self, mark: Mark) -> (RunEnd, RunEnd)? {
  start = if mark.full_count > 0 { mark.first_full } else { mark.partials[0] }
  [left, right] = @tree.neighbors(start)
  var length = 1
  one = @follow_run(RunEnd { child: start, beyond: left }, edit length)
  other = @follow_run(RunEnd { child: start, beyond: right }, edit length)

  if length != mark.full_count + mark.partial_count() { return none }
  for partial in mark.partials {
    if partial != no_node and partial != one.child and partial != other.child { return none }
  }

  (one, other)
}

// Moves the end outward over children that have members, and adds their number to `length`.
fn Orderings.follow_run(self, take end: RunEnd, edit length: Int) -> RunEnd {
  while end.beyond != no_node and @marks[end.beyond].fill is not :empty {
    end = RunEnd { child: end.beyond, beyond: @tree.next(end.child, end.beyond) }
    length += 1
  }

  end
}

fn Orderings.splice_if_partial(edit self, chain: NodeId, end: RunEnd) {
  if @marks[end.child].fill is :partial { @tree.splice(chain, end.child, before: end.beyond) }
}

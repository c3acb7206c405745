// A tree that stands for a set of orderings of its leaves (a PQ tree), with edits that can be
// undone.
//
// A child knows its two neighbors, but not which is on the left. So a list of children can be
// reversed, or spliced into another either way round, without visiting it.

// The leaves are the nodes from 0 up to their count.
pub type NodeId = u32

// Stands for a missing neighbor, child or parent. An optional would double the size of each link.
pub const no_node: NodeId = 0xffff_ffff

pub type Kind =
  | leaf
  | free   // The children may come in any order.
  | chain  // The children may only come in their order, or its reverse.

type Node {
  kind: Kind,
  neighbors: [NodeId; 2] = [no_node, no_node],
  ends: [NodeId; 2] = [no_node, no_node],
  child_count: u32 = 0,

  // The node that this one was appended to. If that has since been spliced, see `Tree.parent`.
  appended_to: NodeId = no_node,

  // Nodes that have been spliced together form a set in a union-find forest, which saves telling
  // each child of its new parent. The leader of a set names the one member that's still in the
  // tree.
  leader: NodeId = no_node,
  height: u8 = 0,
  survivor: NodeId,
}

pub type Tree {
  nodes: List<Node>,
  pub readonly root: NodeId,

  // What each changed node held before, oldest first.
  history: List<(NodeId, Node)> = [],
}

pub type Checkpoint { root: NodeId, node_count: Size, history_size: Size }

// Returns a tree that permits every ordering.
pub fn Tree.new(leaf_count: Size) -> Tree {
  require leaf_count > 0

  nodes = List.filled_by(leaf_count, id => Node { kind: :leaf, survivor: NodeId(id) })
  var tree = Tree { nodes, root: 0 }
  if leaf_count > 1 {
    tree.root = tree.add_node(:free)
    for leaf in 0..leaf_count {
      tree.append(tree.root, NodeId(leaf))
      tree.forget_history()
    }
  }

  tree
}

// Every NodeId is less than this.
pub fn Tree.node_count(self) -> Size { @nodes.size }

pub fn Tree.kind(self, node: NodeId) -> Kind { @nodes[node].kind }
pub fn Tree.child_count(self, node: NodeId) -> u32 { @nodes[node].child_count }
pub fn Tree.last_child(self, node: NodeId) -> NodeId { @nodes[node].ends[1] }
pub fn Tree.neighbors(self, node: NodeId) -> [NodeId; 2] { @nodes[node].neighbors }

// Returns the neighbor of `node` that isn't `previous`.
pub fn Tree.next(self, previous: NodeId, node: NodeId) -> NodeId {
  [one, other] = @nodes[node].neighbors
  if one == previous { other } else { one }
}

pub fn Tree.children(self, node: NodeId) -> List<NodeId> {
  var children = List<NodeId>(), previous = no_node, child = @nodes[node].ends[0]
  while child != no_node {
    children.push(child)
    (previous, child) = (child, @next(previous, child))
  }

  children
}

// Returns one of the leaves that are at or below the node.
pub fn Tree.leaf_below(self, node: NodeId) -> NodeId {
  var below = node
  while @kind(below) is not :leaf { below = @last_child(below) }
  below
}

pub fn Tree.parent(self, node: NodeId) -> NodeId {
  appended_to = @nodes[node].appended_to
  if appended_to == no_node { no_node } else { @nodes[@leader(appended_to)].survivor }
}

// Paths aren't compressed, since that would have to be undone too. Joining by height keeps them
// short.
fn Tree.leader(self, node: NodeId) -> NodeId {
  var leader = node
  while @nodes[leader].leader != no_node { leader = @nodes[leader].leader }
  leader
}

// Adds a node that has no parent or children yet.
pub fn Tree.add_node(edit self, kind: Kind) -> NodeId {
  node = NodeId(@nodes.size)
  @nodes.push(Node { kind, survivor: node })
  node
}

// Makes a node that isn't in the tree the last child of `parent`.
pub fn Tree.append(edit self, parent: NodeId, child: NodeId) {
  last = @last_child(parent)
  @redirect(parent, last, from: no_node, to: child)

  edit changed_parent = @change(parent)
  changed_parent.ends[1] = child
  changed_parent.child_count += 1

  edit changed_child = @change(child)
  changed_child.neighbors = [last, no_node]
  changed_child.appended_to = parent
}

pub fn Tree.remove(edit self, parent: NodeId, child: NodeId) {
  [one, other] = @neighbors(child)
  @redirect(parent, one, from: child, to: other)
  @redirect(parent, other, from: child, to: one)
  @change(parent).child_count -= 1
}

// Takes `node` out of the tree, and puts a node that isn't in the tree in its place.
pub fn Tree.substitute(edit self, node: NodeId, replacement: NodeId) {
  parent = @parent(node)
  neighbors = @neighbors(node)
  if parent == no_node {
    @root = replacement
  } else {
    for neighbor in neighbors { @redirect(parent, neighbor, from: node, to: replacement) }
  }

  edit changed = @change(replacement)
  changed.neighbors = neighbors
  changed.appended_to = parent
}

pub fn Tree.reverse_children(edit self, node: NodeId) { @change(node).ends.reverse() }

// Replaces `child` with its own children, the first of them next to its neighbor `before`. The
// parent and the child must each have at least two children.
pub fn Tree.splice(edit self, parent: NodeId, child: NodeId, before: NodeId) {
  neighbors = [before, @next(before, child)]
  ends = @nodes[child].ends
  for side in 0..2 {
    @redirect(parent, neighbors[side], from: child, to: ends[side])
    @redirect(child, ends[side], from: no_node, to: neighbors[side])
  }

  added = @child_count(child) - 1
  @change(parent).child_count += added
  @join_sets(parent, child)
}

fn Tree.join_sets(edit self, survivor: NodeId, spliced: NodeId) {
  var taller = @leader(survivor), shorter = @leader(spliced)
  if @nodes[taller].height < @nodes[shorter].height { (taller, shorter) = (shorter, taller) }
  height = max(@nodes[taller].height, @nodes[shorter].height + 1)
  @change(shorter).leader = taller

  edit leader = @change(taller)
  leader.height = height
  leader.survivor = survivor
}

// Changes one link of `child`. If there's no such child, the link is one of the parent's ends.
fn Tree.redirect(edit self, parent: NodeId, child: NodeId, from: NodeId, to: NodeId) {
  if child == no_node {
    replace_link(edit @change(parent).ends, from, to)
  } else {
    replace_link(edit @change(child).neighbors, from, to)
  }
}

fn replace_link(edit links: [NodeId; 2], from: NodeId, to: NodeId) {
  links[Int(links[0] != from)] = to
}

// Every edit of a node goes through here, so that it can be undone.
fn Tree.change(edit self, node: NodeId) -> edit Node {
  @history.push((node, @nodes[node]))
  @nodes[node]
}

pub fn Tree.checkpoint(self) -> Checkpoint {
  Checkpoint { root: @root, node_count: @nodes.size, history_size: @history.size }
}

pub fn Tree.roll_back(edit self, checkpoint: Checkpoint) {
  for (id, node) in reverse @history[checkpoint.history_size..] { @nodes[id] = node }
  @history.truncate(checkpoint.history_size)
  @nodes.truncate(checkpoint.node_count)
  @root = checkpoint.root
}

// Saves memory, but no earlier checkpoint can be used afterward.
pub fn Tree.forget_history(edit self) { @history.clear() }

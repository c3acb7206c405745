// Writes a free node as (…) and a chain as […], and checks each child's parent and each count.
fn Tree.sketch(self, node: NodeId) -> Text {
  children = @children(node)
  expect children.size == @child_count(node) and children.all(child => @parent(child) == node)
  inside = children.map(child => @sketch(child)).join(" ")
  match @kind(node) {
    :leaf => "{node}"
    :free => "({inside})"
    :chain => "[{inside}]"
  }
}

// Moves children of the root into a new chain, and returns that.
fn Tree.add_chain(edit self, children: [NodeId]) -> NodeId {
  chain = @add_node(:chain)
  for child in children {
    @remove(@root, child)
    @append(chain, child)
  }

  @append(@root, chain)
  chain
}

test "a new tree is one free node, or just its leaf" {
  expect Tree(3).sketch(Tree(3).root) == "(0 1 2)"
  expect Tree(1).sketch(Tree(1).root) == "0"
}

// Splices the chain [0 1], which is node 6, into a chain that has these children.
fn spliced(children: [NodeId], before: NodeId) -> Text {
  var tree = Tree(5)
  inner = tree.add_chain([0, 1])
  outer = tree.add_chain(children)
  tree.splice(outer, inner, before)
  tree.sketch(tree.root)
}

test spliced {
  [2, 6, 3], 2       => "(4 [2 0 1 3])"
  [2, 6, 3], 3       => "(4 [2 1 0 3])"
  [6, 2, 3], no_node => "(4 [0 1 2 3])"
  [6, 2, 3], 2       => "(4 [1 0 2 3])"
  [2, 3, 6], no_node => "(4 [2 3 1 0])"
}

test "rolling back undoes every kind of edit" {
  var tree = Tree(4)
  inner = tree.add_chain([0, 1])
  before = copy tree
  checkpoint = tree.checkpoint()

  outer = tree.add_chain([inner, 2, 3])
  tree.splice(outer, inner, no_node)
  tree.reverse_children(outer)
  tree.substitute(tree.root, outer)
  expect tree.sketch(tree.root) == "[3 2 1 0]"

  tree.roll_back(checkpoint)
  expect tree == before
}

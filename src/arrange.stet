// Chooses an ordering with little padding from those that a tree permits.
//
// The best way to arrange a subtree depends on where it starts, but only modulo its alignment. So,
// from the leaves up, each node gets a few arrangements that between them suit every start. Then,
// from the root down, each node uses the one that suits the offset that it has reached.
// search.stet finds each arrangement.
import ./packing { Packing, Part, shape_in_row }
import ./record { Alignment, Field, FieldId }
import ./search { Budget, Search }
import ./shape { Shape, empty_shape }
import ./tree { NodeId, Tree }

// The fields in order, and whether it's certain that no permitted order ends sooner.
pub data Arrangement { order: List<FieldId>, is_best: Bool }

// Both lists are indexed by node.
type Arranger {
  parts: List<Part>,

  // The order of the node's children in each of its part's shapes.
  child_orders: List<List<List<NodeId>>>,

  budget: Budget,
  is_best: Bool = true,
}

// If a field has to come first, the tree has to keep all the others together.
pub fn arrange(tree: Tree, fields: [Field], first: FieldId? = none) -> Arrangement {
  var arranger = Arranger {
    parts: List.filled_by(tree.node_count(), node => {
      Part([if node < fields.size { Shape.of(fields[node]) } else { empty_shape }])
    }),
    child_orders: List.filled(tree.node_count(), []),
    budget: Budget(fields.size),
  }

  // Each top's start is known by its turn, so its whole budget goes to that one start.
  var order = List<FieldId>(), offset = 0
  for top in tops(tree, first) {
    for node in reverse inner_nodes(tree, top) {
      arranger.arrange_node(tree, node, known_start: if node == top { offset } else { none })
    }

    order.append(arranger.field_order(tree, top, offset))
    offset = arranger.parts[top].end(offset)
  }

  Arrangement { order, is_best: arranger.is_best }
}

// Returns subtrees that have to follow each other in this order, and between them have every field.
// If all the fields but one stay together, the root is a chain or a pair with that one at an end.
fn tops(tree: Tree, first: FieldId?) -> List<NodeId> {
  if first is none or first == tree.root { return [tree.root] }
  children = tree.children(tree.root)
  if first == children[0] { children } else { children.reversed() }
}

// Returns the nodes from `top` down that have children, each before its children.
fn inner_nodes(tree: Tree, top: NodeId) -> List<NodeId> {
  var nodes = List<NodeId>(), stack: List<NodeId> = [top]
  while stack.pop() is some(node) {
    if tree.kind(node) is :leaf { continue }
    nodes.push(node)
    stack.append(tree.children(node))
  }

  nodes
}

fn Arranger.arrange_node(edit self, tree: Tree, node: NodeId, known_start: Int?) {
  children = tree.children(node)
  var align: Alignment = 1
  for child in children { align = max(align, @parts[child].align()) }

  (first_start, last_start) = (known_start else 0, known_start else (align - 1))
  search = Search(@parts, tree.kind(node), children, last_start - first_start + 1, @budget)

  var shapes = List<Shape>(), start = first_start
  while start <= last_start {
    Packing { order, is_best } = search.order_from(start)
    shape = shape_in_row(@parts, order, start)
    shapes.push(shape)
    @child_orders[node].push(order)

    // No later start can end sooner, so this arrangement does for as long as its end stays put.
    next_start = shape.latest_start(start) + 1
    start = max(next_start, start + @budget.start_step(shapes.size, align))
    if not is_best or (next_start < start and next_start <= last_start) { @is_best = false }
  }

  @parts[node] = Part(shapes)
}

fn Arranger.field_order(self, tree: Tree, top: NodeId, start: Int) -> List<FieldId> {
  var order = List<FieldId>(), stack: List<NodeId> = [top], offset = start
  while stack.pop() is some(node) {
    part = @parts[node]
    if tree.kind(node) is :leaf {
      order.push(node)
      offset = part.end(offset)
    } else {
      for child in reverse @child_orders[node][part.best_shape(offset)] { stack.push(child) }
    }
  }

  order
}

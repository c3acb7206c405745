// Chooses one of the orderings that a tree permits.
import ./record { FieldId }
import ./tree { Tree }

pub fn arrange(tree: Tree) -> List<FieldId> {
  var order = List<FieldId>(), stack = [tree.root].list()
  while stack.pop() is some(node) {
    if tree.kind(node) is :leaf {
      order.push(node)
    } else {
      stack.extend(tree.children(node).reversed())
    }
  }

  order
}

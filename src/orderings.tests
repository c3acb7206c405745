import random
import ./brute_force { all_orders, is_together, random_sets }

// Lists the orderings that the tree permits for a node's leaves.
fn permitted(tree: Tree, node: NodeId) -> List<List<u32>> {
  children = tree.children(node)
  arrangements: List<List<NodeId>> = match tree.kind(node) {
    :leaf => return [[node]]
    :free => all_orders(children.size).map(order => order.map(at => children[at]))
    :chain => [children, children.reversed()]
  }

  arrangements.flat_map(arrangement => {
    var orders: List<List<u32>> = [[]]
    for child in arrangement {
      endings = permitted(tree, child)
      orders = orders.flat_map(start => endings.map(ending => start + ending))
    }

    orders
  })
}

fn expect_exact_orderings(count: Int, sets: [List<u32>]) {
  var orderings = Orderings(count), expected = all_orders(count).sorted()
  for set in sets {
    narrowed = expected.filter(order => is_together(order, set))
    expect orderings.keep_together(set) == not narrowed.is_empty()
    if not narrowed.is_empty() { expected = narrowed }
    expect permitted(orderings.tree, orderings.tree.root).sorted() == expected
  }
}

test "the tree permits exactly the orderings that keep the accepted sets together" (seed: u64) {
  var rng = random.new(seed)
  count = 1 + rng.below(7)
  expect_exact_orderings(count, random_sets(edit rng, count, 10))
}

test "the tree permits exactly the right orderings for every three sets of four items" {
  sets = List.filled_by(16, mask => [u32(0), 1, 2, 3].filter(item => (mask >> item) & 1 == 1))
  for first in sets {
    for second in sets {
      for third in sets { expect_exact_orderings(4, [first, second, third]) }
    }
  }
}

test "a set can't have three ends, or two inside a set that it leaves" {
  expect_exact_orderings(6, [[0, 1], [2, 3], [4, 5], [0, 2, 4], [0, 2]])
  expect_exact_orderings(5, [[0, 1], [2, 3], [0, 1, 2, 3], [0, 2, 4], [0, 4]])
}

test "the blockers of a refused set are its members' neighbors in the chain" {
  var orderings = Orderings(6)
  for set in [[u32(0), 1], [1, 2], [2, 3], [3, 4]] { expect orderings.keep_together(set) }
  expect not orderings.keep_together([2, 5]) and orderings.blockers.sorted() == [1, 3]
  expect not orderings.keep_together([0, 4]) and orderings.blockers.sorted() == [1, 3]
  expect orderings.keep_together([4, 5]) and orderings.blockers.is_empty()
}

test "a checkpoint can be returned to after several sets" {
  var orderings = Orderings(4)
  expect orderings.keep_together([0, 1])
  checkpoint = orderings.checkpoint()
  expect orderings.keep_together([1, 2]) and orderings.keep_together([2, 3])
  expect not orderings.keep_together([0, 2])
  orderings.roll_back(checkpoint)
  expect orderings.keep_together([0, 2]) and not orderings.keep_together([1, 2])
}

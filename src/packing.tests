import random
import ./brute_force { all_orders, end_of }
import ./record { Field }
import ./samples { random_fields }

fn pack_fields(fields: [Field], budget: Int) -> Packing {
  ids = List.filled_by(fields.size, id => u32(id))
  packing = Packer(fields.map(field => Part([Shape.of(field)])), ids).pack(0, budget)
  expect packing.order.sorted() == ids
  packing
}

test "with too small a budget, an order is only called the best if it is" (seed: u64) {
  var rng = random.new(seed)
  fields = random_fields(edit rng, 7, 16)
  least = all_orders(7).map(order => end_of(fields, order)).min()

  hurried = pack_fields(fields, 0)
  if hurried.is_best { expect end_of(fields, hurried.order) == least }

  thorough = pack_fields(fields, 128)
  expect thorough.is_best and end_of(fields, thorough.order) == least
}

test "searching stretches never does worse than the greedy order" (seed: u64) {
  var rng = random.new(seed)
  fields = random_fields(edit rng, 60, 16)
  packer = Packer(fields.map(field => Part([Shape.of(field)])), List.filled_by(60, id => u32(id)))
  var sequence = packer.pack_greedily(3, each(Strategy.all))
  greedy = copy sequence
  _ = packer.improve(edit sequence, 3, 0)
  expect sequence.sorted() == greedy.sorted() and packer.end(sequence, 3) <= packer.end(greedy, 3)
}

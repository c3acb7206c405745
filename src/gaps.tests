import random
import ./brute_force { end_of }
import ./record { Field, FieldSize }
import ./samples { fields_of, random_fields }
import ./shape { Shape }

fn filled_end(fields: [Field], budget: Int) -> Int {
  ids = List.filled_by(fields.size, id => u32(id))
  order = fill_gaps(fields.map(field => Part([Shape.of(field)])), ids, 0, budget)
  expect order.sorted() == ids
  end_of(fields, order)
}

test "each part is placed once, whatever the budget" (seed: u64) {
  var rng = random.new(seed)
  fields = random_fields(edit rng, 1 + rng.below(40), 1 << rng.below(51))
  _ = filled_end(fields, each(0, 10, 1000))
}

test "whole pages go before a half, so that they leave no gap to fill" {
  fields = fields_of([(2048, 4096), (4096, 4096), (8192, 4096)])
  expect filled_end(fields, 0) == 8192 + 4096 + 2048
}

test "a gap is left empty once the budget is spent" {
  var fields = List.filled_by(8, id => Field { name: "f", size: FieldSize(1 << id), align: 1 })
  fields.grow_by(2, Field { name: "line", size: 1, align: 256 })
  expect filled_end(fields, 255) == 257
  expect filled_end(fields, 0) == 257 + 255
}

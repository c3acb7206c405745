import random
import ./samples { random_fields }

fn shape_of(fields: [Field]) -> Shape {
  var shape = empty_shape
  for field in fields { shape = shape.then(Shape.of(field)) }
  shape
}

test "a shape ends where its fields do, however it was put together" (seed: u64, start: u8) {
  var rng = random.new(seed)
  fields = random_fields(edit rng, 6, 32)
  cut = rng.below(7)
  shape = shape_of(fields[..cut]).then(shape_of(fields[cut..]))

  var end = Int(start)
  for field in fields { end = end.round_up(field.align) + field.size }
  expect shape.end(start) == end

  latest = shape.latest_start(start)
  expect shape.end(latest) == end and shape.end(latest + 1) > end
}

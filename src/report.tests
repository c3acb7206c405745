import random
import ./parse { parse }
import ./plan { plan }
import ./samples { random_record, with_first, with_types }

test "padding is shown between fields, at the end and within a group's ranges" {
  record = parse("field a 1 1\nfield b 5 4\nfield c 1 4\ngroup g a b\ngroup h b c")
  expect render(record, Plan { ..plan(record), is_smallest: false }) == """
    size 12, alignment 4, padding 5 (less may be possible)

    offset    size   align  field
         0       1       4  c
         1       3          (padding)
         4       5       4  b
         9       1       1  a
        10       2          (padding)

    group g: whole, bytes 4..10
    group h: whole, bytes 0..9, including 3 of padding

    """
}

test "types change neither the layout nor the report" (seed: u64) {
  var rng = random.new(seed)
  field_count = 1 + rng.below(20)
  record = random_record(edit rng, field_count, rng.below(20))
  typed = with_types(edit rng, record)
  expect render(typed, plan(typed)) == render(record, plan(record))
}

test "a refusal names the field and the groups in its way" {
  fields = "field a 1 1\nfield b 1 1\nfield c 1 1\n"
  record = with_first(parse(fields + "group ab a b\ngroup all a b c\ngroup bc b c"), 1)
  expect plan(record) fails blocked
    and refusal(record, blocked) == "line 1: 'b' can't come first, since that would split ab or bc"
}

test listed {
  ["a"], "or"            => "a"
  ["a", "b"], "or"       => "a or b"
  ["a", "b", "c"], "and" => "a, b and c"
}
